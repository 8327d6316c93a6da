import ./cards { Quality }
import ./compare { Stance }

fn on_attack(stance: Stance) -> Change {
  :stance(Quality { source: :column, name: "attack" }, stance)
}

fn window_with(stance: Stance) -> Statements {
  var window = Statements.new()
  window.apply(on_attack(stance))
  window
}

// Makes another statement, and skips it.
fn History.skip_one(edit self) {
  @record(on_attack(:ignored), :replaced(on_attack(:bad)), window_with(:bad))
  @skip_latest()
}

test "a statement is counted if it changed the file or the window" {
  (changed_file, changed_window) = (each(false, true), each(false, true))
  var history = History.new()
  history.record(
    on_attack(:bad),
    if changed_file { :replaced(on_attack(:good)) } else { :already_there },
    window_with(if changed_window { :good } else { :bad }),
  )
  expect history.undos.is_empty() == not (changed_file or changed_window)
}

test "the window gets back its own until a reload, and then the file's, even after a skip" {
  var history = History.new()
  history.record(on_attack(:bad), :replaced(on_attack(:price)), window_with(:good))
  expect history.undos[0].for_window() == :all(Frozen.of(window_with(:good)))

  history.skip_one()
  expect history.undos[0].for_window() == :one(on_attack(:good))

  history.note_reload()
  if each(false, true) { history.skip_one() }
  expect history.undos[0].for_window() == :one(on_attack(:price))
  expect history.undos[0].for_file() == :replace(on_attack(:bad), on_attack(:price))
}

test "after a reload, a statement that the file already had has nothing to put back" {
  var history = History.new()
  history.record(on_attack(:bad), :already_there, window_with(:good))
  history.note_reload()
  expect history.undos[0].for_window() == :nothing
  expect history.undos[0].for_file() == :confirm(on_attack(:bad))
}
