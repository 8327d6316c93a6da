// The statements that a window can undo, and what undoing each one puts back.
//
// The file may have had statements that the window hadn't loaded, so each gets back its own. That
// way a wrong key and its undo lose nothing.
import ./statements { Change, Statements }
import ./storage { Effect, Request }

// What has happened to the window since a statement, that no undo will reverse.
pub type Since = nothing | skip | reload

// A statement that can be undone.
pub data Undo {
  change: Change,
  effect_on_file: Effect,
  window_before: Frozen<Statements>,
  since: Since = :nothing,
}

// An undo may replace only what its statement left in the file.
pub fn Undo.for_file(self) -> Request {
  match @effect_on_file {
    :replaced(earlier) => :replace(@change, earlier)
    :already_there => :confirm(@change)
  }
}

// Which of the window's statements an undo puts back.
pub type Restored = all(Frozen<Statements>) | one(Change) | nothing

pub fn Undo.for_window(self) -> Restored {
  match (@since, @effect_on_file) {
    // This also gives an inclusion back its place among the others.
    (:nothing, _) => :all(@window_before)
    // Putting them all back would take away the statement that was skipped.
    (:skip, _) => :one(@window_before.on_subject_of(@change))
    // The window has taken the file's statements, so it gets back what the file does.
    (:reload, :replaced(earlier)) => :one(earlier)
    (:reload, :already_there) => :nothing
  }
}

// The latest statement is last.
pub type History { pub readonly undos: List<Undo> = [] }

pub fn History.new() -> History { History {} }

// A statement that changed neither the file nor the window isn't counted.
pub fn History.record(edit self, change: Change, effect_on_file: Effect, window: Statements) {
  if effect_on_file is :already_there and window.agree_with(change) { return }
  @undos.push(Undo { change, effect_on_file, window_before: Frozen.of(window) })
}

pub fn History.remove_latest(edit self) -> Undo { @undos.remove(@undos.size - 1) }

// Drops the latest statement without undoing it.
pub fn History.skip_latest(edit self) {
  _ = @remove_latest()
  @mark(:skip)
}

pub fn History.note_reload(edit self) { @mark(:reload) }

// A reload has replaced all that the window had, so a later skip doesn't bring that back into use.
fn History.mark(edit self, since: Since) {
  for edit undo in @undos {
    if undo.since is not :reload { undo.since = since }
  }
}
