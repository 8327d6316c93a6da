import sim
import system { FakeDisk }
import tasks
import ./cards { Quality }
import ./compare { Stance }
import ./driver { header }

with Fs, Disk, FileInfo, FileControl = FakeDisk.new()

fn files() -> Files { Files { cards: "cards.csv", qualities: "qualities.csv" } }

fn keyword(name: Str) -> Quality { Quality { source: :keyword, name } }

fn stating(name: Str, stance: Stance) -> Request { :put(:stance(keyword(name), stance)) }

fn saved_stance(name: Str) -> Stance? { files().load().1.stated(keyword(name)) }

test "stances that several windows save at once are all kept" {
  io.save("cards.csv", "name")
  names: List<Text> = ["Flying", "Haste", "Armor"]
  var saved = List<Bool>()
  simulate(() => {
    saved = tasks.map(names, name => {
      files().save(stating(name, :good)) catch _ { return false }
      true
    })
  })

  for at, name in names { expect not saved[at] or saved_stance(name) == :good }
}

test "a crash or a failing disk never loses an earlier stance" {
  io.save("cards.csv", "name")
  files().save(stating("Flying", :good))
  simulate(() => sim.with_crashes(() => {
    _ = files().save(stating("Fragile", :bad)) catch _ {}
  }))

  Disk.restart(Sim.below(9))

  expect saved_stance("Flying") == :good and saved_stance("Fragile") is none | some(:bad)
}

test "with no faults, every window's save succeeds" {
  io.save("cards.csv", "name")
  names: List<Text> = ["Flying", "Haste", "Armor"]
  _ = tasks.map(names, name => files().save(stating(name, :good)))
  expect names.all(name => saved_stance(name) == :good)
}

test "a missing file of qualities states nothing, and loading doesn't make it" {
  io.save("cards.csv", "name")
  expect files().load().1 == Statements.new() and not io.exists("qualities.csv")
}

test "a file of qualities that can't be read is neither taken as empty nor replaced" {
  io.save("cards.csv", "name")
  latin1 = concat(["{header}keyword,Caf", [0xe9], ",good\n"])
  io.save("qualities.csv", latin1)
  expect files().load() fails Trouble { .. }
  expect files().save(stating("Flying", :good)) fails Trouble { .. }
  expect io.read("qualities.csv") == latin1
}

test "a stance that was reported as saved outlasts a power cut" {
  io.save("cards.csv", "name")
  files().save(stating("Flying", :good))
  var is_saved = false
  simulate(() => {
    files().save(stating("Flying", :bad)) catch _ { return }
    is_saved = true
  })

  Disk.restart(Sim.below(9))

  expect saved_stance("Flying") == :bad or (not is_saved and saved_stance("Flying") == :good)
}

fn including(whole: Str, part: Str) -> Request {
  :put(:inclusion(statements.Inclusion { whole: keyword(whole), part: keyword(part) }, true))
}

const circle: List<(Text, Text)> = [("Triple", "Double"), ("Double", "First"), ("First", "Triple")]

fn save_circle_at_once() -> List<Bool> {
  tasks.map(circle, ((whole, part)) => {
    files().save(including(whole, part)) catch _ { return false }
    true
  })
}

test "of the windows that would make a circle together, just one is refused" {
  io.save("cards.csv", "name")
  saved = save_circle_at_once()
  expect saved.count(is_saved => is_saved) == 2
  stated = files().load().1
  expect circle.map(((whole, part)) => stated.includes(keyword(whole), keyword(part))) == saved
}

test "whatever fails meanwhile, windows that save at once leave no circle, and lose nothing" {
  io.save("cards.csv", "name")
  var saved = List<Bool>()
  simulate(() => { saved = save_circle_at_once() })

  stated = files().load().1
  for at, (whole, part) in circle {
    expect not saved[at] or stated.includes(keyword(whole), keyword(part))
  }
}

test "whatever fails meanwhile, windows that state and undo at once lose nothing" {
  io.save("cards.csv", "name")
  names: List<Text> = ["Flying", "Haste"]
  for name in names { files().save(stating(name, :good)) }
  var undone = List<Bool>()
  simulate(() => {
    undone = tasks.map(names, name => {
      effect = files().save(stating(name, :bad)) catch _ { return false }
      :replaced(earlier) = effect else panic("it was good before")
      files().save(:put(earlier)) catch _ { return false }
      true
    })
  })

  for at, name in names {
    expect saved_stance(name) == :good or (not undone[at] and saved_stance(name) == :bad)
  }
}

const speed = Quality { source: :column, name: "speed" }
const orders: List<List<Text>> = [["slow", "fast"], ["instant", "interrupt"], ["fast", "slow"]]

fn order_at_once() -> List<Bool> {
  tasks.map(orders, words => {
    files().save(:replace(:order(speed, []), :order(speed, words))) catch _ { return false }
    true
  })
}

test "of the windows that would replace one statement together, just one does" {
  io.save("cards.csv", "name")
  saved = order_at_once()
  kept = files().load().1.order_of(speed)
  expect saved.has(true) and orders.map(words => words == kept) == saved
}

test "whatever fails meanwhile, a saved order isn't replaced by a window that didn't show it" {
  io.save("cards.csv", "name")
  var saved = List<Bool>()
  simulate(() => { saved = order_at_once() })

  kept = files().load().1.order_of(speed)
  expect kept.is_empty() or orders.has(kept)
  for at, words in orders { expect not saved[at] or kept == words }
}
