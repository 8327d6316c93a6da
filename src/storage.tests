import sim
import system { FakeDisk }
import tasks

with Fs, Disk, FileInfo, FileControl = FakeDisk.new()

fn files() -> Files { Files { cards: "cards.csv", qualities: "qualities.csv" } }

fn keyword(name: Str) -> Quality { Quality { source: :keyword, name } }

fn saved_stance(name: Str) -> Stance? { files().load().1.stated(keyword(name)) }

test "stances that several windows save at once are all kept" {
  io.save("cards.csv", "name")
  names: List<Text> = ["Flying", "Haste", "Armor"]
  var saved = List<Bool>()
  simulate(() => {
    saved = tasks.map(names, name => {
      files().save_stance(keyword(name), :good) catch _ { return false }
      true
    })
  })

  for at, name in names { expect not saved[at] or saved_stance(name) == :good }
}

test "a crash or a failing disk never loses an earlier stance" {
  io.save("cards.csv", "name")
  files().save_stance(keyword("Flying"), :good)
  simulate(() => sim.with_crashes(() => {
    files().save_stance(keyword("Fragile"), :bad) catch _ {}
  }))

  Disk.restart(Sim.below(9))

  expect saved_stance("Flying") == :good and saved_stance("Fragile") is none | some(:bad)
}

test "with no faults, every window's save succeeds" {
  io.save("cards.csv", "name")
  names: List<Text> = ["Flying", "Haste", "Armor"]
  _ = tasks.map(names, name => files().save_stance(keyword(name), :good))
  expect names.all(name => saved_stance(name) == :good)
}
