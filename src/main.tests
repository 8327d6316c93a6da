// These tests run the real main on a fake terminal. Time is simulated, so waiting takes no time.
import sockets { FakeSignals }
import system { FakeDisk, FakeEnv, FakeLog, FakeStdin, FakeStdout }
import unix { FakeTerminal }
import ./driver { header }

fn disk_with_cards() -> FakeDisk {
  var disk = FakeDisk.new()
  disk.files["cards.csv"] = copy "name,type\nOgre,Unit\n".bytes
  disk.files["qualities.csv"] = copy "{header}column,type,different\n".bytes
  disk
}

with Env = FakeEnv { vars: Map(), arguments: ["cards.csv", "qualities.csv"] },
  Fs, Disk = disk_with_cards(),
  Log = FakeLog.new(),
  Signals = FakeSignals.new(),
  Stdin = FakeStdin { input: [], stays_open: true },
  Stdout, Console = FakeStdout.new(),
  Terminal = FakeTerminal.new()

test "q quits, and the terminal is put back" {
  // If the q were lost, the program would rightly keep running.
  run_as_written()
  Stdin.after(2s, "q")
  expect main() == 0 and Terminal.mode is :normal
  expect Stdout.out.contains("Ogre")
}

test "Ctrl-C isn't a success" {
  run_as_written()
  Stdin.after(1s, "\x03")
  expect main() == 130
}

test "the terminal is put back after SIGTERM" {
  run_as_written()  // If the signal were lost, the program would rightly keep running.
  Signals.after(1s, :term)
  _ = main()
  expect Terminal.mode is :normal and Signals.exit_signal == :term
}

test "it says so if there's no terminal" {
  Terminal.attached = false
  expect main() == 1 and Log.lines.any(line => line.contains("can't use the terminal"))
}

test "a mistake in the cards is reported before the screen opens" {
  Fs.files["cards.csv"] = copy "name,type\n,Unit\n".bytes
  expect main() == 1 and Stdout.out.is_empty()
  expect Log.lines == ["strictly-better: cards.csv, line 2: the card has no name"]
}

test "files that are given in the wrong order are refused" {
  Fs.files["qualities.csv"] = Fs.files["cards.csv"]
  expect main() == 1
  expect Log.lines == ["strictly-better: qualities.csv, line 1: expected source,quality,stance"]
}

test "missing cards are reported" {
  _ = Fs.files.swap_remove("cards.csv")
  expect main() == 1 and Log.lines == ["strictly-better: cards.csv: no such file or folder"]
}
