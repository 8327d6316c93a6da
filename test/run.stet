// Types into the built program, PROGRAM, on a terminal of its own, and checks what it draws.
// The deck is ten times the size that the brief speaks of, and is one long chain, which gives each
// card the most relations that it can have.
import exec
import io
import net
import settings
import tasks
import extra/tui

// Plays the program's output on `screen`, which is a terminal emulator, until that shows `text`.
fn wait_for(terminal: net.Conn, edit screen: tui.Pane, text: Str) {
  while not screen.frame(0).text().contains(text) {
    output = tasks.limit_waits(60s, () => terminal.next()) catch _ { none }
    _ = screen.push(output else panic("it didn't show {text}, but {screen.frame(0).text()}"))
  }
}

fn chain_of_cards(count: Size) -> Text {
  var text = "name,cost,attack\n"
  for attack in 1..=count { text.add("Card {attack},1(R/G)(2/B),{attack}\n") }
  text
}

fn main() {
  program = settings.program("PROGRAM") else panic("PROGRAM isn't set")
  options = exec.Start {
    input: :terminal,
    output: :terminal,
    rows: 24,
    columns: 80,
    input_permit: exec.any_input(),
  }

  cards = chain_of_cards(3000)
  io.save("cards.csv", cards)
  :started(child) =
    exec.start("{program} cards.csv qualities.csv", options) else panic("it didn't start")
  terminal = Exec.stream(child, :input) else panic("it has no terminal")
  var screen = tui.Pane.new(80, 24, 0)
  wait_for(terminal, edit screen, "not stated")
  terminal.add("g\r".bytes)
  wait_for(terminal, edit screen, "Outclasses 2999 cards")
  terminal.add("\r".bytes)
  wait_for(terminal, edit screen, "Card 3000 outclasses Card 2999.")
  if io.read_text("cards.csv") != cards { panic("the cards were changed") }
  if io.read_text("qualities.csv") != "source,quality,stance\ncolumn,attack,good\n" {
    panic("the stance wasn't saved")
  }

  terminal.add("q".bytes)

  // Read to the end, since it can't end while the terminal's buffer is full.
  while tasks.limit_waits(60s, () => terminal.next()) is not none {}
  if not exec.wait_for_end(child) is :exited(0) { panic("it didn't end cleanly") }
}
