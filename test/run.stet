// Types into the built program, PROGRAM, on a terminal of its own, and checks what it draws.
// The decks are ten times the size that the brief speaks of. The first is one long chain, which
// gives each card the most relations that it can have.
import exec
import io
import net
import settings
import tasks
import extra/tui

const qualities: Path = "stated/qualities.csv"

// Plays the program's output on `screen`, which is a terminal emulator, until that shows `text`.
fn wait_for(terminal: net.Conn, edit screen: tui.Pane, text: Str) {
  while not screen.frame(0).text().contains(text) {
    output = tasks.limit_waits(60s, () => terminal.next()) catch _ { none }
    _ = screen.push(output else panic("it didn't show {text}, but {screen.frame(0).text()}"))
  }
}

fn chain_of_cards(count: Size) -> Text {
  var text = "name,cost,attack\n"
  for attack in 1..=count { text.add("Card {attack},1(R/G)(2/B),{attack}\n") }
  text
}

// Starts the program on these cards, lets `play` type into it, and then quits it.
fn run_on<E>(cards: Str, play: fn(net.Conn, edit tui.Pane) fails E) {
  program = settings.program("PROGRAM") else panic("PROGRAM isn't set")
  options = exec.Start {
    input: :terminal,
    output: :terminal,
    rows: 24,
    columns: 80,
    input_permit: exec.any_input(),
  }

  io.save("cards.csv", cards)
  :started(child) =
    exec.start("{program} cards.csv stated/qualities.csv", options) else panic("it didn't start")
  terminal = Exec.stream(child, :input) else panic("it has no terminal")
  var screen = tui.Pane.new(80, 24, 0)
  play(terminal, edit screen)
  if io.read_text("cards.csv") != cards { panic("the cards were changed") }

  terminal.add("q".bytes)

  // Read to the end, since it can't end while the terminal's buffer is full.
  while tasks.limit_waits(60s, () => terminal.next()) is not none {}
  if not exec.wait_for_end(child) is :exited(0) { panic("it didn't end cleanly") }
}

// There are eight kinds of card, and as many of each.
fn cards_of_eight_kinds(count: Size) -> Text {
  var text = "name,speed,draw,keywords\n"
  for at in 0..count {
    speed = if at % 2 == 0 { "slow" } else { "fast" }
    draw = if at % 4 < 2 { "" } else { "1" }
    keyword = if at % 8 < 4 { "Double strike" } else { "First strike" }
    text.add("Card {at},{speed},{draw},{keyword}\n")
  }

  text
}

const first_statement = "source,quality,stance\ncolumn,attack,good\n"

const all_statements = """
  source,quality,stance
  column,attack,good
  column,speed,good
  column,draw,good
  keyword,Double strike,good
  column,speed,order,slow,fast
  column,draw,blank,0
  keyword,Double strike,includes,keyword,First strike

  """

fn main() {
  io.make_folders("stated")
  run_on(chain_of_cards(3000), (terminal, edit screen) => {
    wait_for(terminal, edit screen, "not stated")
    terminal.add("g\r".bytes)
    wait_for(terminal, edit screen, "Outclasses 2999 cards")
    terminal.add("\r".bytes)
    wait_for(terminal, edit screen, "Card 3000 outclasses Card 2999.")
    if io.read_text(qualities) != first_statement { panic("the stance wasn't saved") }
  })

  // Each statement halves the number of cards that are unbeaten.
  run_on(cards_of_eight_kinds(3000), (terminal, edit screen) => {
    wait_for(terminal, edit screen, "Outclassed: 0 of 3000")
    for (keys, outclassed) in [("o \x1b[B \rg", 1500), ("zg", 2250), ("n \rg", 2625)] {
      terminal.add(keys.bytes)
      wait_for(terminal, edit screen, "Outclassed: {outclassed} of 3000")
    }

    if io.read_text(qualities) != all_statements { panic("a statement wasn't saved") }

    for outclassed in [2250, 1500, 0] {
      terminal.add("uu".bytes)
      wait_for(terminal, edit screen, "Outclassed: {outclassed} of 3000")
    }

    // The first run's stance is out of this one's reach.
    terminal.add("u".bytes)
    wait_for(terminal, edit screen, "Nothing to undo.")
    if io.read_text(qualities) != first_statement { panic("an undo wasn't saved") }
  })

  // A folder that's gone is a failure, and not a change made elsewhere.
  run_on(chain_of_cards(3000), (terminal, edit screen) => {
    wait_for(terminal, edit screen, "Outclasses 2999 cards")
    terminal.add("sb\r".bytes)
    wait_for(terminal, edit screen, "Card 1 ")
    io.rename("stated", "moved")
    terminal.add("su".bytes)
    wait_for(terminal, edit screen, "Can't undo")

    io.rename("moved", "stated")
    by_hand = "column,health,good\n"
    io.save(qualities, io.read_text(qualities) + by_hand)
    terminal.add("u".bytes)
    wait_for(terminal, edit screen, "Undid the change")
    if io.read_text(qualities) != first_statement + by_hand { panic("a stance was lost") }
  })

  run_on(cards_of_eight_kinds(3000), (terminal, edit screen) => {
    wait_for(terminal, edit screen, "Outclassed: 0 of 3000")
    terminal.add("o \x1b[B \r".bytes)
    wait_for(terminal, edit screen, "order: slow < fast")
    by_hand = "{first_statement}column,speed,order,fast,slow\n"
    io.save(qualities, by_hand)
    for (keys, message) in [("ox", "Press r to reload."), ("u", "so u skipped")] {
      terminal.add(keys.bytes)
      wait_for(terminal, edit screen, message)
    }

    if io.read_text(qualities) != by_hand { panic("an order was overwritten") }
  })
}
