// What the screen of qualities says has been stated about one, besides its stance.
import extra/tui { Run }
import /src/cards { Deck }
import /src/statements { Statements }
import ./look

// Returns a line for each thing that there is to say.
pub fn on(deck: Deck, at: Size, statements: Statements) -> List<Run> {
  quality = deck.qualities[at]
  var lines = List<Run>()
  if statements.counts_blanks_as_zero(quality) {
    but = if statements.stance_on(quality) is :price { ", but not as a price" } else { "" }
    lines.push(statement("blanks count as 0{but}", fits: not deck.is_like_keyword(at)))
  }

  lines
}

fn statement(text: Str, fits: Bool) -> Run {
  if fits {
    Run { text }
  } else {
    Run { text: "{text} (doesn't fit the cards)", style: look.muted }
  }
}
