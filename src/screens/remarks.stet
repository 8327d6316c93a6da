// What the screen of qualities says has been stated about one, besides its stance.
import extra/tui { Run }
import /src/cards { Deck, Quality }
import /src/inclusions
import /src/statements { Statements }
import ./look

// Returns a line for each thing that there is to say.
pub fn on(deck: Deck, at: Size, statements: Statements) -> List<Run> {
  quality = deck.qualities[at]
  stance = statements.stance_on(quality)
  var lines = List<Run>()

  order = statements.order_of(quality)
  if not order.is_empty() {
    lines.push(statement("order: {order.join(" < ")}", fits: not deck.is_like_keyword(at)))
  }

  if stance is :good | :bad | :price {
    unordered = unordered_count(deck, at)
    if unordered > 0 {
      text = "{unordered.with_noun("word has", "words have")} no order"
      lines.push(Run { text, style: look.attention })
    }
  }

  if statements.counts_blanks_as_zero(quality) {
    but = if stance is :price { ", but not as a price" } else { "" }
    lines.push(statement("blanks count as 0{but}", fits: not deck.is_like_keyword(at)))
  }

  for part in statements.parts_of(quality.key()) {
    fits = deck.is_like_keyword(at) and inclusions.fits(deck, part)
    lines.push(statement("includes {title_of(part)}", fits))
  }

  included = deck.cards.count(card => card.entries[at].origin is :included_in(_))
  if included > 0 {
    lines.push(Run { text: "included on {included.with_noun("card", "cards")}", style: look.muted })
  }

  lines
}

// A keyword and a column may have the same name.
pub fn title_of(quality: Quality) -> Text {
  if quality.source is :column { "{quality.name} (column)" } else { quality.name }
}

fn unordered_count(deck: Deck, at: Size) -> Size {
  var words = Set<Text>()
  for card in deck.cards {
    if card.entries[at].value is :words(word) { _ = words.add(word) }
  }

  words.size
}

fn statement(text: Str, fits: Bool) -> Run {
  if fits {
    Run { text }
  } else {
    Run { text: "{text} (doesn't fit the cards)", style: look.muted }
  }
}
