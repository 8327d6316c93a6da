// What the designer's statements make of his cards. The ranking sees only the result, in which all
// that they imply is filled in.
import unicode
import ./cards { Card, Deck, Entry, Quality }
import ./inclusions
import ./statements { Statements }

// How the cells of one quality are counted. `order` has each word's `unicode.name_key`.
data Counting { order: List<Text>, blank_is_zero: Bool }

pub fn filled_in(written: Deck, statements: Statements) -> Deck {
  claim result.is_faithful_to(written)

  deck = inclusions.filled_in(written, statements)
  countings = deck.qualities.map(quality => counting_of(quality, statements))
  Deck { qualities: deck.qualities, cards: deck.cards.map(card => counted_card(card, countings)) }
}

// As a price, a blank stays worse than any amount.
fn counting_of(quality: Quality, statements: Statements) -> Counting {
  Counting {
    order: statements.order_of(quality).map(word => unicode.name_key(word)),
    blank_is_zero: statements.counts_blanks_as_zero(quality)
      and statements.stance_on(quality) is not :price,
  }
}

fn counted_card(card: Card, countings: [Counting]) -> Card {
  require card.entries.size == countings.size

  entries = List.filled_by(countings.size, at => counted_entry(card.entries[at], countings[at]))
  Card { ..card, entries }
}

// Keywords and columns of yes and no have no words or blanks, so they're left as they are.
fn counted_entry(entry: Entry, counting: Counting) -> Entry {
  match entry.value {
    :blank if counting.blank_is_zero => Entry { ..entry, value: :number(0), origin: :blank_as_zero }
    :words(word) if counting.order.find(word) is some(place) => Entry {
      ..entry,
      value: :ordered(place),
    }
    else => entry
  }
}
