// The cards of a prototype, and the qualities that they have.
import unicode
import ./costs { Cost }

pub type Number = Decimal(6)

pub fn number_text(number: Number) -> Text { number.text().without_trailing_zeros() }

// What a card has of one quality. `compare.number_in` decides what each counts as.
pub type Value =
  | number(Number)
  // It lacks a keyword that other cards give a number to.
  | missing
  // It has such a keyword, written or included, but with no amount.
  | bare
  // Whether it has a keyword that no card gives a number to, or a yes in a column of yes and no.
  | keyword(Bool)
  // An empty cell.
  | blank
  // Anything else, such as a type, by its `unicode.name_key`.
  | words(Text)
  // A word that the designer has put in order, by its place there, from the least.
  | ordered(Size)

pub type Source = column | keyword

pub data Quality { source: Source, name: Text }

pub spec fn Quality.is_same_as(self, other: Quality) -> Bool {
  @source == other.source and unicode.name_key(@name) == unicode.name_key(other.name)
}

// Two qualities are the same one if they have the same key.
pub type QualityKey = (Source, Text)

pub fn Quality.key(self) -> QualityKey { (@source, unicode.name_key(@name)) }

// Why a card has the value that it has.
pub type Origin =
  | written
  | blank_as_zero
  // The card has the quality at this position, which includes this one.
  | included_in(Size)

// `text` is what the card has written: a column's cell, or a keyword with any amount, such as
// Armor 2. Filling a card in may change the value, but never the text.
pub data Entry { value: Value, text: Text, origin: Origin = :written }

// This is false for a blank cell, and for a keyword that the card lacks or has only by inclusion.
pub fn Entry.has_text(self) -> Bool { not @text.is_empty() }

pub data Card { name: Text, type_name: Text, cost: Cost, cost_text: Text, entries: List<Entry> }

// A card's entries are in the order of `qualities`.
pub data Deck { qualities: List<Quality>, cards: List<Card> }
  where every card in cards { card.entries.size == qualities.size }

// The card has its written name, type, cost, cells and numbers. It may have more entries after
// those.
pub spec fn Card.is_faithful_to(self, written: Card) -> Bool {
  @name == written.name
    and @type_name == written.type_name
    and @cost == written.cost
    and @cost_text == written.cost_text
    and @entries.size >= written.entries.size
    and every at, entry in written.entries {
      @entries[at].text == entry.text and if entry.value is :number(_) { @entries[at] == entry }
    }
}

// The deck has the written cards in the same order, and each of their qualities in the same place.
pub spec fn Deck.is_faithful_to(self, written: Deck) -> Bool {
  @qualities.size >= written.qualities.size
    and (every at, quality in written.qualities { @qualities[at] == quality })
    and @cards.size == written.cards.size
    and every at, card in written.cards { @cards[at].is_faithful_to(card) }
}

pub fn Deck.position_of(self, quality: Quality) -> Size? {
  key = quality.key()
  @qualities.find_where(other => other.key() == key)
}

// Whether this is a keyword, or a column of yes and no.
pub fn Deck.is_like_keyword(self, at: Size) -> Bool {
  @qualities[at].source is :keyword or @cards.all(card => card.entries[at].value is :keyword(_))
}

// Returns each word that the cards have in a column once, as it's first written.
pub fn Deck.words_in(self, at: Size) -> List<Text> {
  var by_key = Map<Text, Text>()
  for card in @cards {
    entry = card.entries[at]
    if entry.value is :words(_) | :ordered(_) {
      _ = by_key.get_or_insert(unicode.name_key(entry.text), entry.text)
    }
  }

  by_key.values()
}
