// Gives each card what its keywords, and its columns of yes and no, include.
import graph
import ./cards { Card, Deck, Entry, Quality, QualityKey, Value }
import ./keyword_notation { is_keyword_name }
import ./statements { Statements }

// An inclusion that fits the cards, by the positions of its two qualities.
data Link { whole: Size, part: Size }

// A keyword that's included somewhere, but written nowhere, is added after the other qualities.
pub fn filled_in(deck: Deck, statements: Statements) -> Deck {
  claim result.is_faithful_to(deck)

  wider = with_keywords(deck, unwritten_keywords(deck, statements))
  links = links_in(wider, statements)
  Deck { qualities: wider.qualities, cards: wider.cards.map(card => with_parts(card, links)) }
}

// Whether a quality can stand on either side of an inclusion. A keyword needn't be on any card.
pub fn fits(deck: Deck, quality: Quality) -> Bool {
  match deck.position_of(quality) {
    some(at) => deck.is_like_keyword(at)
    none => quality.source is :keyword and is_keyword_name(quality.name)
  }
}

fn is_present(value: Value) -> Bool { value is :keyword(true) | :bare | :number(_) }

fn unwritten_keywords(deck: Deck, statements: Statements) -> List<Quality> {
  var held = List<QualityKey>()
  for at, quality in deck.qualities {
    if deck.is_like_keyword(at) and deck.cards.any(card => is_present(card.entries[at].value)) {
      held.push(quality.key())
    }
  }

  reached =
    graph.reachable(held, whole => fitting_parts(deck, statements, whole).map(part => part.key()))
  var unwritten = Map<QualityKey, Quality>()
  for whole in reached {
    for part in fitting_parts(deck, statements, whole) {
      if deck.position_of(part) is none { _ = unwritten.get_or_insert(part.key(), part) }
    }
  }

  unwritten.values()
}

fn fitting_parts(deck: Deck, statements: Statements, whole: QualityKey) -> List<Quality> {
  statements.parts_of(whole).filter(part => fits(deck, part))
}

// Adds the keywords as qualities that every card lacks so far.
fn with_keywords(deck: Deck, keywords: [Quality]) -> Deck {
  claim result.is_faithful_to(deck)

  lacking = keywords.map(_ => Entry { value: :keyword(false), text: "" })
  Deck {
    qualities: deck.qualities + keywords,
    cards: deck.cards.map(card => Card { ..card, entries: card.entries + lacking }),
  }
}

fn links_in(deck: Deck, statements: Statements) -> List<Link> {
  var links = List<Link>()
  for whole, quality in deck.qualities {
    for included in statements.parts_of(quality.key()) {
      part = deck.position_of(included) else continue
      if deck.is_like_keyword(whole) and deck.is_like_keyword(part) {
        links.push(Link { whole, part })
      }
    }
  }

  links
}

spec fn has_quality(entries: [Entry], at: Int) -> Bool {
  entries.get(at) is some(entry) and entry.value is :keyword(true) | :bare | :number(_)
}

// Each entry is as it was, unless the card lacked that quality, and has one that includes it.
spec fn has_only_gained_parts(before: [Entry], after: [Entry], links: [Link]) -> Bool {
  after.size == before.size and every at, entry in after {
    entry == before[at]
      or (not has_quality(before, at)
        and entry.value
          == (if before[at].value is :missing { Value.bare } else { Value.keyword(true) })
        and entry.text == before[at].text
        and entry.origin is :included_in(whole)
        and has_quality(after, whole)
        and any link in links { link.whole == whole and link.part == at })
  }
}

fn with_parts(card: Card, links: [Link]) -> Card {
  require every link in links { link.part < card.entries.size }

  // The card has all that's included in what it has, however long the chain.
  claim every link in links {
    if has_quality(result.entries, link.whole) { has_quality(result.entries, link.part) }
  }

  claim has_only_gained_parts(card.entries, result.entries, links)
  claim result.is_faithful_to(card)

  var entries = card.entries
  while links.any(link => is_unmet(entries, link)) {
    for link in links {
      if is_unmet(entries, link) {
        entries[link.part] = included(entries[link.part], link.whole)
      }
    }
  }

  Card { ..card, entries }
}

fn is_unmet(entries: [Entry], link: Link) -> Bool {
  is_present(entries[link.whole].value) and not is_present(entries[link.part].value)
}

// It counts as if written by itself.
fn included(lacking: Entry, whole: Size) -> Entry {
  value: Value = if lacking.value is :missing { :bare } else { :keyword(true) }
  Entry { value, text: lacking.text, origin: :included_in(whole) }
}
