// An opened card, and the cards that are listed beside it.
import ./ranking {
  Ranking, are_twins, hangs_on_a_number, is_in_file_order, is_just_above, outclasses,
}

// How a rival is related to the opened card. A page lists its rivals in this order.
pub type Relation = above | twin | below | nearly_above | nearly_below | pinned

pub data Rival { card: Size, relation: Relation }

pub data Page { card: Size, rivals: List<Rival>, selected: Size = 0 }

// Whether a card that nothing beats would be outclassed by the rival, but for one number.
spec fn is_near_miss(ranking: Ranking, card: Int, rival: Int) -> Bool {
  hangs_on_a_number(ranking.deck, ranking.stances, card, rival)
    and not any other: Size { outclasses(ranking.deck, ranking.stances, other, card) }
}

spec fn is_related(ranking: Ranking, card: Int, other: Int, relation: Relation) -> Bool {
  opaque
  match relation {
    :above => is_just_above(ranking.deck, ranking.stances, other, card)
    :twin => are_twins(ranking.deck, ranking.stances, card, other)
    :below => is_just_above(ranking.deck, ranking.stances, card, other)
    :nearly_above => is_near_miss(ranking, card, other)
    :nearly_below => is_near_miss(ranking, other, card)
    :pinned => false
  }
}

// Rivals are grouped by their relation, and each group is in the order of the file, with no
// repeats.
spec fn is_in_page_order(rivals: [Rival]) -> Bool {
  every later in 0..rivals.size {
    every earlier in 0..later { comes_before(rivals[earlier], rivals[later]) }
  }
}

spec fn comes_before(first: Rival, second: Rival) -> Bool {
  Int(first.relation) < Int(second.relation)
    or (first.relation == second.relation and first.card < second.card)
}

// The pinned card is listed on every other card's page, so that any two can be compared.
spec fn is_listed_as_pinned(ranking: Ranking, card: Int, other: Int, pinned: Size?) -> Bool {
  pinned == other
    and other != card
    and not any relation: Relation { is_related(ranking, card, other, relation) }
}

// The page lists exactly the cards that are related to its own, and the pinned one.
pub spec fn is_true_of(page: Page, ranking: Ranking, pinned: Size?) -> Bool {
  page.card < ranking.deck.cards.size and is_in_page_order(page.rivals) and every rival: Rival {
    page.rivals.has(rival)
      == if rival.relation is :pinned {
        is_listed_as_pinned(ranking, page.card, rival.card, pinned)
      } else {
        is_related(ranking, page.card, rival.card, rival.relation)
      }
  }
}

pub fn Page.new(ranking: Ranking, card: Size, pinned: Size?) -> Page {
  require card < ranking.standings.size
  claim result.card == card
  claim is_true_of(result, ranking, pinned)

  var rivals = rivals_of(ranking, card)
  if pinned is some(other) and other != card and rivals.all(rival => rival.card != other) {
    rivals.push(Rival { card: other, relation: :pinned })
  }

  Page { card, rivals, selected: rivals.find_where(rival => rival.card == pinned) else 0 }
}

fn rivals_of(ranking: Ranking, card: Size) -> List<Rival> {
  require card < ranking.standings.size
  claim every rival: Rival {
    result.has(rival) == is_related(ranking, card, rival.card, rival.relation)
  }

  claim is_in_page_order(result)

  var rivals = List<Rival>()
  for done, relation in Relation.all {
    invariant every rival: Rival {
      rivals.has(rival)
        == (Int(rival.relation) < done and is_related(ranking, card, rival.card, rival.relation))
    }

    rivals.append(related(cards_related(ranking, card, relation), relation))
  }

  rivals
}

fn cards_related(ranking: Ranking, card: Size, relation: Relation) -> List<Size> {
  require card < ranking.standings.size
  claim every other: Size {
    result.has(other) == is_related(ranking, card, other, relation)
  }

  claim is_in_file_order(result)

  match relation {
    :above => ranking.just_above(card)
    :twin => ranking.standings[card].twins
    :below => ranking.just_below(card)
    :nearly_above => ranking.standings[card].nearly_above
    :nearly_below => ranking.nearly_below(card)
    :pinned => []
  }
}

fn related(cards: [Size], relation: Relation) -> List<Rival> {
  claim every rival: Rival {
    result.has(rival) == (rival.relation == relation and cards.has(rival.card))
  }

  claim if is_in_file_order(cards) { is_in_page_order(result) }

  cards.map(card => Rival { card, relation })
}

pub fn Page.rival(self) -> Rival? { @rivals.get(@selected) }

// Returns the rival's row, or else the one that its card has under another relation.
pub fn Page.row_of(self, rival: Rival) -> Size? {
  @rivals.find(rival) else @rivals.find_where(listed => listed.card == rival.card)
}

// A page never contradicts itself, as by calling a rival both above and below. The one way to be
// listed twice is for two cards to be each other's near miss, as a 3/1 and a 2/2 are.
pub proof fn relations_agree(
  ranking: Ranking,
  card: Size,
  other: Size,
  first: Relation,
  second: Relation,
) {
  claim not is_related(ranking, card, card, first)
  claim if is_related(ranking, card, other, first) and is_related(ranking, card, other, second) {
    first == second
      or (first is :nearly_above | :nearly_below and second is :nearly_above | :nearly_below)
  }
}
