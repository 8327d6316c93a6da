// An opened card, and the cards that are listed beside it.
import ./ranking { Ranking, are_twins, is_just_above }

// How a rival is related to the opened card.
pub type Relation = above | twin | below | nearly_above | nearly_below | pinned

pub data Rival { card: Size, relation: Relation }

pub data Page { card: Size, rivals: List<Rival>, selected: Size = 0 }

// The pinned card is listed on every other card's page, so that any two can be compared.
pub fn Page.new(ranking: Ranking, card: Size, pinned: Size?) -> Page {
  require card < ranking.standings.size
  claim every other: Size {
    result.rivals.has(Rival { card: other, relation: :above })
      == is_just_above(ranking.deck, ranking.stances, other, card)
  }

  claim every other: Size {
    result.rivals.has(Rival { card: other, relation: :below })
      == is_just_above(ranking.deck, ranking.stances, card, other)
  }

  claim every other: Size {
    result.rivals.has(Rival { card: other, relation: :twin })
      == are_twins(ranking.deck, ranking.stances, card, other)
  }

  var rivals = related(ranking.just_above(card), :above)
    + related(ranking.standings[card].twins, :twin)
    + related(ranking.just_below(card), :below)
    + related(ranking.standings[card].nearly_above, :nearly_above)
    + related(ranking.nearly_below(card), :nearly_below)
  if pinned is some(other) and other != card and rivals.all(rival => rival.card != other) {
    rivals.push(Rival { card: other, relation: :pinned })
  }

  Page { card, rivals, selected: rivals.find_where(rival => rival.card == pinned) else 0 }
}

fn related(cards: [Size], relation: Relation) -> List<Rival> {
  claim every rival: Rival {
    result.has(rival) == (rival.relation == relation and cards.has(rival.card))
  }

  cards.map(card => Rival { card, relation })
}

pub fn Page.rival(self) -> Rival? { @rivals.get(@selected) }
