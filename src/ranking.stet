// Where each card stands among all the others. A card is known by its position in the deck.
import ./cards { Card, Deck }
import ./compare { Stance, Verdict, are_identical, beats, is_saved_by, judge_card, saving_number }

// All the cards that outclass one card, all that it outclasses, and its twins. If it's unbeaten,
// `nearly_above` has those that one number keeps from outclassing it.
pub data Standing {
  above: List<Size> = [],
  below: List<Size> = [],
  twins: List<Size> = [],
  nearly_above: List<Size> = [],
}

pub fn Standing.is_unbeaten(self) -> Bool { @above.is_empty() }

pub spec fn outclasses(deck: Deck, stances: [Stance], upper: Int, lower: Int) -> Bool {
  opaque

  claim if result {
    0 <= upper < deck.cards.size and 0 <= lower < deck.cards.size
  }

  deck.cards.get(upper) is some(ours)
    and deck.cards.get(lower) is some(theirs)
    and beats(stances, ours, theirs)
}

pub spec fn are_twins(deck: Deck, stances: [Stance], first: Int, second: Int) -> Bool {
  opaque
  first != second
    and deck.cards.get(first) is some(ours)
    and deck.cards.get(second) is some(theirs)
    and are_identical(stances, ours, theirs)
}

pub spec fn hangs_on_a_number(deck: Deck, stances: [Stance], card: Int, rival: Int) -> Bool {
  opaque
  deck.cards.get(card) is some(ours)
    and deck.cards.get(rival) is some(theirs)
    and any at: Size { is_saved_by(stances, ours, theirs, at) }
}

// The order is strict, so no card is listed twice.
pub spec fn is_in_file_order(cards: [Size]) -> Bool {
  every later in 0..cards.size {
    every earlier in 0..later { cards[earlier] < cards[later] }
  }
}

pub spec fn count_cards(deck: Deck, is_counted: fn(Int) -> Bool) -> Int {
  range_list(0, deck.cards.size).count(is_counted)
}

pub spec fn Standing.is_ordered(self) -> Bool {
  is_in_file_order(@above)
    and is_in_file_order(@below)
    and is_in_file_order(@twins)
    and is_in_file_order(@nearly_above)
}

// The screen shows these sizes as counts, as in ▲2.
pub spec fn has_true_counts(standing: Standing, deck: Deck, stances: [Stance], card: Int) -> Bool {
  opaque
  standing.above.size == count_cards(deck, other => outclasses(deck, stances, other, card))
    and standing.below.size == count_cards(deck, other => outclasses(deck, stances, card, other))
    and standing.twins.size == count_cards(deck, other => are_twins(deck, stances, card, other))
    and standing.nearly_above.size
      == if standing.above.is_empty() {
        count_cards(deck, other => hangs_on_a_number(deck, stances, card, other))
      } else {
        0
      }
}

pub spec fn is_standing_of(standing: Standing, deck: Deck, stances: [Stance], card: Int) -> Bool {
  every other: Size {
    standing.above.has(other) == outclasses(deck, stances, other, card)
      and standing.below.has(other) == outclasses(deck, stances, card, other)
      and standing.twins.has(other) == are_twins(deck, stances, card, other)
      and standing.nearly_above.has(other)
        == (standing.above.is_empty() and hangs_on_a_number(deck, stances, card, other))
  }
}

pub type Ranking {
  pub readonly deck: Deck,
  pub readonly stances: List<Stance>,
  pub readonly standings: List<Standing>,
} where stances.size == deck.qualities.size, standings.size == deck.cards.size
  claim every card, standing in @standings { is_standing_of(standing, @deck, @stances, card) }
  claim every standing in @standings { standing.is_ordered() }
  claim every card, standing in @standings { has_true_counts(standing, @deck, @stances, card) }

pub fn Ranking.new(take deck: Deck, take stances: List<Stance>) -> Ranking {
  require stances.size == deck.qualities.size
  claim result.deck == old deck and result.stances == old stances

  standings = List.filled_by(deck.cards.size, card => standing_of(deck, stances, card))
  Ranking { deck, stances, standings }
}

fn standing_of(deck: Deck, stances: [Stance], card: Size) -> Standing {
  require stances.size == deck.qualities.size, card < deck.cards.size
  claim is_standing_of(result, deck, stances, card)
  claim result.is_ordered()
  claim has_true_counts(result, deck, stances, card)

  var standing = Standing {}
  for other, rival in deck.cards {
    invariant every seen: Size {
      standing.above.has(seen) == (seen < other and outclasses(deck, stances, seen, card))
    }

    invariant every seen: Size {
      standing.below.has(seen) == (seen < other and outclasses(deck, stances, card, seen))
    }

    invariant every seen: Size {
      standing.twins.has(seen) == (seen < other and are_twins(deck, stances, card, seen))
    }

    invariant standing.is_ordered()
    invariant standing.above.size
      == range_list(0, other).count(seen => outclasses(deck, stances, seen, card))
    invariant standing.below.size
      == range_list(0, other).count(seen => outclasses(deck, stances, card, seen))
    invariant standing.twins.size
      == range_list(0, other).count(seen => are_twins(deck, stances, card, seen))

    match judge_card(stances, deck.cards[card], rival) {
      :worse => standing.above.push(other)
      :better => standing.below.push(other)
      :same => if other != card { standing.twins.push(other) }
      :different => {}
    }
  }

  // No number keeps a card worthwhile once it's outclassed.
  if standing.is_unbeaten() { standing.nearly_above = near_misses_of(deck, stances, card) }
  standing
}

fn near_misses_of(deck: Deck, stances: [Stance], card: Size) -> List<Size> {
  require stances.size == deck.qualities.size, card < deck.cards.size
  claim every other: Size {
    result.has(other) == hangs_on_a_number(deck, stances, card, other)
  }

  claim is_in_file_order(result)
  claim result.size == count_cards(deck, other => hangs_on_a_number(deck, stances, card, other))

  var rivals = List<Size>()
  for other, rival in deck.cards {
    invariant every seen: Size {
      rivals.has(seen) == (seen < other and hangs_on_a_number(deck, stances, card, seen))
    }

    invariant is_in_file_order(rivals)
    invariant rivals.size
      == range_list(0, other).count(seen => hangs_on_a_number(deck, stances, card, seen))

    if saving_number(stances, deck.cards[card], rival) is not none { rivals.push(other) }
  }

  rivals
}

// Returns the unbeaten cards that this one would outclass, but for one number.
pub fn Ranking.nearly_below(self, card: Size) -> List<Size> {
  claim every other, standing in @standings { result.has(other) == standing.nearly_above.has(card) }
  claim is_in_file_order(result)

  List
    .filled_by(@standings.size, other => Size(other))
    .filter(other => @standings[other].nearly_above.has(card))
}

pub spec fn is_just_above(deck: Deck, stances: [Stance], upper: Int, lower: Int) -> Bool {
  outclasses(deck, stances, upper, lower) and not any middle: Size {
    outclasses(deck, stances, upper, middle) and outclasses(deck, stances, middle, lower)
  }
}

pub fn Ranking.just_above(self, card: Size) -> List<Size> {
  require card < @standings.size
  claim every other: Size {
    result.has(other) == is_just_above(@deck, @stances, other, card)
  }

  claim is_in_file_order(result)

  above = Set.of(@standings[card].above)
  prove every upper in @standings[card].above {
    has_any(@standings[upper].below, above) == any middle: Size {
      outclasses(@deck, @stances, upper, middle) and outclasses(@deck, @stances, middle, card)
    }
  } by {
    prove is_standing_of(@standings[upper], @deck, @stances, upper)
  }

  @standings[card].above.filter(upper => not has_any(@standings[upper].below, above))
}

pub fn Ranking.just_below(self, card: Size) -> List<Size> {
  require card < @standings.size
  claim every other: Size {
    result.has(other) == is_just_above(@deck, @stances, card, other)
  }

  claim is_in_file_order(result)

  below = Set.of(@standings[card].below)
  prove every lower in @standings[card].below {
    has_any(@standings[lower].above, below) == any middle: Size {
      outclasses(@deck, @stances, card, middle) and outclasses(@deck, @stances, middle, lower)
    }
  } by {
    prove is_standing_of(@standings[lower], @deck, @stances, lower)
  }

  @standings[card].below.filter(lower => not has_any(@standings[lower].above, below))
}

fn has_any(cards: [Size], wanted: Set<Size>) -> Bool { cards.any(card => wanted.has(card)) }
