// Which cards the list shows. A filter only hides cards, and never changes where one stands.
import unicode
import ./cards { Card, Deck }
import ./compare { judge_cost }
import ./costs { Cost, Handful, is_real, is_total_of, pays }
import ./ranking {
  Ranking, Standing, are_twins, count_cards, hangs_on_a_number, is_in_file_order, outclasses,
}

pub table Tab | title: Str {
  unbeaten    | "Unbeaten"
  outclassed  | "Outclassed"
  twins       | "Twins"
  near_misses | "Near misses"
  everything  | "All"
}

fn Tab.includes(self, standing: Standing) -> Bool {
  match self {
    :unbeaten => standing.is_unbeaten()
    :outclassed => not standing.is_unbeaten()
    :twins => not standing.twins.is_empty()
    :near_misses => not standing.nearly_above.is_empty()
    :everything => true
  }
}

pub type Criterion =
  | any_card
  | of_type(Text)
  | of_total(Size)
  // This cost, however it's written.
  | of_cost(Cost, text: Text)

pub fn Criterion.title(self) -> Text {
  match self {
    :any_card => "any"
    :of_type(name) => if name.is_empty() { "(none)" } else { name }
    :of_total(total) => "{total} in all"
    :of_cost(_, text) => if text.is_empty() { "0" } else { text }
  }
}

spec fn meets(card: Card, criterion: Criterion) -> Bool {
  match criterion {
    :any_card => true
    :of_type(name) => unicode.name_key(card.type_name) == unicode.name_key(name)
    :of_total(total) => is_total_of(card.cost, total)
    :of_cost(cost, _) => every handful: Handful {
      if is_real(handful) {
        pays(handful, card.cost.symbols) == pays(handful, cost.symbols)
      }
    }
  }
}

fn Criterion.accepts(self, card: Card) -> Bool {
  claim result == meets(card, self)

  match self {
    :any_card => true
    :of_type(name) => unicode.name_key(name) == unicode.name_key(card.type_name)
    :of_total(total) => card.cost.total() == total
    :of_cost(cost, _) => judge_cost(cost, card.cost) is :same
  }
}

pub data Filter {
  by_type: Criterion = :any_card,
  by_cost: Criterion = :any_card,
  search: Text = "",
}

spec fn passes(card: Card, filter: Filter) -> Bool {
  meets(card, filter.by_type)
    and meets(card, filter.by_cost)
    and (filter.search.is_empty()
      or unicode.name_key(card.name).contains(unicode.name_key(filter.search)))
}

pub fn Filter.accepts(self, card: Card) -> Bool {
  claim result == passes(card, self)

  @by_type.accepts(card)
    and @by_cost.accepts(card)
    and (@search.is_empty() or unicode.name_key(card.name).contains(unicode.name_key(@search)))
}

// Any card of the deck can keep another off the unbeaten tab, even one that the filter hides.
spec fn belongs_on(tab: Tab, ranking: Ranking, card: Int) -> Bool {
  is_beaten = any rival: Size { outclasses(ranking.deck, ranking.stances, rival, card) }
  match tab {
    :unbeaten => not is_beaten
    :outclassed => is_beaten
    :twins => any twin: Size { are_twins(ranking.deck, ranking.stances, card, twin) }
    :near_misses => not is_beaten and any rival: Size {
      hangs_on_a_number(ranking.deck, ranking.stances, card, rival)
    }
    :everything => true
  }
}

spec fn is_listed(ranking: Ranking, tab: Tab, filter: Filter, at: Int) -> Bool {
  ranking.deck.cards.get(at) is some(card) and belongs_on(tab, ranking, at) and passes(card, filter)
}

// Returns the cards of a tab that pass the filter, in the order of the file.
pub fn cards_in(ranking: Ranking, tab: Tab, filter: Filter) -> List<Size> {
  claim every at: Size { result.has(at) == is_listed(ranking, tab, filter, at) }
  claim is_in_file_order(result)

  // The size is shown in the tab's title, as in "Unbeaten 18".
  claim result.size == count_cards(ranking.deck, at => is_listed(ranking, tab, filter, at))

  var shown = List<Size>()
  for at, card in ranking.deck.cards {
    invariant every seen: Size {
      shown.has(seen) == (seen < at and is_listed(ranking, tab, filter, seen))
    }

    invariant is_in_file_order(shown)
    invariant shown.size == range_list(0, at).count(seen => is_listed(ranking, tab, filter, seen))

    prove tab.includes(ranking.standings[at]) == belongs_on(tab, ranking, at)
    if tab.includes(ranking.standings[at]) and filter.accepts(card) { shown.push(at) }
  }

  shown
}

pub fn type_choices(deck: Deck) -> List<Criterion> {
  claim every card in deck.cards {
    any choice in result { choice is :of_type(_) and meets(card, choice) }
  }

  var by_key = Map<Text, Criterion>()
  for at, card in deck.cards {
    invariant every key, choice in by_key {
      choice is :of_type(name) and unicode.name_key(name) == key
    }

    invariant every seen in deck.cards[..at] { by_key.has(unicode.name_key(seen.type_name)) }

    key = unicode.name_key(card.type_name)
    if not by_key.has(key) { by_key[key] = :of_type(card.type_name) }
  }

  [:any_card] + by_key.values()
}

spec fn offers_cost_of(choices: [Criterion], card: Card) -> Bool {
  (any choice in choices { choice is :of_total(_) and meets(card, choice) })
    and any choice in choices { choice is :of_cost(_, _) and meets(card, choice) }
}

// Each total, from the lowest, is followed by the costs that come to it.
pub fn cost_choices(deck: Deck) -> List<Criterion> {
  claim every card in deck.cards { offers_cost_of(result, card) }

  by_total = deck.cards.sorted_by(card => card.cost.total())
  groups = by_total.chunks_by(card => card.cost.total())
  var choices: List<Criterion> = [:any_card]
  for done, cards in groups {
    invariant every group in groups[..done] {
      every card in group { offers_cost_of(choices, card) }
    }

    total = cards[0].cost.total()
    prove every card in cards { meets(card, :of_total(total)) }
    choices.push(:of_total(total))
    choices.append(exact_costs(cards))
  }

  prove every card in by_total {
    any group in groups { group.has(card) }
  }

  choices
}

fn exact_costs(cards: [Card]) -> List<Criterion> {
  claim every card in cards {
    any choice in result { choice is :of_cost(_, _) and meets(card, choice) }
  }

  var exact = List<Criterion>()
  for card in cards {
    invariant every choice in exact { choice is :of_cost(_, _) }

    if not exact.any(choice => choice.accepts(card)) {
      exact.push(:of_cost(card.cost, card.cost_text))
    }
  }

  exact
}
