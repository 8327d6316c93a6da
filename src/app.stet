// The state of the interface, and what the designer can do to it. It knows nothing of the screen.
import ./cards { Deck }
import ./filters { Criterion, Filter, Tab }
import ./ranking { Ranking }
import ./statements { Statements }

pub type Facet = card_type | cost

// A menu of the ways to filter by one facet.
pub data Picker { facet: Facet, choices: List<Criterion>, selected: Size }

// The state is copied at each key, so the ranking is shared.
pub data App {
  ranking: Frozen<Ranking>,
  statements: Statements,
  tab: Tab = :unbeaten,
  filter: Filter = Filter {},
  // A row of the list of cards.
  selected: Size = 0,
  picker: Picker? = none,
  is_searching: Bool = false,
}

pub fn App.new(take deck: Deck, take statements: Statements) -> App {
  App { ranking: rank(deck, statements), statements }
}

fn rank(take deck: Deck, statements: Statements) -> Frozen<Ranking> {
  stances = deck.qualities.map(quality => statements.stance_on(quality))
  Frozen.of(Ranking.new(deck, stances))
}

pub fn App.cards_in(self, tab: Tab) -> List<Size> { filters.cards_in(@ranking, tab, @filter) }

pub fn App.show_tab(edit self, tab: Tab) {
  if tab != @tab { (@tab, @selected) = (tab, 0) }
}

pub fn App.set_filter(edit self, take filter: Filter) {
  if filter != @filter { (@filter, @selected) = (filter, 0) }
}

pub fn App.open_picker(edit self, facet: Facet) {
  (choices, current) = match facet {
    :card_type => (filters.type_choices(@ranking.deck), @filter.by_type)
    :cost => (filters.cost_choices(@ranking.deck), @filter.by_cost)
  }

  @picker = Picker { facet, choices, selected: choices.find(current) else 0 }
}

pub fn App.apply_picker(edit self) {
  picker = @picker.take() else return
  choice = picker.choices[picker.selected]
  @set_filter(match picker.facet {
    :card_type => Filter { ..@filter, by_type: choice }
    :cost => Filter { ..@filter, by_cost: choice }
  })
}
