// The state of the interface, and what the designer can do to it. It knows nothing of the screen.
import ./cards { Deck }
import ./filters { Tab }
import ./ranking { Ranking }
import ./statements { Statements }

// The state is copied at each key, so the ranking is shared.
pub data App {
  ranking: Frozen<Ranking>,
  statements: Statements,
  tab: Tab = :unbeaten,
  selected: Size = 0,
}

pub fn App.new(take deck: Deck, take statements: Statements) -> App {
  App { ranking: rank(deck, statements), statements }
}

fn rank(take deck: Deck, statements: Statements) -> Frozen<Ranking> {
  stances = deck.qualities.map(quality => statements.stance_on(quality))
  Frozen.of(Ranking.new(deck, stances))
}

pub fn App.cards_in(self, tab: Tab) -> List<Size> { filters.cards_in(@ranking, tab) }

pub fn App.show_tab(edit self, tab: Tab) {
  if tab != @tab { (@tab, @selected) = (tab, 0) }
}
