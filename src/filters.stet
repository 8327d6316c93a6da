// Which cards the list shows. A filter only hides cards, and never changes where one stands.
import ./ranking { Ranking, Standing }

pub table Tab | title: Str {
  unbeaten    | "Unbeaten"
  outclassed  | "Outclassed"
  twins       | "Twins"
  everything  | "All"
}

fn Tab.includes(self, standing: Standing) -> Bool {
  match self {
    :unbeaten => standing.is_unbeaten()
    :outclassed => not standing.is_unbeaten()
    :twins => not standing.twins.is_empty()
    :everything => true
  }
}

// Returns the cards of a tab, in the order of the file.
pub fn cards_in(ranking: Ranking, tab: Tab) -> List<Size> {
  var shown = List<Size>()
  for card, standing in ranking.standings {
    if tab.includes(standing) { shown.push(card) }
  }

  shown
}
