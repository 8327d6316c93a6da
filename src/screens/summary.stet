// A line that puts one card's standing into words.
import extra/term_ui as ui
import extra/tui { Run }
import /src/pages { Relation }
import /src/ranking { Ranking }
import ./look

const names_in_summary = 2

pub fn show(ranking: Ranking, card: Size) {
  standing = ranking.standings[card]
  var runs = List<Run>()
  if standing.is_unbeaten() { runs.push(Run { text: "Nothing beats it.  " }) }
  for (relation, phrase, others) in [
    (Relation.above, "Outclassed by", standing.above),
    (Relation.nearly_above, "Nearly outclassed by", standing.nearly_above),
    (Relation.twin, "Twin of", standing.twins),
    (Relation.below, "Outclasses", standing.below),
  ] {
    if others.is_empty() { continue }
    runs.push(Run {
      text: "{look.mark(relation)} {phrase} {names(ranking, others)}.  ",
      style: look.style(relation),
    })
  }

  ui.styled_text(runs, wraps: false)
}

fn names(ranking: Ranking, cards: [Size]) -> Text {
  if cards.size > names_in_summary { return "{cards.size} cards" }
  cards.map(card => ranking.deck.cards[card].name).join(" and ")
}
