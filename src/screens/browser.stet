// The list of cards, with a tab for each standing.
import extra/term_ui as ui
import extra/tui { Run }
import /src/app { App }
import /src/filters { Tab }
import /src/ranking { Ranking }
import ./card_table
import ./filter_bar
import ./look { Relation }

const names_in_summary = 2

pub fn show(edit app: App) {
  tabs(edit app)
  filter_bar.show(edit app)
  if ui.is_pressed(:char('s'), help: "qualities") { app.quality_row = 0 }

  shown = app.cards_in(app.tab)
  if shown.is_empty() {
    ui.text("There are no cards here.", style: look.muted)
    return ui.spacer()
  }

  app.selected = card_table.show(app.ranking, shown, app.selected)
  ui.separator()
  ui.styled_text(summary(app.ranking, shown[app.selected]), wraps: false)
}

fn tabs(edit app: App) {
  titles = Tab.all.map(tab => "{tab.title} {app.cards_in(tab).size}")
  var chosen: Size = Int(app.tab)
  ui.row(() => {
    ui.tabs("tabs", titles.map(title => title[..]), edit chosen, takes_focus: false)
    ui.spacer()
    unstated = app.unstated_count()
    if unstated > 0 { ui.label("{unstated} not stated", style: look.attention) }
  })

  app.show_tab(Tab.all[chosen])
}

// Puts the marks of one card's standing into words.
fn summary(ranking: Ranking, card: Size) -> List<Run> {
  standing = ranking.standings[card]
  var runs = List<Run>()
  if standing.is_unbeaten() { runs.push(Run { text: "Nothing beats it.  " }) }
  for (relation, phrase, others) in [
    (Relation.above, "Outclassed by", standing.above),
    (Relation.twin, "Twin of", standing.twins),
    (Relation.below, "Outclasses", standing.below),
  ] {
    if others.is_empty() { continue }
    runs.push(Run {
      text: "{relation.mark} {phrase} {names(ranking, others)}.  ",
      style: relation.style,
    })
  }

  runs
}

fn names(ranking: Ranking, cards: [Size]) -> Text {
  if cards.size > names_in_summary { return "{cards.size} cards" }
  cards.map(card => ranking.deck.cards[card].name).join(" and ")
}
