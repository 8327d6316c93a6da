// The list of cards, with a tab for each standing.
import extra/term_ui as ui
import /src/app { App }
import /src/filters { Tab }
import ./card_table
import ./filter_bar
import ./look
import ./summary

pub fn show(edit app: App) {
  tabs(edit app)
  filter_bar.show(edit app)
  if ui.is_pressed(:char('s'), help: "qualities") { app.quality_row = 0 }

  shown = app.cards_in(app.tab)
  if shown.is_empty() {
    ui.text("There are no cards here.", style: look.muted)
    return ui.spacer()
  }

  app.selected = card_table.show(app.ranking, app.statements, shown, app.selected)
  card = shown[app.selected]
  ui.separator()
  summary.show(app.ranking, card)
  if ui.is_pressed(:enter, help: "open") { app.open(card) }
  if ui.is_pressed(:char('p')) { app.toggle_pin(card) }
}

fn tabs(edit app: App) {
  titles = Tab.all.map(tab => "{tab.title} {app.cards_in(tab).size}")
  var chosen: Size = Int(app.tab)
  ui.row(() => {
    ui.tabs("tabs", titles.map(title => title[..]), edit chosen, takes_focus: false)
    ui.spacer()
    unstated = app.unstated_count()
    if unstated > 0 { ui.label("{unstated} not stated", style: look.attention) }
  })

  app.show_tab(Tab.all[chosen])
}
