// What the screen shows, and what each key does.
import extra/term_ui as ui
import ./app { App }

const columns = [ui.TableColumn { title: "Name" }, ui.TableColumn { title: "Type" }]

// This runs again after every key, so it changes the state only inside a handler.
pub fn show(edit app: App) {
  cards = app.deck.cards
  app.selected = ui.table_list("cards", columns, cards.size, app.selected, (row, column) => {
    ui.label(if column == 0 { cards[row].name } else { cards[row].type_name })
  })

  if ui.is_pressed(:char('q'), help: "quit") { ui.quit() }
  ui.key_help()
}
