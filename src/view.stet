// What the screen shows, and what each key does.
import extra/term_ui as ui
import ./app { App }

const columns = [
  ui.TableColumn { title: "Name" },
  ui.TableColumn { title: "Type" },
  ui.TableColumn { title: "Standing" },
]

// This runs again after every key, so it changes the state only inside a handler.
pub fn show(edit app: App) {
  cards = app.ranking.deck.cards
  app.selected = ui.table_list("cards", columns, cards.size, app.selected, (row, column) => {
    ui.label(match column {
      0 => cards[row].name
      1 => cards[row].type_name
      else => if app.ranking.standings[row].is_unbeaten() { "unbeaten" } else { "outclassed" }
    })
  })

  if ui.is_pressed(:char('q'), help: "quit") { ui.quit() }
  ui.key_help()
}
