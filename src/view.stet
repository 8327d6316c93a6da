// What the screen shows, and what each key does. This runs again after every key, so it changes the
// state only inside a handler.
import extra/term_ui as ui
import ./app { App }
import ./screens/browser

pub fn show(edit app: App) {
  browser.show(edit app)
  if ui.is_pressed(:char('q'), help: "quit") { ui.quit() }
  ui.key_help()
}
