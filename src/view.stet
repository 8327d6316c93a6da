// What the screen shows, and what each key does. This runs again after every key, so it changes the
// state only inside a handler.
import extra/term_ui as ui
import ./app { App }
import ./screens/browser
import ./screens/card_page
import ./screens/help
import ./screens/inclusion_dialog
import ./screens/look
import ./screens/order_dialog
import ./screens/qualities
import ./storage { Files }

pub fn show(edit app: App, files: Files) {
  // A statement or an undo takes effect exactly when it has been saved.
  claim before App.state(_, change, effect) {
    last Files.save(_, request) returned found
      and found == effect
      and request is :put(saved) | :replace(_, saved) | :confirm(saved)
      and saved == change
  }

  claim before App.undo(_, request) { last Files.save(_, request) returned _ }

  claim after Files.save(_, request) returned _ {
    request is :put(change) | :replace(_, change) | :confirm(change)
      and (App.state(_, change) called or App.undo(_, request) called)
  }

  ui.intercept_keys(_ => {
    app.notice.clear()
    false
  })

  if app.quality_row is some(row) {
    qualities.show(edit app, row, files)
  } else if app.trail.last() is some(page) {
    card_page.show(edit app, page)
  } else {
    browser.show(edit app)
  }

  if ui.is_pressed(:char('r')) { reload(edit app, files) }
  if ui.is_pressed(:char('?'), help: "help") { app.is_showing_help = true }
  if ui.is_pressed(:char('q'), help: "quit") { ui.quit() }

  // A dialog that can save has this line itself.
  if app.order_draft is not none {
    order_dialog.show(edit app, files)
  } else if app.inclusion_menu is not none {
    inclusion_dialog.show(edit app, files)
  } else {
    look.notice_or_keys(app.notice)
  }

  if app.is_showing_help { help.show(edit app) }
}

fn reload(edit app: App, files: Files) {
  claim Files.load.calls.size == 1
  claim every Files.load(_) returned loaded {
    app.written == loaded.0 and identical(app.statements, loaded.1)
  }

  claim if not Files.load returned _ {
    app.ranking == old app.ranking and identical(app.statements, old app.statements)
  }

  (deck, statements) = files.load() catch e {
    app.notice = "Can't reload: {e.message}"
    return
  }

  app.reload(deck, statements)
}
