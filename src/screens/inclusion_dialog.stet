// The dialog in which the designer chooses what a keyword, or a column of yes and no, includes.
import extra/term_ui as ui
import /src/app { App, InclusionMenu }
import /src/cards { Quality }
import /src/statements { Inclusion }
import /src/storage { Files }
import ./look
import ./remarks
import ./saving

pub fn open(edit app: App, at: Size) {
  deck = app.ranking.deck
  whole = deck.qualities[at]
  var choices = List<Quality>()
  if deck.is_like_keyword(at) {
    for other, quality in deck.qualities {
      if other != at and deck.is_like_keyword(other) { choices.push(quality) }
    }
  }

  // One that no longer fits can still be taken back.
  for part in app.statements.parts_of(whole.key()) {
    if not choices.any(choice => choice.key() == part.key()) { choices.push(part) }
  }

  if not choices.is_empty() {
    app.inclusion_menu = InclusionMenu { whole, choices }
  } else if deck.is_like_keyword(at) {
    app.notice = "There's no other keyword, or column of yes and no, to include."
  } else {
    app.notice = "Only a keyword, or a column of yes and no, can include another."
  }
}

pub fn show(edit app: App, files: Files) {
  menu = app.inclusion_menu else return
  ui.dialog("inclusions", "Includes", width: :fixed(70), () => {
    ui.text("A card that has {menu.whole.name} has these too:", style: look.heading)
    selected = ui.list("parts", menu.choices.size, menu.selected, height: :at_most(12), at => {
      choice = menu.choices[at]
      mark = if app.statements.includes(menu.whole, choice) { "x" } else { " " }
      ui.text("[{mark}] {remarks.title_of(choice)}")
    })

    if edit app.inclusion_menu is some(shown) { shown.selected = selected }
    ui.separator()
    ui.text("Space includes one, or takes that back. Each is saved at once.", style: look.muted)
    if ui.is_pressed(:char(' ')) {
      part = menu.choices[selected]
      holds = not app.statements.includes(menu.whole, part)
      _ = saving.state(edit app, :inclusion(Inclusion { whole: menu.whole, part }, holds), files)
    }

    if ui.is_pressed(:enter, help: "done") or ui.is_pressed(:escape) { app.inclusion_menu = none }
    look.notice_or_keys(app.notice)
  })
}
