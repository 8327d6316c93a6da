// A dialog that explains the marks and the keys.
import extra/term_ui as ui
import /src/app { App }
import /src/pages { Relation }
import ./look

table meaning(relation: Relation) -> Str {
  :above        => "outclasses this card: no worse anywhere, and better somewhere"
  :twin         => "is identical to this card"
  :below        => "is outclassed by this card"
  :nearly_above => "would outclass this card, but for one number"
  :nearly_below => "would be outclassed by this card, but for one number"
  :pinned       => "is pinned, to compare with any card that you open"
}

const keys = """
  ↑ ↓    choose a card          ← →    change the list's tab
  Enter  open it                t c    filter by type or cost
  Esc    go back                /      find by name
  l      back to the list       s      state what's good or bad
  p      pin or unpin it        r      reload the files
  Tab    scroll a comparison    q      quit
  """

const statement_keys = """
  Among the qualities, these state more, or take it back:
  o  orders a column's words from least to most, so they're ranked
  z  counts a column's blanks as 0, except as a price
  n  chooses what a keyword, or a column of yes and no, includes:
     a card that has it has those too, and all that they include
  u  undoes your last statement, and then each one before it
  """

pub fn show(edit app: App) {
  ui.dialog("help", "Help", width: :fixed(70), () => {
    for relation in Relation.all {
      ui.label("{look.mark(relation)} {meaning(relation)}", style: look.style(relation))
    }

    ui.separator()
    for line in keys.lines() { ui.label(line) }
    ui.separator()
    for line in statement_keys.lines() { ui.label(line) }
    ui.separator()
    if ui.is_pressed(:escape, help: "close") or ui.is_pressed(:char('?')) {
      app.is_showing_help = false
    }

    if ui.is_pressed(:char('q')) { ui.quit() }
    ui.key_help()
  })
}
