// The dialog in which a column's words are put in order.
import extra/term_ui as ui
import extra/tui { Run }
import /src/app { App, OrderDraft }
import /src/arrangement { Arrangement, has_word }
import /src/storage { Files }
import ./look
import ./saving

pub fn open(edit app: App, at: Size) {
  column = app.ranking.deck.qualities[at]
  on_cards = app.ranking.deck.words_in(at)
  arrangement = Arrangement.new(column, app.statements.order_of(column), on_cards)
  if arrangement.row_count() == 0 {
    app.notice = "{column.name} has no words to put in order."
  } else {
    app.order_draft = OrderDraft { arrangement, on_cards }
  }
}

// If saving fails, the dialog stays open, so that the work can be saved again. But if the order was
// changed elsewhere, it has to close for a reload.
pub fn show(edit app: App, files: Files) {
  var draft = app.order_draft else return
  ui.dialog("order", "Order", width: :fixed(70), () => {
    ui.text(
      "The words of {draft.arrangement.column.name}, from least to most:",
      style: look.heading,
    )
    arrange(edit draft)
    app.order_draft = draft

    Arrangement { column, words, .. } = draft.arrangement
    if ui.is_pressed(:enter, help: "save") {
      outcome = saving.state_order(edit app, column, words, files)
      if outcome is not :refused { app.order_draft = none }
    }

    x_help = if app.statements.order_of(column).is_empty() { "" } else { "take the order back" }
    if ui.is_pressed(:char('x'), help: x_help) {
      outcome = saving.state_order(edit app, column, [], files)
      if outcome is :saved | :changed_elsewhere { app.order_draft = none }
    }

    if ui.is_pressed(:escape, help: "abandon") { app.order_draft = none }
    look.notice_or_keys(app.notice)
  })
}

fn arrange(edit draft: OrderDraft) {
  count = draft.arrangement.row_count()
  row = ui.list("words", count, draft.selected, height: :at_most(12), at => {
    ui.styled_text(line(draft, at))
  })

  draft.selected = row
  ui.separator()
  ui.text("Space adds a word to the end of the order, or takes it out.", style: look.muted)
  ui.text("← moves it earlier, and → later.", style: look.muted)
  if ui.is_pressed(:char(' ')) { draft.selected = draft.arrangement.toggle(row) }
  if ui.is_pressed(:left) { draft.selected = draft.arrangement.move(row, -1) }
  if ui.is_pressed(:right) { draft.selected = draft.arrangement.move(row, 1) }
}

fn line(draft: OrderDraft, row: Size) -> List<Run> {
  Arrangement { words, left_out, .. } = draft.arrangement
  (place, word) = if row < words.size {
    ("{row + 1}.", words[row])
  } else {
    ("-", left_out[row - words.size])
  }

  var runs: List<Run> = [Run { text: "{place.pad_end(3)} {word}" }]
  if not has_word(draft.on_cards, word) {
    runs.push(Run { text: " (on no card)", style: look.muted })
  }

  runs
}
