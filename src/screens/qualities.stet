// The screen for stating which qualities are good, bad, simply different or a price, and how their
// values are counted.
import extra/term_ui as ui
import extra/tui { Run, Style }
import /src/app { App }
import /src/cards { Deck, Quality, number_text }
import /src/compare { Stance, number_in }
import /src/statements { Change }
import /src/storage { Files }
import ./inclusion_dialog
import ./look
import ./order_dialog
import ./remarks
import ./saving

const columns = [
  ui.TableColumn { title: "Quality", width: :at_most(24) },
  ui.TableColumn { title: "Source", width: :fixed(8) },
  ui.TableColumn { title: "Stance", width: :fixed(11) },
  ui.TableColumn { title: "On the cards" },
]

table key_for(stance: Stance) -> Char {
  :good      => 'g'
  :bad       => 'b'
  :different => 'd'
  :ignored   => 'i'
  :price     => 'p'
}

table style_of(stance: Stance) -> Style {
  :good      => Style { color: :green }
  :bad       => Style { color: :red }
  :different => Style { color: :cyan }
  :ignored   => look.muted
  :price     => Style { color: :magenta }
}

pub fn show(edit app: App, row: Size, files: Files) {
  ui.label(
    "Is it good to have more of each quality, or bad, or simply different?",
    style: look.heading,
  )
  count = app.ranking.deck.qualities.size
  selected = ui.table_list("qualities", columns, count, row, (at, column) => ui.column(() => {
    // A name that was cut short could be taken for another.
    ui.styled_text([cell(app, at, column)], wraps: column == 0)
    if column == columns.size - 1 {
      for remark in remarks.on(app.ranking.deck, at, app.statements) { ui.styled_text([remark]) }
    }
  }))

  app.quality_row = selected

  ui.separator()
  ui.text(
    "As a price, less is better, but lacking it is worse than any amount, even 0.",
    style: look.muted,
  )
  outclassed = app.ranking.standings.count(standing => not standing.is_unbeaten())
  ui.label(
    "Outclassed: {outclassed} of {app.ranking.standings.size}. What isn't stated counts as different."
  )

  ui.text(
    "o orders words, z counts blanks as 0, n sets what a keyword includes, u undoes.",
    style: look.muted,
  )
  if count > 0 and ui.is_pressed(:char('o')) { order_dialog.open(edit app, selected) }
  if count > 0 and ui.is_pressed(:char('z')) { toggle_zero(edit app, selected, files) }
  if count > 0 and ui.is_pressed(:char('n')) { inclusion_dialog.open(edit app, selected) }
  for stance in Stance.all {
    if count > 0 and ui.is_pressed(:char(key_for(stance)), help: stance.name) {
      change = Change.stance(app.ranking.deck.qualities[selected], stance)
      if saving.state(edit app, change, files) is :saved {
        app.quality_row = min(selected + 1, count - 1)
      }
    }
  }

  if ui.is_pressed(:char('u')) { saving.undo(edit app, files) }
  if ui.is_pressed(:enter, help: "done") or ui.is_pressed(:escape) { app.quality_row = none }
}

// A statement that no longer fits can still be taken back.
fn toggle_zero(edit app: App, at: Size, files: Files) {
  column = app.ranking.deck.qualities[at]
  is_stated = app.statements.counts_blanks_as_zero(column)
  if app.ranking.deck.is_like_keyword(at) and not is_stated {
    app.notice = "A keyword, or a column of yes and no, has no blanks to count as 0."
    return
  }

  _ = saving.state(edit app, :blanks(column, not is_stated), files)
}

fn cell(app: App, at: Size, column: Size) -> Run {
  quality: Quality = app.ranking.deck.qualities[at]
  match (column, app.statements.stated(quality)) {
    (0, _) => Run { text: quality.name }
    (1, _) => Run { text: quality.source.name, style: look.muted }
    (2, some(stance)) => Run { text: stance.name, style: style_of(stance) }
    (2, none) => Run { text: "not stated", style: look.attention }
    else => Run { text: usage(app.ranking.deck, at, app.ranking.stances[at]) }
  }
}

// Describes the values that a quality has. It points out a word among numbers, which may be a typo.
fn usage(deck: Deck, at: Size, stance: Stance) -> Text {
  having = deck.cards.filter_map(card => {
    if card.entries[at].has_text() { (card.name, card.entries[at]) } else { none }
  })

  numbers = having.filter_map(((_, entry)) => number_in(stance, entry.value))
  is_column = deck.qualities[at].source is :column
  words = having.filter(((_, entry)) => is_column and entry.value is not :number(_))

  var parts: List<Text> = [having.size.with_noun("card", "cards")]
  if (numbers.min(), numbers.max()) is (some(low), some(high)) {
    parts.push("{number_text(low)} to {number_text(high)}")
    if words.first() is some((name, entry)) { parts.push("but {name} has {entry.text}") }
  } else {
    parts.extend(Set.of(words.map(((_, entry)) => entry.text)).keys())
  }

  parts.join(", ")
}
