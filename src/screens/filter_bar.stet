// The line that shows the filter, and the menus and the search that change it.
import extra/term_ui as ui
import extra/tui { Run, Style }
import /src/app { App }
import /src/filters { Criterion, Filter }
import ./look

pub fn show(edit app: App) {
  ui.row(gap: 3, () => {
    criterion("Type", app.filter.by_type)
    criterion("Cost", app.filter.by_cost)
    if app.is_searching {
      search_input(edit app)
    } else if not app.filter.search.is_empty() {
      setting("Name", app.filter.search, look.attention)
    }
  })

  if app.picker is not none { picker_dialog(edit app) }
  if app.is_searching { return }

  if ui.is_pressed(:char('t'), help: "type") { app.open_picker(:card_type) }
  if ui.is_pressed(:char('c'), help: "cost") { app.open_picker(:cost) }
  if ui.is_pressed(:char('/'), help: "find") { app.is_searching = true }
  if app.filter != (Filter {}) and ui.is_pressed(:escape, help: "clear") {
    app.set_filter(Filter {})
  }
}

fn criterion(title: Str, chosen: Criterion) {
  setting(title, chosen.title(), if chosen is :any_card { look.muted } else { look.attention })
}

fn setting(title: Str, value: Str, style: Style) {
  ui.styled_text(
    [Run { text: "{title}: ", style: look.muted }, Run { text: value, style }],
    wraps: false,
  )
}

fn search_input(edit app: App) {
  var search = app.filter.search
  ui.row(() => {
    ui.label("Name: ", style: look.muted)
    if ui.text_input("search", edit search) { app.is_searching = false }
  })

  if ui.is_pressed(:escape, help: "cancel") { (app.is_searching, search) = (false, "") }
  app.set_filter(Filter { ..app.filter, search })
}

fn picker_dialog(edit app: App) {
  picker = app.picker else return
  title = match picker.facet {
    :card_type => "Type"
    :cost => "Cost"
  }

  ui.dialog("picker", title, width: :fixed(36), () => {
    count = picker.choices.size
    selected = ui.list("choices", count, picker.selected, height: :fixed(min(count, 14)), at => {
      choice = picker.choices[at]
      ui.label(if choice is :of_cost(_, _) { "  {choice.title()}" } else { choice.title() })
    })

    if edit app.picker is some(open) { open.selected = selected }
    if ui.is_pressed(:enter, help: "choose") { app.apply_picker() }
    if ui.is_pressed(:escape, help: "cancel") { app.picker = none }
    ui.key_help()
  })
}
