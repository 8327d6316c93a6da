// An opened card, with its rivals on the left, and a comparison with one of them on the right.
import extra/term_ui as ui
import extra/tui { Run }
import /src/app { App }
import /src/pages { Page, Relation }
import /src/ranking { Ranking }
import ./comparison
import ./look
import ./summary

table caption(relation: Relation) -> Str {
  :above        => "just above"
  :twin         => "twin"
  :below        => "just below"
  :nearly_above => "nearly above"
  :nearly_below => "nearly below"
  :pinned       => "pinned"
}

pub fn show(edit app: App, page: Page) {
  ui.label(app.ranking.deck.cards[page.card].name, style: look.heading)
  summary.show(app.ranking, page.card)
  ui.component("{app.trail.size} {page.card}", () => {
    ui.row(height: :fill, () => {
      ui.panel("Rivals", width: :weighted(4), () => app.select_rival(rivals(app.ranking, page)))
      ui.panel(
        "Comparison",
        width: :weighted(5),
        () => ui.scroll("comparison {page.selected}", () => {
          comparison.show(app.ranking, page.card, page.rival())
        }),
      )
    })
  })

  if page.rival() is some(rival) and ui.is_pressed(:enter, help: "open") { app.open(rival.card) }
  if ui.is_pressed(:escape, help: "back") { app.go_back() }
  if ui.is_pressed(:char('l'), help: "list") { app.return_to_list() }
  if ui.is_pressed(:char('p'), help: "pin") { app.toggle_pin(page.card) }
}

// Returns the row that's selected now.
fn rivals(ranking: Ranking, page: Page) -> Size {
  if page.rivals.is_empty() {
    ui.text(
      "No card is above or below this one. Pin a card to compare it with any other.",
      style: look.muted,
    )
    return 0
  }

  ui.list("rivals", page.rivals.size, page.selected, at => ui.row(gap: 1, () => {
    rival = page.rivals[at]
    style = look.style(rival.relation)
    name = ranking.deck.cards[rival.card].name
    ui.styled_text(
      [Run { text: "{look.mark(rival.relation)} ", style }, Run { text: name }],
      wraps: false,
      width: :fill,
    )
    ui.label(caption(rival.relation), style: style)
  }))
}
