// A table with a row for each card.
import unicode
import extra/term_ui as ui
import extra/tui { Run }
import /src/cards { Card, Entry, number_text }
import /src/pages { Relation }
import /src/ranking { Ranking, Standing }
import /src/statements { Statements }
import ./look

type Column = name | type_name | cost | standing | number(at: Size) | ordered(at: Size) | keywords

// Returns the row that's selected now.
pub fn show(ranking: Ranking, statements: Statements, shown: [Size], selected: Size) -> Size {
  columns = columns_for(ranking, statements, shown)
  headings = columns.map(column => heading(ranking, shown, column))
  ui.table_list("cards", headings, shown.size, selected, takes_focus: false, (row, at) => {
    ui.styled_text(cell(ranking, shown[row], columns[at]), wraps: false, align: headings[at].align)
  })
}

// A column is shown if it has an order, or if it isn't ignored and one of these cards has a number
// in it.
fn columns_for(ranking: Ranking, statements: Statements, shown: [Size]) -> List<Column> {
  var columns: List<Column> = [:name, :type_name, :cost, :standing]
  for at, quality in ranking.deck.qualities {
    if quality.source is not :column { continue }

    // The type has a column already.
    is_type = unicode.name_key(quality.name) == "type"
    has_order = not statements.order_of(quality).is_empty() and not ranking.deck.is_like_keyword(at)
    if ranking.stances[at] is not :ignored
        and shown.any(card => is_written_number(ranking.deck.cards[card].entries[at])) {
      columns.push(:number(at))
    } else if has_order and not is_type {
      columns.push(:ordered(at))
    }
  }

  columns + [:keywords]
}

fn is_written_number(entry: Entry) -> Bool {
  entry.value is :number(_) and entry.origin is :written
}

fn heading(ranking: Ranking, shown: [Size], column: Column) -> ui.TableColumn {
  (title, max_width) = match column {
    :name => ("Name", 24)
    :type_name => ("Type", 12)
    :cost => ("Cost", 14)
    :standing => ("Standing", 16)
    :number(at) => (ranking.deck.qualities[at].name[..], 10)
    :ordered(at) => (ranking.deck.qualities[at].name[..], 12)
    :keywords => return ui.TableColumn { title: "Keywords" }
  }

  var width = unicode.display_width(title)
  for card in shown {
    width = max(width, cell(ranking, card, column).sum(run => unicode.display_width(run.text)))
  }

  ui.TableColumn {
    title,
    width: :fixed(min(width, max_width)),
    align: if column is :number(_) { :right } else { :left },
  }
}

fn cell(ranking: Ranking, position: Size, column: Column) -> List<Run> {
  card = ranking.deck.cards[position]
  text = match column {
    :standing => return marks(ranking.standings[position])
    :name => card.name
    :type_name => card.type_name
    :cost => card.cost_text
    :number(at) | :ordered(at) => card.entries[at].text
    :keywords => keywords_of(ranking, card)
  }

  [Run { text }]
}

fn keywords_of(ranking: Ranking, card: Card) -> Text {
  var keywords = List<Text>()
  for at, quality in ranking.deck.qualities {
    entry = card.entries[at]
    if quality.source is not :keyword or not entry.has_text() { continue }
    keywords.push(match entry.value {
      :number(amount) => "{quality.name} {number_text(amount)}"
      else => quality.name
    })
  }

  keywords.join(", ")
}

// How many cards are above this one, nearly above it, its twins and below it.
fn marks(standing: Standing) -> List<Run> {
  counts = [
    (Relation.above, standing.above.size),
    (Relation.nearly_above, standing.nearly_above.size),
    (Relation.twin, standing.twins.size),
    (Relation.below, standing.below.size),
  ]
  counts.filter(((_, count)) => count > 0).map(((relation, count)) => Run {
    text: "{look.mark(relation)}{count} ",
    style: look.style(relation),
  })
}
