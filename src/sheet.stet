// Reads the designer's spreadsheet, which is a CSV file with a row for each card.
import csv
import unicode
import ./cards { Card, Deck }

pub data Mistake { line: Size, reason: Text }

pub Mistake is Shown {
  fn text(self) -> Text { "line {@line}: {@reason}" }
}

// A row whose cells are trimmed.
data Row { line: Size, cells: List<Text> }

// A spreadsheet may leave off the last cells of a row, and any column but the name may be missing.
fn Row.cell(self, column: Size?) -> Str {
  if column is some(at) and at < @cells.size { @cells[at] } else { "" }
}

// Where the columns are.
data Header { titles: List<Text>, name: Size, type_name: Size? }

pub fn read(text: Str) -> Deck {
  rows = read_rows(text) catch e { fail Mistake { line: e.line, reason: "{e.kind.message()}" } }
  first = rows.first() else fail Mistake { line: 1, reason: "the file is empty" }
  header = read_header(first)

  var cards = List<Card>(), line_by_name = Map<Text, Size>()
  for row in rows[1..] {
    card = read_card(header, row)
    key = unicode.name_key(card.name)
    if line_by_name.get(key) is some(line) {
      fail Mistake { line: row.line, reason: "{card.name} is already on line {line}" }
    }

    line_by_name[key] = row.line
    cards.push(card)
  }

  Deck { cards }
}

// Returns the rows that aren't blank.
fn read_rows(text: Str) -> List<Row> {
  var reader = csv.reader(text, csv.guess_separator(text)), rows = List<Row>()
  while reader.next() {
    cells = reader.row.map(cell => copy unicode.trim(cell))
    if cells.any(cell => not cell.is_empty()) { rows.push(Row { line: reader.line, cells }) }
  }

  rows
}

fn read_header(row: Row) -> Header {
  keys = row.cells.map(title => unicode.name_key(title))
  for at, key in keys {
    if not key.is_empty() and keys[..at].has(key) {
      fail Mistake { line: row.line, reason: "two columns are called {row.cells[at]}" }
    }
  }

  name = keys.find("name") else fail Mistake { line: row.line, reason: "no column is called name" }
  Header { titles: row.cells, name, type_name: keys.find("type") }
}

fn read_card(header: Header, row: Row) -> Card {
  for column, cell in row.cells {
    has_title = header.titles.get(column) is some(title) and not title.is_empty()
    if not has_title and not cell.is_empty() {
      fail Mistake { line: row.line, reason: "{cell} is in a column that has no title" }
    }
  }

  name = row.cell(header.name)
  if name.is_empty() {
    fail Mistake { line: row.line, reason: "the card has no name" }
  }

  Card { name, type_name: row.cell(header.type_name) }
}
