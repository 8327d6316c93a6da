// Reads the designer's spreadsheet, which is a CSV file with a row for each card.
import unicode
import ./cards { Card, Deck, Entry, Number, Quality, Value }
import ./cost_notation { read_cost }
import ./csv_rows { Mistake, Row, read_rows }
import ./keyword_notation { Keyword, read_keywords }

// Where the columns are. `qualities` has all that have a title, but the name, cost and keywords.
data Header {
  titles: List<Text>,
  name: Size,
  type_name: Size?,
  cost: Size?,
  keywords: Size?,
  qualities: List<Size>,
}

// A column of a quality, as the whole file uses it.
data ColumnUse { at: Size, is_yes_or_no: Bool }

// A keyword as the whole file uses it.
data KeywordUse { name: Text, has_amounts: Bool = false }

pub fn read(text: Str) -> Deck {
  rows = read_rows(text, "name")
  first = rows.first() else fail Mistake { line: 1, reason: "the file is empty" }
  header = read_header(first)
  columns = columns_in_use(header, rows[1..])
  keywords = keywords_in_use(header, rows[1..])

  var cards = List<Card>(), line_by_name = Map<Text, Size>()
  for row in rows[1..] {
    card = read_card(header, columns, keywords, row)
    key = unicode.name_key(card.name)
    if line_by_name.get(key) is some(line) {
      fail Mistake { line: row.line, reason: "{card.name} is already on line {line}" }
    }

    line_by_name[key] = row.line
    cards.push(card)
  }

  qualities = header.qualities.map(at => Quality { source: :column, name: header.titles[at] })
    + keywords.map((_, keyword) => Quality { source: :keyword, name: keyword.name })
  Deck { qualities, cards }
}

fn read_header(row: Row) -> Header {
  keys = row.cells.map(title => unicode.name_key(title))
  for at, key in keys {
    if not key.is_empty() and keys[..at].has(key) {
      fail Mistake { line: row.line, reason: "two columns are called {row.cells[at]}" }
    }
  }

  name = keys.find("name") else fail Mistake { line: row.line, reason: "no column is called name" }
  var qualities = List<Size>()
  for at, key in keys {
    if key is not "" | "name" | "cost" | "keywords" { qualities.push(at) }
  }

  Header {
    titles: row.cells,
    name,
    type_name: keys.find("type"),
    cost: keys.find("cost"),
    keywords: keys.find("keywords"),
    qualities,
  }
}

fn read_card(
  header: Header,
  columns: [ColumnUse],
  keywords: Map<Text, KeywordUse>,
  row: Row,
) -> Card {
  for column, cell in row.cells {
    has_title = header.titles.get(column) is some(title) and not title.is_empty()
    if not has_title and not cell.is_empty() {
      fail Mistake { line: row.line, reason: "{cell} is in a column that has no title" }
    }
  }

  name = row.cell(header.name)
  if name.is_empty() {
    fail Mistake { line: row.line, reason: "the card has no name" }
  }

  cost_text = row.cell(header.cost)
  cost = read_cost(cost_text) catch e {
    fail Mistake { line: row.line, reason: "can't read the cost {cost_text}: {e.message}" }
  }

  own = keywords_in(header, row)
  entries = columns.map(column => column_entry(row.cell(column.at), column.is_yes_or_no))
    + keywords.map((key, keyword) => keyword_entry(own.get(key), keyword.has_amounts))
  Card { name, type_name: row.cell(header.type_name), cost, cost_text, entries }
}

fn columns_in_use(header: Header, rows: [Row]) -> List<ColumnUse> {
  header.qualities.map(at => ColumnUse {
    at,
    is_yes_or_no: rows.all(row => read_yes_or_no(row.cell(at)) is not none),
  })
}

fn read_yes_or_no(text: Str) -> Bool? {
  match unicode.name_key(text) {
    "true" | "yes" => true
    "false" | "no" | "" => false
    else => none
  }
}

fn column_entry(text: Str, is_yes_or_no: Bool = false) -> Entry {
  if is_yes_or_no {
    return Entry { value: :keyword(read_yes_or_no(text) == true), text }
  }

  if text.is_empty() { return Entry { value: :blank, text } }
  if Number.read(text) is some(number) { return Entry { value: :number(number), text } }
  Entry { value: :words(unicode.name_key(text)), text }
}

fn keyword_entry(keyword: Keyword?, has_amounts: Bool) -> Entry {
  value: Value = match keyword {
    _ if not has_amounts => :keyword(keyword is not none)
    some(Keyword { amount: some(amount), .. }) => :number(amount)
    some(_) => :bare
    none => :missing
  }

  Entry { value, text: keyword?.text else "" }
}

fn keywords_in_use(header: Header, rows: [Row]) -> Map<Text, KeywordUse> {
  var in_use = Map<Text, KeywordUse>()
  for row in rows {
    for key, keyword in keywords_in(header, row) {
      edit known = in_use.get_or_insert(key, KeywordUse { name: keyword.name })
      if keyword.amount is not none { known.has_amounts = true }
    }
  }

  in_use
}

fn keywords_in(header: Header, row: Row) -> Map<Text, Keyword> {
  read_keywords(row.cell(header.keywords)) catch e {
    fail Mistake { line: row.line, reason: e.message }
  }
}
