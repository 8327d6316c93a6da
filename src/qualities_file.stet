// Reads and writes the file of qualities, which is a CSV file with a row for each statement.
import csv
import unicode
import ./cards { Number, Quality, Source }
import ./compare { Stance }
import ./csv_rows { Mistake, Row, read_rows }
import ./statements { Change, Inclusion, Statements }

const titles: List<Text> = ["source", "quality", "stance"]

pub fn write(statements: Statements) -> Text {
  // The file may be opened in a spreadsheet, where a name such as +1 counter would be a formula.
  var out = csv.Writer.for_people(',', line_ending: :lf)
  out.write_row(titles)
  for statement in statements.all() { out.write_row(row_for(statement)) }
  out.take_text()
}

fn row_for(statement: Change) -> List<Text> {
  match statement {
    :stance(quality, some(stance)) => cells_of(quality) + [stance.name]
    :order(column, words) => cells_of(column) + ["order"] + words
    :blanks(column, true) => cells_of(column) + ["blank", "0"]
    :inclusion(Inclusion { whole, part }, true) => cells_of(whole) + ["includes"] + cells_of(part)
    :stance(_, none) | :blanks(_, false) | :inclusion(_, false) => panic("it has been taken back")
  }
}

fn cells_of(quality: Quality) -> List<Text> { [quality.source.name, quality.name] }

pub fn read(text: Str) -> Statements {
  var statements = Statements.new()
  rows = read_rows(text, titles[0]).map(row => without_padding(row))
  header = rows.first() else return statements
  if header.cells.map(title => unicode.name_key(title)) != titles {
    fail Mistake { line: header.line, reason: "expected {titles.join(",")}" }
  }

  for row in rows[1..] {
    change = read_statement(row)
    if (repetition(statements, change) else statements.objection_to(change)) is some(reason) {
      fail Mistake { line: row.line, reason }
    }

    statements.apply(change)
  }

  statements
}

// Says what's wrong with a row that would replace an earlier one.
fn repetition(earlier: Statements, change: Change) -> Text? {
  match change {
    :stance(quality, _) if earlier.stated(quality) is not none => "{quality.name} is stated twice"
    :order(column, _) if not earlier.order_of(column).is_empty() => "{column.name} has two orders"
    else => none
  }
}

// A spreadsheet adds empty cells to make every row as long as the longest.
fn without_padding(take row: Row) -> Row {
  while row.cells.last() is some(cell) and cell.is_empty() { _ = row.cells.pop() }
  row
}

fn read_statement(row: Row) -> Change {
  line = row.line
  [source, name, word, ..] = row.cells else fail Mistake { line, reason: "expected three cells" }
  quality = read_quality(source, name, line)
  rest = row.cells[3..]
  match unicode.name_key(word) {
    "order" => read_order(quality, rest, line)
    "blank" => read_blanks(quality, rest, line)
    "includes" => read_inclusion(quality, rest, line)
    else => :stance(quality, read_stance(word, rest, line))
  }
}

fn read_quality(source_word: Str, name: Str, line: Size) -> Quality {
  source = Source.from_name(unicode.name_key(source_word))
    else fail Mistake { line, reason: "expected column or keyword, not {source_word}" }
  Quality { source, name: unescaped(name) }
}

// A ' may hide a space that the next reading would trim.
fn unescaped(cell: Str) -> Text { copy unicode.trim(csv.unescape_formula(cell)) }

fn read_stance(word: Str, rest: [Text], line: Size) -> Stance {
  match (Stance.from_name(unicode.name_key(word)), rest.is_empty()) {
    (some(stance), true) => stance
    (some(_), false) => fail Mistake { line, reason: "expected three cells" }
    (none, true) => fail Mistake {
      line,
      reason: "expected good, bad, different, ignored or price, not {word}",
    }
    (none, false) => fail Mistake { line, reason: "expected order, blank or includes, not {word}" }
  }
}

fn read_order(column: Quality, cells: [Text], line: Size) -> Change {
  if column.source is not :column or cells.is_empty() {
    fail Mistake { line, reason: "expected a row like column,speed,order,slow,fast" }
  }

  words = cells.map(cell => unescaped(cell))
  var seen = Set<Text>()
  for word in words {
    if word.is_empty() { fail Mistake { line, reason: "an order can't have a blank" } }
    if Number.read(word) is not none {
      fail Mistake { line, reason: "an order has only words, and {word} is a number" }
    }

    if not seen.add(unicode.name_key(word)) {
      fail Mistake { line, reason: "the order has {word} twice" }
    }
  }

  :order(column, words)
}

fn read_blanks(column: Quality, rest: [Text], line: Size) -> Change {
  if column.source is not :column or rest.size != 1 or Number.read(rest[0]) != 0 {
    fail Mistake { line, reason: "expected a row like column,draw,blank,0" }
  }

  :blanks(column, true)
}

fn read_inclusion(whole: Quality, rest: [Text], line: Size) -> Change {
  [source, name] = rest else fail Mistake {
    line,
    reason: "expected a row like keyword,Double strike,includes,keyword,First strike",
  }

  :inclusion(Inclusion { whole, part: read_quality(source, name, line) }, true)
}
