// What the designer has stated about each quality, and the CSV file that keeps it.
import csv
import unicode
import ./cards { Quality, Source }
import ./compare { Stance }
import ./sheet { Mistake, Row }

const titles: List<Text> = ["source", "quality", "stance"]

data Statement { quality: Quality, stance: Stance }

// Something that the designer states, changes or takes back.
pub type Change = | stance(Quality, Stance)

// These may cover qualities that no card has any longer.
pub type Statements { by_key: Map<(Source, Text), Statement> }

pub fn Statements.new() -> Statements {
  claim every quality: Quality { result.stated(quality) is none }

  Statements { by_key: Map() }
}

pub fn Statements.stated(self, quality: Quality) -> Stance? { @by_key.get(quality.key())?.stance }

// Until the designer speaks, a quality is simply different, which condemns no card.
pub fn Statements.stance_on(self, quality: Quality) -> Stance { @stated(quality) else :different }

pub fn Statements.state(edit self, quality: Quality, stance: Stance) {
  claim every other: Quality {
    @stated(other)
      == if other.is_same_as(quality) { some(stance) } else { (old self).stated(other) }
  }

  @by_key[quality.key()] = Statement { quality, stance }
}

pub fn Statements.apply(edit self, change: Change) {
  match change {
    :stance(quality, stance) => @state(quality, stance)
  }
}

pub fn Statements.to_csv(self) -> Text {
  // The file may be opened in a spreadsheet, where a name such as +1 counter would be a formula.
  var out = csv.Writer.for_people(',', line_ending: :lf)
  out.write_row(titles)
  for _, statement in @by_key {
    out.write_row([statement.quality.source.name, statement.quality.name, statement.stance.name])
  }

  out.take_text()
}

pub fn read(text: Str) -> Statements {
  var statements = Statements.new()
  rows = sheet.read_rows(text, titles[0]).map(row => without_padding(row))
  header = rows.first() else return statements
  if header.cells.map(title => unicode.name_key(title)) != titles {
    fail Mistake { line: header.line, reason: "expected {titles.join(",")}" }
  }

  for row in rows[1..] {
    Statement { quality, stance } = read_statement(row)
    if statements.stated(quality) is not none {
      fail Mistake { line: row.line, reason: "{quality.name} is stated twice" }
    }

    statements.state(quality, stance)
  }

  statements
}

// A spreadsheet adds empty cells to make every row as long as the longest.
fn without_padding(take row: Row) -> Row {
  while row.cells.last() is some(cell) and cell.is_empty() { _ = row.cells.pop() }
  row
}

fn read_statement(row: Row) -> Statement {
  line = row.line
  [source_word, name, stance_word] = row.cells
    else fail Mistake { line, reason: "expected three cells" }
  source = Source.from_name(unicode.name_key(source_word))
    else fail Mistake { line, reason: "expected column or keyword, not {source_word}" }
  stance = Stance.from_name(unicode.name_key(stance_word)) else fail Mistake {
    line,
    reason: "expected good, bad, different, ignored or price, not {stance_word}",
  }

  Statement { quality: Quality { source, name: csv.unescape_formula(name) }, stance }
}
