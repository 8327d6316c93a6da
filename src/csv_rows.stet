// Reads either of the designer's CSV files into rows that know their lines.
import csv
import unicode

pub data Mistake { line: Size, reason: Text }

pub Mistake is Shown {
  fn text(self) -> Text { "line {@line}: {@reason}" }
}

// A row whose cells are trimmed.
pub data Row { line: Size, cells: List<Text> }

// A spreadsheet may leave off the last cells of a row, and any column but the name may be missing.
pub fn Row.cell(self, column: Size?) -> Str {
  if column is some(at) and at < @cells.size { @cells[at] } else { "" }
}

// Returns the rows that aren't blank. `title` is that of a column which the file should have.
pub fn read_rows(text: Str, title: Str) -> List<Row> {
  var reader = csv.reader(text, separator_of(text, title)), rows = List<Row>()
  while next_row(edit reader) is some(row) { rows.push(row) }
  rows
}

// A guess is misled by cells that hold other separators, as lists of keywords and rules text do, so
// it has to find the title in the header too.
fn separator_of(text: Str, title: Str) -> csv.Separator {
  guess = csv.guess_separator(text)
  candidates: [csv.Separator; 5] = [guess, ',', ';', '\t', '|']
  for separator in candidates {
    var reader = csv.reader(text, separator)
    header = next_row(edit reader) catch Mistake(_) { continue }
    if header is some(row) and row.cells.any(cell => unicode.name_key(cell) == title) {
      return separator
    }
  }

  guess
}

fn next_row(edit reader: csv.Reader) -> Row? {
  loop {
    has_row = reader.next() catch e { fail Mistake { line: e.line, reason: "{e.kind.message()}" } }
    if not has_row { return none }
    cells = reader.row.map(cell => copy unicode.trim(cell))
    if cells.any(cell => not cell.is_empty()) { return Row { line: reader.line, cells } }
  }
}
