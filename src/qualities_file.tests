import ./drawn_changes { Drawn }
import ./driver { header }

fn mistake_in(rows: Str) -> Text {
  _ = read("{header}{rows}") catch e { return e.text() }
  "none"
}

test "a mistake is reported with its line" {
  expect mistake_in("column,attack") == "line 2: expected three cells"
  expect mistake_in("column,attack,good,I think") == "line 2: expected three cells"
  expect mistake_in("number,attack,good") == "line 2: expected column or keyword, not number"
  expect mistake_in("column,attack,great")
    == "line 2: expected good, bad, different, ignored or price, not great"
  expect mistake_in("column,attack,good\ncolumn,Attack,bad") == "line 3: Attack is stated twice"
}

test "empty cells at the end of any row are ignored" {
  plain = "{header}column,attack,good\n\nkeyword,Fragile,bad\n"
  padded = plain.replace("\n", each(",\n", ",,,\r\n", ", ,\"\"\n"))
  expect read(padded.replace(",", each(",", ";", "\t"))) == read(plain)
  expect mistake_in("column,attack,good,,I think") == "line 2: expected three cells"
}

test "a row may say that a column's blanks count as 0, and as nothing else" {
  statements = read("{header}Column,DRAW,Blank,0,,\ncolumn,draw,blank,0.0")
  expect statements.counts_blanks_as_zero(Quality { source: :column, name: "Draw" })
  expect write(statements) == "{header}column,draw,blank,0\n"
  expect mistake_in(
    each("column,draw,blank", "column,draw,blank,1", "column,a,blank,0,0", "keyword,Armor,blank,0")
  ) == "line 2: expected a row like column,draw,blank,0"
}

test "an order has words, each once, and a column has one order" {
  expect mistake_in("column,speed,order,slow,Slow") == "line 2: the order has Slow twice"
  number = each("2", "-1.5", "+2")
  expect mistake_in("column,speed,order,slow,{number}")
    == "line 2: an order has only words, and {number} is a number"
  expect mistake_in("column,speed,order,slow, ,fast") == "line 2: an order can't have a blank"
  expect mistake_in("column,speed,order,slow\ncolumn,SPEED,Order,slow")
    == "line 3: SPEED has two orders"
  expect mistake_in(each("column,speed,order,,", "keyword,Haste,order,slow,fast"))
    == "line 2: expected a row like column,speed,order,slow,fast"
}

test "an inclusion has a keyword or a column on each side, and counts once" {
  row = "keyword,Hover,includes,column,reach"
  statements = read("{header}{row}\n{row.upper_ascii()},,")
  expect write(statements) == "{header}{row}\n"
  expect mistake_in(
    each("keyword,A,includes", "keyword,A,includes,B", "keyword,A,includes,keyword,", "{row},B")
  ) == "line 2: expected a row like keyword,Double strike,includes,keyword,First strike"
  expect mistake_in("keyword,A,includes,B,C") == "line 2: expected column or keyword, not B"
  expect mistake_in("keyword,A,has,keyword,B")
    == "line 2: expected order, blank or includes, not has"
}

// Each pair is a keyword's letter, and that of one which it includes.
fn inclusion_rows(pairs: Str) -> Text {
  pairs.words().map(pair => "keyword,{pair[..1]},includes,keyword,{pair[1..]}").join("\n")
}

test "a circle is refused, and named, on the line that closes it" {
  expect mistake_in(inclusion_rows("Aa")) == "line 2: this makes a circle: A includes a"
  expect mistake_in(inclusion_rows("AX AB BC cA CD"))
    == "line 5: this makes a circle: c includes A, which includes B, which includes C"

  // Two ways to one keyword aren't a circle, and neither is a column of the same name.
  expect mistake_in("{inclusion_rows("AB AC BD CD")}\nkeyword,D,includes,column,A") == "none"
}

fn reads_back(stated: [(Source, Text, Stance)]) -> Bool {
  var statements = Statements.new()
  for (source, name, stance) in stated {
    // The names of a deck's qualities are trimmed.
    statements.set_stance(Quality { source, name: unicode.trim(name) }, stance)
  }

  read(write(statements)) == statements
}

test "what's written reads back" (stated: List<(Source, Text, Stance)>) {
  expect reads_back(stated)
}

test "a name that a spreadsheet would run, or that holds separators, reads back" {
  name = each("+1 counter", "'=x", "=x", "a;b;c;d;e", "a\tb\tc\td", "say \"go\", then\nstop")
  expect reads_back([(:keyword, name, :good), (:column, name, :bad)])
}

test "a name of several lines, each with a separator, reads back" {
  name = "a;b\nc;d\ne;f\ng;h".replace(";", each(",", ";", "\t", "|"))
  expect reads_back([(:column, name, :good)])
}

// Random text seldom has several of these together.
const awkward_pieces: List<Text> = [
  "a", "1", ",", ";", "\t", "|", "\n", "\r", "\"", "'", "=", "-", " ", "a;b\n",
]

test "a name that's made of CSV's own marks reads back" (names: List<List<u8>>) {
  expect reads_back(names.map(picks => {
    (
      Source.column,
      picks.map(pick => awkward_pieces[pick % awkward_pieces.size]).join(""),
      Stance.good,
    )
  }))
}

fn awkward_text(picks: [u8]) -> Text {
  picks.map(pick => awkward_pieces[pick % awkward_pieces.size]).join("")
}

// Any of these may be a column's title, or a word in a cell. Neither of those is ever empty.
fn awkward_names(pieces: [[u8; 3]; 4]) -> List<Text> {
  pieces.map(picks => {
    name = copy unicode.trim(awkward_text(picks))
    if name.is_empty() { "a" } else { name }
  })
}

test "after any changes that aren't refused, what's written reads back" (
  pieces: [[u8; 3]; 4],
  changes: List<Drawn>,
) {
  names = awkward_names(pieces)
  var statements = Statements.new()
  for drawn in changes {
    change = drawn.change(names)
    if statements.objection_to(change) is none { statements.apply(change) }
  }

  expect read(write(statements)) == statements
}

test "a handwritten row that's accepted is still accepted once it has been saved" (
  first: List<u8>,
  second: List<u8>,
) {
  (one, other) = (awkward_text(first), awkward_text(second))
  rows: List<List<Text>> = [
    ["column", "speed", "order", one, other],
    ["column", one, "blank", "0"],
    ["keyword", one, "includes", "keyword", other],
  ]
  for row in rows {
    var out = csv.Writer.for_programs(',')
    out.write_row(titles)
    out.write_row(row)
    statements = read(out.take_text()) catch _ { continue }
    expect read(write(statements)) == statements
  }
}

test "a name that's written with a ' and a space is saved as it will be read" {
  statements = read("{header}keyword,A,includes,keyword,{each("' 1", "'\t'", "' '")}")
  expect read(write(statements)) == statements
}
