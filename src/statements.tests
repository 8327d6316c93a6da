fn mistake_in(rows: Str) -> Text {
  _ = read("source,quality,stance\n{rows}") catch e { return e.text() }
  "none"
}

test "a column and a keyword with one name are stated apart, in any case" {
  statements = read("Source,Quality,Stance\ncolumn,range,Good\nkeyword,RANGE,bad\n")
  expect statements.stance_on(Quality { source: :column, name: "Range" }) == :good
  expect statements.stance_on(Quality { source: :keyword, name: "Range" }) == :bad
}

test "a quality that isn't stated is simply different" {
  flying = Quality { source: :keyword, name: "Flying" }
  expect read("").stated(flying) is none and read("").stance_on(flying) == :different
}

test "a mistake is reported with its line" {
  expect mistake_in("column,attack") == "line 2: expected three cells"
  expect mistake_in("column,attack,good,I think") == "line 2: expected three cells"
  expect mistake_in("number,attack,good") == "line 2: expected column or keyword, not number"
  expect mistake_in("column,attack,great")
    == "line 2: expected good, bad, different, ignored or price, not great"
  expect mistake_in("column,attack,good\ncolumn,Attack,bad") == "line 3: Attack is stated twice"
}

test "empty cells at the end of any row are ignored" {
  plain = "source,quality,stance\ncolumn,attack,good\n\nkeyword,Fragile,bad\n"
  padded = plain.replace("\n", each(",\n", ",,,\r\n", ", ,\"\"\n"))
  expect read(padded.replace(",", each(",", ";", "\t"))) == read(plain)
  expect mistake_in("column,attack,good,,I think") == "line 2: expected three cells"
}

test "a row may say that a column's blanks count as 0, and as nothing else" {
  statements = read("source,quality,stance\nColumn,DRAW,Blank,0,,\ncolumn,draw,blank,0.0")
  expect statements.counts_blanks_as_zero(Quality { source: :column, name: "Draw" })
  expect statements.to_csv() == "source,quality,stance\ncolumn,draw,blank,0\n"
  expect mistake_in(
    each("column,draw,blank", "column,draw,blank,1", "column,a,blank,0,0", "keyword,Armor,blank,0")
  ) == "line 2: expected a row like column,draw,blank,0"
}

test "an order has words, each once, and a column has one order" {
  expect mistake_in("column,speed,order,slow,Slow") == "line 2: the order has Slow twice"
  number = each("2", "-1.5", "+2")
  expect mistake_in("column,speed,order,slow,{number}")
    == "line 2: an order has only words, and {number} is a number"
  expect mistake_in("column,speed,order,slow, ,fast") == "line 2: an order can't have a blank"
  expect mistake_in("column,speed,order,slow\ncolumn,SPEED,Order,slow")
    == "line 3: SPEED has two orders"
  expect mistake_in(each("column,speed,order,,", "keyword,Haste,order,slow,fast"))
    == "line 2: expected a row like column,speed,order,slow,fast"
}

fn reads_back(stated: [(Source, Text, Stance)]) -> Bool {
  var statements = Statements.new()
  for (source, name, stance) in stated {
    // The names of a deck's qualities are trimmed.
    statements.state(Quality { source, name: unicode.trim(name) }, stance)
  }

  read(statements.to_csv()) == statements
}

test "what's written reads back" (stated: List<(Source, Text, Stance)>) {
  expect reads_back(stated)
}

test "a name that a spreadsheet would run, or that holds separators, reads back" {
  name = each("+1 counter", "'=x", "=x", "a;b;c;d;e", "a\tb\tc\td", "say \"go\", then\nstop")
  expect reads_back([(:keyword, name, :good), (:column, name, :bad)])
}

test "a name of several lines, each with a separator, reads back" {
  name = "a;b\nc;d\ne;f\ng;h".replace(";", each(",", ";", "\t", "|"))
  expect reads_back([(:column, name, :good)])
}

// Random text seldom has several of these together.
const awkward_pieces: List<Text> = [
  "a", "1", ",", ";", "\t", "|", "\n", "\r", "\"", "'", "=", "-", " ", "a;b\n",
]

test "a name that's made of CSV's own marks reads back" (names: List<List<u8>>) {
  expect reads_back(names.map(picks => {
    (
      Source.column,
      picks.map(pick => awkward_pieces[pick % awkward_pieces.size]).join(""),
      Stance.good,
    )
  }))
}
