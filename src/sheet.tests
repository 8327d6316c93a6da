import csv

fn mistake_in(text: Str) -> Text {
  _ = read(text) catch e { return "{e.text()}" }
  "none"
}

test "columns are found by their titles, in any order and any case" {
  deck = read(" Type ,NAME\nUnit, Ogre \nSpell,\"Fire, Walk\"\n")
  expect deck.cards.map(card => card.name) == ["Ogre", "Fire, Walk"]
  expect deck.cards.map(card => card.type_name) == ["Unit", "Spell"]
}

test "a spreadsheet's habits are accepted" {
  deck = read("\u{feff}name;type;\r\nOgre;Unit;\r\n;;\r\n\r\nImp\r\n")
  expect deck.cards.map(card => card.name) == ["Ogre", "Imp"]
  expect read("name\n").cards.is_empty()
}

test "the separator is the header's, whatever the cells below it hold" {
  deck = read(
    each(
      "name,keywords\nImp\nOgre,Flying;Haste\nBat,Flying;Haste",
      "name,keywords\nImp,\nOgre,\"A;B\nC;D\nE;F\nG;H\nI;J\nK;L\"\nBat,",
      ";\ntext;name\n\"If so, draw\nThen, discard\nThen, gain\nThen, lose\nThen, stop\";Imp\n;Ogre\n;Bat",
    )
  )
  expect deck.cards.map(card => card.name) == ["Imp", "Ogre", "Bat"]
}

test "a mistake is reported with its line" {
  expect mistake_in("") == "line 1: the file is empty"
  expect mistake_in("title,type\n") == "line 1: no column is called name"
  expect mistake_in("name,type,Type\n") == "line 1: two columns are called Type"
  expect mistake_in("name,type\n,Unit\n") == "line 2: the card has no name"
  expect mistake_in("name,type\nOgre,Unit\n\nogre,Unit\n") == "line 4: ogre is already on line 2"
  expect mistake_in("name,type\nOgre,Unit,3\n") == "line 2: 3 is in a column that has no title"
  expect mistake_in("name,type\n\"Ogre,Unit\n") == "line 2: a quote isn't closed"
}

test "a mistake in a cost or in keywords is reported with its line" {
  expect mistake_in("name,cost\nOgre,1R/G\n")
    == "line 2: can't read the cost 1R/G: put a choice in brackets, as in 1(R/G)"
  expect mistake_in("name,keywords\nOgre,Armor 1; armor 2\n") == "line 2: the card has armor twice"
}

fn values(card: Card) -> List<cards.Value> { card.entries.map(entry => entry.value) }

test "the type and every other column are qualities, and so is each keyword" {
  deck = read("""
    name,type,cost,keywords,attack,range
    Ogre,Unit,2R,"Flying, Armor 2",3,-1.5
    Imp,UNIT,,armor;First strike;,*,
    Bolt,Spell,R
    """)
  expect deck.qualities.map(quality => "{quality.source} {quality.name}").join(", ")
    == "column type, column attack, column range, keyword Flying, keyword Armor, keyword First strike"
  expect values(deck.cards[0])
    == [:words("unit"), :number(3), :number(-1.5), :keyword(true), :number(2), :keyword(false)]
  expect values(deck.cards[1])
    == [:words("unit"), :words("*"), :blank, :keyword(false), :bare, :keyword(true)]
  expect values(deck.cards[2])
    == [:words("spell"), :blank, :blank, :keyword(false), :missing, :keyword(false)]
  expect deck.cards.map(card => card.cost.total()) == [3, 0, 1]
}

test "a number is never rounded" {
  expect column_entry("+2").value == column_entry("2.0").value
  expect column_entry(each("0.0000001", "1e-7", "99999999999999999999", "1,5")).value is :words(_)
}

test "any cells are read or refused" (rows: List<(Text, Text, Text)>) {
  var out = csv.Writer.for_programs(',')
  out.write_row(["name", "keywords", "attack"])
  for (name, keywords, attack) in rows { out.write_row([name, keywords, attack]) }
  _ = mistake_in(out.take_text())
}

// A row as the designer means it. Armor may be missing, be by itself, or have an amount.
type Armor = missing | bare | amount(i8)
data Meant { cost: u8, attack: i8?, flies: Bool, armor: Armor, is_shouted: Bool }

fn Meant.keywords(self) -> Text {
  flying = if @flies { "Flying" } else { "" }
  armor = match @armor {
    :missing => ""
    :bare => "Armor"
    :amount(amount) => "Armor {amount}"
  }

  if @is_shouted { "{armor} ;\n{flying}".upper_ascii() } else { "{flying}, {armor}" }
}

fn value_of(deck: Deck, card: Size, source: cards.Source, name: Str) -> cards.Value? {
  at = try deck.qualities.find_where(
    quality => quality.source == source and quality.name.lower_ascii() == name
  )
  deck.cards[card].entries[at].value
}

test "cards are read as they were meant, with any separator and order of columns" (
  rows: List<Meant>,
  layout: u8,
) {
  separators: [csv.Separator; 4] = [',', ';', '\t', '|']
  var out = csv.Writer.for_programs(separators[layout % 4])
  first = layout / 4 % 4
  titles: List<Text> = ["name", "cost", "attack", "keywords"]
  out.write_row(titles[first..] + titles[..first])
  for at, row in rows {
    cells: List<Text> = [
      "Card {at}",
      "{row.cost}",
      row.attack.map(attack => "{attack}") else "",
      row.keywords(),
    ]
    out.write_row(cells[first..] + cells[..first])
  }

  deck = read(out.take_text())
  expect deck.cards.size == rows.size

  // A column that's all blank is one of yes and no, which every card lacks.
  no_attack: cards.Value = if rows.all(row => row.attack is none) {
    :keyword(false)
  } else {
    :blank
  }

  for at, row in rows {
    expect deck.cards[at].name == "Card {at}" and deck.cards[at].cost.total() == row.cost
    expect value_of(deck, at, :column, "attack")
      == if row.attack is some(attack) { :number(Number(attack)) } else { no_attack }
    expect (value_of(deck, at, :keyword, "flying") else :keyword(false)) == :keyword(row.flies)
    expect (value_of(deck, at, :keyword, "armor") else :keyword(false))
      == match (row.armor, rows.any(other => other.armor is :amount(_))) {
        (:amount(amount), _) => :number(Number(amount))
        (:bare, true) => :bare
        (:missing, true) => :missing
        (armor, false) => :keyword(armor is :bare)
      }
  }
}

test "an amount that a comma or a space breaks in two is refused" {
  amount = each("1,5", "1,000", "1 000")
  expect mistake_in("name;keywords\nOgre;\"Haste, Armor {amount}\"")
    == "line 2: can't read Haste, Armor {amount}: write an amount as in 1.5 or 1000,"
      + " and put a space after a comma between keywords"
}

test "an amount may follow any kind of space" {
  deck = read("name,keywords\nOgre,Armor{each("\u{a0}", "\t", "\u{3000}")}2\nImp,Armor 1")
  expect deck.cards.map(card => values(card)) == [[:number(2)], [:number(1)]]
}

// An amount, and how a designer in some country writes it.
type Space = plain | no_break | narrow | tab
type Thousands = joined | comma | spaced(Space)
type Fraction = whole | point(u8) | comma(u8)
data Written { gap: Space, units: u32, thousands: Thousands, fraction: Fraction }

table text_of(space: Space) -> Str {
  :plain    => " "
  :no_break => "\u{a0}"
  :narrow   => "\u{202f}"
  :tab      => "\t"
}

fn Written.text(self) -> Text {
  units = Int(@units).with_commas().replace(",", match @thousands {
    :joined => ""
    :comma => ","
    :spaced(space) => text_of(space)
  })

  match @fraction {
    :whole => units
    :point(digits) => "{units}.{digits}"
    :comma(digits) => "{units},{digits}"
  }
}

fn Written.plain_text(self) -> Text {
  match @fraction {
    :whole => "{@units}"
    :point(digits) | :comma(digits) => "{@units}.{digits}"
  }
}

test "a keyword's amount is read as it was meant, or else the file is refused" (amount: Written) {
  keyword = "Armor{text_of(amount.gap)}{amount.text()}"
  deck = read("name;keywords\nOgre;Speed 2, {keyword},Haste") catch _ {
    expect amount.text() != amount.plain_text()
    return
  }

  expect deck.qualities.map(quality => quality.name) == ["Speed", "Armor", "Haste"]
  expect deck.cards[0].entries[1].value == column_entry(amount.plain_text()).value
}

test "digits that can't be misread may stand beside an amount" {
  deck = read("name;keywords\nOgre;\"K9 2, 1st strike,Armor 1,+1 counter;Range 2;3\"")
  expect deck.qualities.map(quality => quality.name)
    == ["K9", "1st strike", "Armor", "+1 counter", "Range", "3"]
}

test "a cost with a digit straight after a letter is refused, with advice" {
  cost = each("2G1W", "G2W1", "R1", "(2G1W/R)", `{R/G1}`, "2g1w", "G1/R")
  expect mistake_in("name,cost\nMill,{cost}\nBarn,1G2W\nSilo,3G1W")
    == "line 2: can't read the cost {cost}: a number means resources of any kind, and can't follow"
      + " a letter, so write two G and a W as GGW"
}

test "an entry's text is what the card has written" {
  deck = read("name,attack,keywords\nOgre,+3,Flying;Armor 2.50\nImp,,armor")
  expect deck.cards.map(card => card.entries.map(entry => entry.text))
    == [["+3", "Flying", "Armor 2.50"], ["", "", "armor"]]
}
