fn mistake_in(text: Str) -> Text {
  _ = read(text) catch e { return "{e.text()}" }
  "none"
}

test "columns are found by their titles, in any order and any case" {
  deck = read(" Type ,NAME\nUnit, Ogre \nSpell,\"Fire, Walk\"\n")
  expect deck.cards.map(card => card.name) == ["Ogre", "Fire, Walk"]
  expect deck.cards.map(card => card.type_name) == ["Unit", "Spell"]
}

test "a spreadsheet's habits are accepted" {
  deck = read("\u{feff}name;type;\r\nOgre;Unit;\r\n;;\r\n\r\nImp\r\n")
  expect deck.cards.map(card => card.name) == ["Ogre", "Imp"]
  expect read("name\n").cards.is_empty()
}

test "a mistake is reported with its line" {
  expect mistake_in("") == "line 1: the file is empty"
  expect mistake_in("title,type\n") == "line 1: no column is called name"
  expect mistake_in("name,type,Type\n") == "line 1: two columns are called Type"
  expect mistake_in("name,type\n,Unit\n") == "line 2: the card has no name"
  expect mistake_in("name,type\nOgre,Unit\n\nogre,Unit\n") == "line 4: ogre is already on line 2"
  expect mistake_in("name,type\nOgre,Unit,3\n") == "line 2: 3 is in a column that has no title"
  expect mistake_in("name,type\n\"Ogre,Unit\n") == "line 2: a quote isn't closed"
}
