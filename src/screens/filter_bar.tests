import /src/driver { down, escape, right, screen_after }

const all_tab = right.repeat(4)

fn names_after(keys: Str) -> List<Text> {
  rows = screen_after(keys)[3..]
  rows[..rows.find("") else rows.size].map(row => copy row.cut(' ').0)
}

test "filtering by type shows the cards of that type that nothing beats" {
  expect names_after("t{down}\r") == ["Knight", "Wall"]
  expect screen_after("t{down}{down}\r")[1..4]
    == ["Type: Spell Cost: any", "Name Type Cost Standing attack Keywords", "Spark Spell R 2"]
}

test "a cost is chosen by its total, or exactly" {
  expect names_after("{all_tab}c{down.repeat(3)}\r")
    == ["Knight", "Squire", "Page", "Copycat", "Wall"]
  expect names_after("{all_tab}c{down.repeat(4)}\r") == ["Knight", "Squire", "Wall"]
}

test "a card isn't unbeaten just because the filter hides what beats it" {
  screen = screen_after("c{down.repeat(5)}\r")
  expect screen[1..3] == ["Type: any Cost: RR", "There are no cards here."]
  expect screen[0].starts_with("Unbeaten 0 Outclassed 2")
}

test "a search narrows the list as it's typed, and takes the letters of shortcuts" {
  expect names_after("{all_tab}/Q") == ["Squire"]
  expect names_after("{all_tab}/cat\r") == ["Copycat"]
  expect names_after("{all_tab}/pa\rt{down}\r") == ["Page"]
}

test "Esc cancels a menu or a search, and then clears the filter" {
  keys = each("t{down}{escape}", "/kn{escape}", "t{down}\r/kn\r{escape}")
  expect screen_after(keys) == screen_after("")
}

test "a type, a cost and a search apply together, whichever comes last" {
  (by_type, by_cost, by_name) = ("t{down}\r", "c{down.repeat(3)}\r", "/p\r")
  keys = each(
    "{by_type}{by_cost}{by_name}",
    "{by_name}{by_type}{by_cost}",
    "{by_cost}{by_name}{by_type}",
  )
  expect screen_after(keys)[1] == "Type: Unit Cost: 2 in all Name: p"
  expect names_after("{all_tab}{keys}") == ["Page", "Copycat"]
}

test "a menu opens on the current choice" {
  expect screen_after("t{down}\rt\r") == screen_after("t{down}\r")
}

test "another tab or filter starts at its first card" {
  expect screen_after("{down}{right}\r")[0] == "Squire"
  expect screen_after("{down}t{down}\r\r")[0] == "Knight"
}
