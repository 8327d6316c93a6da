import /src/driver { Driver, down, header, right, sample_qualities, screen_after }

test "the list opens on the cards that nothing beats" {
  expect screen_after("")[..7] == [
    "Unbeaten 3 Outclassed 4 Twins 2 Near misses 1 All 7",
    "Type: any Cost: any",
    "Name Type Cost Standing attack health Keywords",
    "Knight Unit 1R ▼4 3 3 Armor 2",
    "Wall Unit R(1) △2 0 4",
    "Spark Spell R 2",
    "",
  ]
}

test "the other tabs have the outclassed cards and the twins" {
  expect screen_after(right)[3..8] == [
    "Squire Unit 1R ▲1 ▼3 2 2",
    "Page Unit RR ▲2 =1 2 2",
    "Copycat Unit RR ▲2 =1 2 2",
    "Peasant Unit 2R ▲2 1 1",
    "",
  ]
  expect screen_after("{right}{right}")[3..6]
    == ["Page Unit RR ▲2 =1 2 2", "Copycat Unit RR ▲2 =1 2 2", ""]
}

test "the selected card's standing is put into words" {
  expect screen_after("").has("Nothing beats it. ▼ Outclasses 4 cards.")
  expect screen_after("{right}{down}").has("▲ Outclassed by Knight and Squire. = Twin of Copycat.")
}

test "with only some qualities stated, the list opens and says how many are left" {
  var driver = Driver.new("name,attack,keywords\nBat,1,Flying;Armor 2\nRat,1,")
  screen = driver.press("")
  expect screen[0].ends_with("All 2 1 not stated")
  expect screen[3..5] == ["Bat 1 Flying, Armor 2", "Rat 1"]
}

test "a file with no cards can be browsed" {
  var driver = Driver.new("name")
  expect driver.press("{down}{right}").has("There are no cards here.")
}

test "blanks that count as 0 are listed as blanks, and don't bring in their column" {
  var driver = Driver.new(qualities: "{sample_qualities}\ncolumn,health,blank,0")
  expect driver.press("")[5] == "Spark Spell R 2"
  expect driver.press("/Spark\r")[2] == "Name Type Cost Standing attack Keywords"
}

test "the list shows a column that has an order, under any stance, unless it's of yes and no" {
  cards = "name,type,speed,flying\nDash,Spell,Fast,yes"
  orders = "column,speed,order,slow,fast\ncolumn,type,order,Spell\ncolumn,flying,order,no,yes"
  stance = each("good", "different", "ignored")
  var driver = Driver.new(cards, "{header}column,speed,{stance}\n{orders}")
  expect driver.press("")[2..4] == ["Name Type Cost Standing speed Keywords", "Dash Spell Fast"]
}
