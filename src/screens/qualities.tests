import system { FakeDisk }
import /src/driver {
  Driver, down, escape, header, sample_qualities, save_by_hand, saved, screen_after, shows,
  ticked_birds,
}

with Fs, Disk = FakeDisk.new()

test "with nothing stated, the program opens on the qualities" {
  var driver = Driver.new(qualities: "")
  expect driver.press("")[2..7] == [
    "type column not stated 7 cards, Unit, Spell",
    "attack column not stated 7 cards, 0 to 3",
    "health column not stated 6 cards, 1 to 4",
    "art column not stated 7 cards, a, b, c, d, e, f, g",
    "Armor keyword not stated 1 card, 2 to 2",
  ]
  expect driver.press(escape)[0].ends_with("All 7 5 not stated")
}

test "each stance is saved, and changes the ranking at once" {
  var driver = Driver.new(qualities: "")
  expect driver.press("dggig").any(line => line.starts_with("Outclassed: 4 of 7."))
  expect saved() == "{sample_qualities}\n"
  expect driver.press("\r") == screen_after("")
}

test "statements that were added to the file meanwhile are kept" {
  var driver = Driver.new()
  save_by_hand("{header}keyword,Gone,bad\ncolumn,ATTACK,good")
  _ = driver.press("s{down}b")
  expect saved() == "{header}keyword,Gone,bad\ncolumn,attack,bad\n"
}

test "a file that can't be understood is left alone, and so is the stance" {
  var driver = Driver.new()
  save_by_hand("my notes")
  screen = driver.press("s{down}b")
  expect screen.has("Can't save that: qualities.csv, line 1: expected source,quality,stance")
  expect screen[3].starts_with("attack column good") and saved() == "my notes"
  expect not driver.press(down).any(line => line.contains("Can't save"))
}

test "a word among numbers is pointed out" {
  var driver = Driver.new("name,attack\nOgre,3\nImp,1O\nRat,0.5", "")
  expect driver.press("")[2] == "attack column not stated 3 cards, 0.5 to 3, but Imp has 1O"
}

test "cards with no qualities leave nothing to state" {
  var driver = Driver.new("name\nOgre", "")
  expect driver.press("sg\r")[3] == "Ogre" and Fs.files.is_empty()
}

test "qualities whose names begin alike are told apart" {
  titles = "Damage dealt each turn to units,Damage dealt each turn to its owner"
  var driver = Driver.new("name,{titles}\nOgre,1,2", "")
  screen = driver.press("").join("\n")
  expect screen.contains("units") and screen.contains("owner")
}

const cycling_cards = """
  name,cost,keywords
  Plain,1R,
  Free,1R,Cycling 0
  Cheap,1R,Cycling 1
  Dear,1R,Cycling 2
  """

test "p states a price, which is saved, and puts any amount above none" {
  var driver = Driver.new(cycling_cards, "")
  screen = driver.press("p\r")
  expect screen[0] == "Unbeaten 1 Outclassed 3 Twins 0 Near misses 0 All 4"
  expect driver.rivals()
    == ["Plain ▲Dear", "Free ▼Cheap", "Cheap ▲Free ▼Dear", "Dear ▲Cheap ▼Plain"]
  expect saved() == "{header}keyword,Cycling,price\n"

  var restarted = Driver.new(cycling_cards, saved())
  expect restarted.press("") == screen and restarted.rivals() == driver.rivals()

  // Once it's bad, a missing amount is 0 again.
  expect restarted.press("sb\r")[0] == "Unbeaten 2 Outclassed 2 Twins 2 Near misses 0 All 4"
  expect restarted.rivals()[..2] == ["Plain =Free ▼Cheap", "Free =Plain ▼Cheap"]
}

test "a keyword with no amount is in the range of amounts only where it counts as 1" {
  var driver = Driver.new("name,keywords\nDraft,Cycling\nDear,Cycling 2\nDearer,Cycling 3", "")
  expect driver.press("p")[2] == "Cycling keyword price 3 cards, 2 to 3"
  expect driver.press("g")[2] == "Cycling keyword good 3 cards, 1 to 3"
}

test "the screen says what a price is, and which key states it" {
  screen = screen_after("s")
  expect screen.has("As a price, less is better, but lacking it is worse than any amount, even 0.")
  expect screen.last() == "g good b bad d different i ignored p price enter done ? help q quit"
}

test "a column of yes and no lists its cells, and is ranked by whichever stance is pressed" {
  stance = each(Stance.all)
  var driver = Driver.new(ticked_birds, "")
  expect driver.press(stance.name[..1])[2] == "flying column {stance} 3 cards, TRUE, Yes, false"
  expect driver.rivals() == Driver.stating(ticked_birds, "column,flying,{stance}").rivals()
}

const drawers = "name,cost,draw\nSage,1R,1\nNil,1R,0\nBare,1R,\nSeer,2R,2"

test "z counts a column's blanks as 0, except as a price, and z again takes that back" {
  var driver = Driver.new(drawers, "")
  (screen_at_first, rivals_at_first) = (driver.press("g"), driver.rivals())
  expect driver.unbeaten() == ["Sage", "Bare", "Seer"]

  expect driver.press("z")[3] == "blanks count as 0"
  expect driver.rivals() == [
    "Sage ▼Nil ▼Bare ▽Seer",
    "Nil ▲Sage =Bare ▽Seer",
    "Bare ▲Sage =Nil ▽Seer",
    "Seer △Sage △Nil △Bare",
  ]
  expect saved() == "{header}column,draw,good\ncolumn,draw,blank,0\n"
  expect Driver.new(drawers, saved()).rivals() == driver.rivals()

  expect shows(driver.press("p"), "blanks count as 0, but not as a")
  expect driver.rivals() == ["Sage ▲Nil ▼Bare ▼Seer", "Nil ▼Sage", "Bare ▲Sage", "Seer ▲Sage"]

  expect driver.press("gz") == screen_at_first and driver.rivals() == rivals_at_first
  expect saved() == "{header}column,draw,good\n"
}

test "z that can't be saved has no effect" {
  var driver = Driver.new(drawers, "{header}column,draw,good")
  save_by_hand("my notes")
  screen = driver.press("sz")
  expect shows(screen, "Can't save that") and not shows(screen, "blanks count as 0")
  expect driver.unbeaten() == ["Sage", "Bare", "Seer"] and saved() == "my notes"
}

test "z states nothing of a keyword, or of a column of yes and no" {
  var driver = Driver.new(each(cycling_cards, ticked_birds), "")
  expect shows(driver.press("z"), "has no blanks to count as 0") and Fs.files.is_empty()
}

test "blanks as 0 do nothing to a column that's now of yes and no, and can be taken back" {
  stance = "{header}column,flying,good\n"
  save_by_hand("{stance}column,flying,blank,0")
  var driver = Driver.new(ticked_birds, saved())
  expect driver.rivals() == Driver.new(ticked_birds, stance).rivals()
  expect driver.press("s").join(" ").contains("blanks count as 0 (doesn't fit the cards)")
  expect not shows(driver.press("z"), "blanks count as 0") and saved() == stance
}

test "a column that's good, bad or a price says how many of its words have no order" {
  (key, is_said) = each(("g", true), ("b", true), ("p", true), ("d", false), ("i", false))
  cards = "name,speed\nA,slow\nB,Fast\nC,FAST\nD,ritual\nE,\nF,2"
  var driver = Driver.new(cards, "")
  expect driver.press(key).has("3 words have no order") == is_said

  driver = Driver.new(cards, "{header}column,speed,order,slow,fast,instant")
  screen = driver.press(key)
  expect screen[3] == "order: slow < fast < instant"
    and screen.has("1 word has no order") == is_said

  driver = Driver.new(cards, "{header}column,speed,order,slow,fast,ritual")
  expect not shows(driver.press(key), "no order")
}

test "the screen mentions o, z, n and u, on one line" {
  expect screen_after("s")
    .has("o orders words, z counts blanks as 0, n sets what a keyword includes, u undoes.")
}

test "Armor X is a keyword of its own, which isn't stated with Armor" {
  var driver = Driver.stating(
    "name,cost,keywords\nOdd,1R,Armor X\nTank,1R,Armor 2\nPlain,1R,",
    "keyword,Armor,good",
  )
  expect driver.rivals() == ["Odd", "Tank ▼Plain", "Plain ▲Tank"]
  expect driver.press("s")[2..4]
    == ["Armor X keyword not stated 1 card", "Armor keyword good 1 card, 2 to 2"]
}
