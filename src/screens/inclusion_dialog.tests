import io
import system { FakeDisk }
import /src/driver { Driver, down, escape, header, right, save_by_hand, saved, shows }

with Fs, Disk = FakeDisk.new()

const strikers = """
  name,cost,keywords
  Ace,1R,Triple strike
  Duelist,1R,Double strike
  Squire,1R,First strike
  Fencer,1R,Double strike;First strike
  """

const stances =
  "{header}keyword,Triple strike,good\nkeyword,Double strike,good\nkeyword,First strike,good\n"

const triple_has_double = "keyword,Triple strike,includes,keyword,Double strike\n"
const double_has_first = "keyword,Double strike,includes,keyword,First strike\n"

test "n states what a keyword includes, which carries over, and a circle is refused" {
  var driver = Driver.on_files(strikers, stances)
  expect driver.unbeaten() == ["Ace", "Fencer"]

  screen = driver.press("sn ")
  expect screen.has("[x] Double strike") and screen.has("[ ] First strike")
  expect driver.press("\r{down}n{down} \r").has("includes First strike")
  rivals = driver.rivals()
  expect rivals == [
    "Ace ▼Duelist ▼Fencer",
    "Duelist ▲Ace =Fencer ▼Squire",
    "Squire ▲Duelist ▲Fencer",
    "Fencer ▲Ace =Duelist ▼Squire",
  ]
  file = saved()
  expect file == "{stances}{triple_has_double}{double_has_first}"
  expect Driver.new(strikers, file).rivals() == rivals

  expect driver.press("{down}n ")
    .join(" ")
    .contains(
      "Can't save that: this makes a circle: First strike includes Triple strike, which includes"
        + " Double strike, which includes First strike"
    )
  expect saved() == file and driver.rivals() == rivals

  comparison = driver.press("{escape}{escape}{right}\r{down}{down}").join(" ")
  expect comparison.contains("Duelist outclasses Squire.")
  expect comparison.contains("First yes, from yes strike Double strike")
}

test "a keyword stays among the qualities while it's included, though no card has it written" {
  cards = "name,cost,keywords\nWild,1R,Berserk\nFool,1R,Reckless\nPlain,1R,"
  var driver = Driver.on_files(cards, "{header}keyword,Berserk,good\nkeyword,Reckless,bad")
  _ = driver.press("sn \r")
  expect driver.rivals() == ["Wild ▼Fool", "Fool ▲Wild ▲Plain", "Plain ▼Fool"]

  io.save("cards.csv", cards.replace("Fool,1R,Reckless\n", ""))
  expect shows(driver.press("r"), "Reckless keyword bad") and driver.unbeaten() == ["Wild", "Plain"]

  expect not shows(driver.press("n "), "Reckless keyword")
  expect driver.rivals() == ["Wild ▼Plain", "Plain ▲Wild"] and not saved().contains("includes")

  // It's still in the menu, to be chosen again.
  expect shows(driver.press(" \r"), "Reckless keyword bad")
}

test "a circle that would form only with what another window has saved is refused" {
  var one = Driver.on_files(strikers, stances), other = Driver.new(strikers, stances)
  rivals = other.rivals()
  _ = one.press("s{down}n{down} ")
  expect other.press("s{down}{down}n{down} ")
    .join(" ")
    .contains("circle: First strike includes Double strike, which includes First strike")
  expect other.rivals() == rivals and saved() == "{stances}{double_has_first}"

  save_by_hand(saved().replace("\n", each("\n", ",,\n")))
  expect shows(other.press("\rr"), "Reloaded") and other.rivals() == one.rivals()

  save_by_hand(
    saved()
      .replace("\nkeyword,Triple", "\ncolumn,speed,order,slow,{each("Slow", "2")}\nkeyword,Triple")
  )
  expect shows(other.press("r"), "Can't reload: qualities.csv, line 2:")
}

test "a circle with what the window shows is refused, even if the file no longer has that" {
  var driver = Driver.on_files(strikers, "{stances}{double_has_first}")
  save_by_hand(stances)
  expect shows(driver.press("s{down}{down}n{down} "), "this makes a circle") and saved() == stances
}

test "taking one inclusion back keeps the others, and those that were saved meanwhile" {
  var driver = Driver.on_files(strikers, "{stances}{triple_has_double}")
  by_hand = "keyword,Triple strike,includes,keyword,Haste\n{double_has_first}"
  save_by_hand("{stances}{triple_has_double.upper_ascii()}{by_hand}")
  _ = driver.press("sn ")
  expect saved() == "{stances}{by_hand}"
}

test "an inclusion that can't be saved has no effect" {
  var driver = Driver.on_files(strikers, stances)
  save_by_hand("my notes")
  screen = driver.press("sn ")
  expect shows(screen, "Can't save that") and screen.has("[ ] Double strike")
  expect driver.unbeaten() == ["Ace", "Fencer"] and saved() == "my notes"
}

const mixed = "name,attack,flying,keywords\nHawk,1,yes,Hover"

test "only keywords and columns of yes and no are offered, on either side" {
  var driver = Driver.on_files(mixed, header)
  expect shows(driver.press("n"), "Only a keyword, or a column of yes and no, can include another.")
  expect driver.press("{down}n").filter(line => line.starts_with("[")) == ["[ ] Hover"]
  expect driver.press("\r{down}n ").filter(line => line.starts_with("[")) == ["[x] flying (column)"]
  expect saved() == "{header}keyword,Hover,includes,column,flying\n"

  driver = Driver.new("name,keywords\nHawk,Hover", "")
  expect shows(driver.press("n"), "There's no other keyword")
}

test "an inclusion that doesn't fit can be taken back" {
  (row, keys) = each(
    ("column,attack,includes,keyword,Hover", "n "),
    ("keyword,Hover,includes,column,gone", "{down}{down}n{down} "),
  )
  var driver = Driver.on_files(mixed, "{header}{row}")
  _ = driver.press(keys)
  expect saved() == header
}

test "the selected quality stays selected when an inclusion moves its row" {
  // C comes after B among the qualities, until A includes it too.
  rows = "keyword,Z,includes,keyword,B\nkeyword,Z,includes,keyword,C"
  var driver = Driver.on_files("name,keywords\nOgre,A;Z", "{header}{rows}")
  _ = driver.press("{down.repeat(3)}")
  driver.app.state(
    :inclusion(
      Inclusion {
        whole: Quality { source: :keyword, name: "A" },
        part: Quality { source: :keyword, name: "C" },
      },
      true,
    ),
    effect: :already_there,
  )
  _ = driver.press("g")
  expect saved().contains("keyword,C,good")
}
