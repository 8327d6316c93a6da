import io
import system { FakeDisk }
import ./driver { Driver, down, header, right, saved, shows }

with Fs, Disk = FakeDisk.new()

test "an included keyword counts as written by itself, unless the card gives it an amount" {
  var driver = Driver.new(
    "name,keywords\nKnight,Plated\nGuard,Armor 1\nTank,Plated;Armor 2\nRusty,Plated;Armor 0\nPlain,",
    "{header}keyword,Plated,ignored\nkeyword,Armor,good\nkeyword,Plated,includes,keyword,Armor",
  )
  expect driver.rivals() == [
    "Knight ▲Tank =Guard ▼Rusty ▼Plain",
    "Guard ▲Tank =Knight ▼Rusty ▼Plain",
    "Tank ▼Knight ▼Guard",
    "Rusty ▲Knight ▲Guard =Plain",
    "Plain ▲Knight ▲Guard =Rusty",
  ]

  // The list has the keywords as they're written.
  expect driver.press(right)[3] == "Knight ▲1 =1 ▼2 Plated"
  expect shows(driver.press("\r"), "Armor - 1, from + 2")
}

test "a keyword includes others in any amount" {
  driver = Driver.new(
    "name,keywords\nWall,Armor {each("0", "-1", "3")}\nRock,Heavy",
    "{header}keyword,Armor,ignored\nkeyword,Armor,includes,keyword,Heavy",
  )
  expect driver.rivals() == ["Wall =Rock", "Rock =Wall"]
}

const birds = "name,cost,flying,reach\nHawk,1R,TRUE,FALSE\nSpider,1R,FALSE,TRUE\nHen,1R,,"
const flying_includes_reach = "column,flying,includes,column,reach\n"

test "a column includes another while both are of yes and no, and the row is kept when they aren't" {
  var driver =
    Driver.on_files(birds, "{header}column,flying,good\ncolumn,reach,good\n{flying_includes_reach}")
  rivals = driver.rivals()
  expect rivals == ["Hawk ▼Spider", "Spider ▲Hawk ▼Hen", "Hen ▲Spider"]
  expect driver.press("\r").join(" ").contains("reach FALSE, but TRUE yes, from flying")

  io.save("cards.csv", birds.replace("Hen,1R,,", each("Hen,1R,maybe,", "Hen,1R,,maybe")))
  expect driver.press("lr")[0].starts_with("Unbeaten 3 Outclassed 0")
  expect driver.press("s{down}g")
    .join(" ")
    .contains("includes reach (column) (doesn't fit the cards)")
  expect saved().ends_with(flying_includes_reach)

  io.save("cards.csv", birds)
  _ = driver.press("r")
  expect driver.rivals() == rivals
}

fn quality_names(cards: Str, rows: Str) -> List<Text> {
  Driver.stating(cards, rows).app.ranking.deck.qualities.map(quality => quality.name)
}

test "a keyword that's written nowhere is a quality while some card has it by inclusion" {
  rows = """
    keyword,C,includes,keyword,D
    column,b,includes,keyword,C
    keyword,A,includes,column,b
    """
  expect quality_names("name,b,keywords\nOgre,no,A", rows) == ["b", "A", "C", "D"]
  expect quality_names("name,b,keywords\nOgre,no,", rows) == ["b"]

  // Nothing passes through a column that's gone, or isn't of yes and no.
  expect quality_names("name,keywords\nOgre,A", rows) == ["A"]
  expect quality_names("name,b,keywords\nOgre,1,A", rows) == ["b", "A"]
}

test "a name that no card could have as a keyword doesn't become one" {
  rows = "keyword,A,includes,keyword,{each("Armor 2", "B;C", "\"B, C\"")}"
  expect quality_names("name,keywords\nOgre,A", rows) == ["A"]
}

test "the screen of qualities says what each includes, and how many cards have one that way" {
  var driver =
    Driver.new("name,keywords\nWild,Berserk", "{header}keyword,berserk,includes,keyword,Reckless")
  expect driver.press("")[2..6] == [
    "Berserk keyword not stated 1 card",
    "includes Reckless",
    "Reckless keyword not stated 0 cards",
    "included on 1 card",
  ]
}

const cyclers = """
  name,cost,keywords
  Land,1R,Landcycling 5
  Swift,1R,Landcycling 3
  Dear,1R,Cycling 2
  Plain,1R,
  """

const cycling_prices = """
  source,quality,stance
  keyword,Cycling,price
  keyword,Landcycling,price
  keyword,Landcycling,includes,keyword,Cycling
  """

test "an included price is different from an amount, and better than lacking it" {
  expect Driver.new(cyclers, cycling_prices).rivals()
    == ["Land ▲Swift ▼Plain", "Swift ▼Land", "Dear ▼Plain", "Plain ▲Land ▲Dear"]
}

test "an included price is compared with no number, and says where it comes from" {
  var driver = Driver.new(cyclers, cycling_prices)
  screen = driver.press("{right}\r{down}")
  expect screen.join("/").contains("Cycling + no amount, - none/from/Landcycling")
}
