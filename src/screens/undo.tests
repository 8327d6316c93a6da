import io
import system { FakeDisk }
import /src/driver { Driver, down, escape, right, shows }

with Fs, Disk = FakeDisk.new()

const header = "source,quality,stance\n"

fn saved() -> Text { io.read_text("qualities.csv") }

fn selected(driver: Driver) -> Text? {
  driver.app.ranking.deck.qualities[try driver.app.quality_row].name
}

const fighters = "name,cost,attack,health\nOgre,1R,3,2\nImp,1R,1,2"
const both_good = "{header}column,attack,good\ncolumn,health,good\n"

test "u puts a stance back, saves that, and names and selects the quality" {
  var driver = Driver.on_files(fighters, both_good)
  _ = driver.press("sb")
  expect driver.rivals() == ["Ogre ▲Imp", "Imp ▼Ogre"] and selected(driver) == "health"

  expect driver.press("u").last() == "Undid the change to the stance of attack."
  expect driver.rivals() == ["Ogre ▼Imp", "Imp ▲Ogre"] and selected(driver) == "attack"
  expect shows(driver.press(""), "attack column good") and saved() == both_good

  var restarted = Driver.new(fighters, saved())
  screen = restarted.press("su")
  expect shows(screen, "attack column good") and screen.last() == "Nothing to undo."
}

const birds = "name,cost,keywords\nHawk,1R,Flying\nHen,1R,"

test "each u goes one statement further back, as far as not stated" {
  var driver = Driver.new(birds, "")
  _ = driver.press("gbb")
  expect driver.rivals() == ["Hawk ▲Hen", "Hen ▼Hawk"]
  _ = driver.press("u")
  expect driver.rivals() == ["Hawk ▼Hen", "Hen ▲Hawk"]
  expect driver.press("u\r")[0].ends_with("1 not stated")
  expect driver.unbeaten() == ["Hawk", "Hen"] and saved() == header
  expect driver.press("su").last() == "Nothing to undo."
}

const speeds = "name,cost,speed\nCrawl,1R,slow\nBlink,1R,instant"
const ordered = "{header}column,speed,good\ncolumn,speed,order,slow,fast,instant\n"

test "u brings a whole order back, and doesn't count one that was abandoned" {
  var driver = Driver.on_files(speeds, ordered)
  _ = driver.press("sox")
  expect driver.unbeaten() == ["Crawl", "Blink"]
  expect driver.press("o {escape}u").last() == "Undid the change to the order of speed."
  expect saved() == ordered and driver.rivals() == ["Crawl ▲Blink", "Blink ▼Crawl"]
}

test "u puts an order's words back in their places, and doesn't count saving it unchanged" {
  var driver = Driver.on_files(speeds, ordered)
  expect driver.press("so{right}\ro\r").has("order: fast < slow < instant")
  expect driver.press("u").has("order: slow < fast < instant") and saved() == ordered
  expect driver.press("u").last() == "Nothing to undo."
}

const berserkers = "name,cost,keywords\nWild,1R,Berserk\nPlain,1R,"
const tempers = "{header}keyword,Berserk,good\nkeyword,Reckless,bad\n"
const berserk_is_reckless = "{tempers}keyword,Berserk,includes,keyword,Reckless\n"

test "u brings back an inclusion, and the keyword that only it listed" {
  var driver = Driver.on_files(berserkers, berserk_is_reckless)
  expect not shows(driver.press("sn \r"), "Reckless")
  expect driver.rivals() == ["Wild ▼Plain", "Plain ▲Wild"]

  screen = driver.press("u")
  expect shows(screen, "Reckless keyword bad") and selected(driver) == "Berserk"
  expect screen.last() == "Undid the change to the inclusions of Berserk."
  expect driver.unbeaten() == ["Wild", "Plain"] and saved() == berserk_is_reckless
}

test "u goes back past a reload, and keeps the cards that it brought" {
  (cards, good) = ("name,cost,draw\nSage,1R,1\nBare,1R,", "{header}column,draw,good\n")
  var driver = Driver.on_files(cards, good)
  _ = driver.press("sz\r")
  io.save("cards.csv", "{cards}\nNil,1R,0")
  _ = driver.press("r")
  expect driver.rivals() == ["Sage ▼Bare ▼Nil", "Bare ▲Sage =Nil", "Nil ▲Sage =Bare"]

  expect driver.press("su").last() == "Undid the change to the blanks of draw."
  expect driver.rivals() == ["Sage ▼Nil", "Bare", "Nil ▲Sage"] and saved() == good
}

test "an undo that can't be saved says why, changes nothing, and can be tried again" {
  var driver = Driver.on_files(fighters, both_good)
  _ = driver.press("sb")
  file = saved()
  Fs.free_bytes = 0
  screen = driver.press("u")
  expect shows(screen, "Can't undo the change to the stance of attack: qualities.csv: ")
  expect driver.unbeaten() == ["Imp"] and selected(driver) == "health" and saved() == file

  Fs.free_bytes = 1_000_000
  expect shows(driver.press("u"), "attack column good") and saved() == both_good
}

test "a statement that was refused isn't counted" {
  var driver = Driver.on_files(berserkers, berserk_is_reckless)
  expect shows(driver.press("sbz"), "has no blanks")
  expect shows(driver.press("n "), "this makes a circle")
  Fs.free_bytes = 0
  expect shows(driver.press("\rg"), "Can't save that")
  Fs.free_bytes = 1_000_000
  expect shows(driver.press("u"), "Berserk keyword good") and saved() == berserk_is_reckless
  expect driver.press("u").last() == "Nothing to undo."
}

test "a statement is undone though its quality is no longer listed" {
  var driver = Driver.on_files(fighters, both_good)
  _ = driver.press("sb")
  io.save("cards.csv", each("name\nOgre", "name,size,health\nOgre,1,2"))
  _ = driver.press("r")
  row = driver.app.quality_row
  expect driver.press("u").last() == "Undid the change to the stance of attack."
  expect saved() == both_good and driver.app.quality_row == row
}

test "u does nothing on the other screens, or in a dialog" {
  var driver = Driver.on_files(berserkers, berserk_is_reckless)
  (screen, file) = (driver.press("sb{each("\r", "\r\r", "n", "?")}"), saved())
  expect driver.press("u") == screen and saved() == file
}
