import io
import system { FakeDisk }
import /src/driver { Driver, down, escape, header, right, save_by_hand, saved, shows, up }

with Fs, Disk = FakeDisk.new()

fn selected(driver: Driver) -> Text? {
  driver.app.ranking.deck.qualities[try driver.app.quality_row].name
}

const fighters = "name,cost,attack,health\nOgre,1R,3,2\nImp,1R,1,2"
const both_good = "{header}column,attack,good\ncolumn,health,good\n"

test "u puts a stance back, saves that, and names and selects the quality" {
  var driver = Driver.on_files(fighters, both_good)
  _ = driver.press("sb")
  expect driver.rivals() == ["Ogre ▲Imp", "Imp ▼Ogre"] and selected(driver) == "health"

  expect driver.press("u").last() == "Undid the change to the stance of attack."
  expect driver.rivals() == ["Ogre ▼Imp", "Imp ▲Ogre"] and selected(driver) == "attack"
  expect shows(driver.press(""), "attack column good") and saved() == both_good

  var restarted = Driver.new(fighters, saved())
  screen = restarted.press("su")
  expect shows(screen, "attack column good") and screen.last() == "Nothing to undo."
}

const birds = "name,cost,keywords\nHawk,1R,Flying\nHen,1R,"

test "each u goes one statement further back, as far as not stated" {
  var driver = Driver.new(birds, "")
  _ = driver.press("gbb")
  expect driver.rivals() == ["Hawk ▲Hen", "Hen ▼Hawk"]
  _ = driver.press("u")
  expect driver.rivals() == ["Hawk ▼Hen", "Hen ▲Hawk"]
  expect driver.press("u\r")[0].ends_with("1 not stated")
  expect driver.unbeaten() == ["Hawk", "Hen"] and saved() == header
  expect driver.press("su").last() == "Nothing to undo."
}

const speeds = "name,cost,speed\nCrawl,1R,slow\nBlink,1R,instant"
const ordered = "{header}column,speed,good\ncolumn,speed,order,slow,fast,instant\n"

test "u brings a whole order back, and doesn't count one that was abandoned" {
  var driver = Driver.on_files(speeds, ordered)
  _ = driver.press("sox")
  expect driver.unbeaten() == ["Crawl", "Blink"]
  expect driver.press("o {escape}u").last() == "Undid the change to the order of speed."
  expect saved() == ordered and driver.rivals() == ["Crawl ▲Blink", "Blink ▼Crawl"]
}

test "u puts an order's words back in their places, and doesn't count saving it unchanged" {
  var driver = Driver.on_files(speeds, ordered)
  expect driver.press("so{right}\ro\r").has("order: fast < slow < instant")
  expect driver.press("u").has("order: slow < fast < instant") and saved() == ordered
  expect driver.press("u").last() == "Nothing to undo."
}

const berserkers = "name,cost,keywords\nWild,1R,Berserk\nPlain,1R,"
const tempers = "{header}keyword,Berserk,good\nkeyword,Reckless,bad\n"
const berserk_is_reckless = "{tempers}keyword,Berserk,includes,keyword,Reckless\n"

test "u brings back an inclusion, and the keyword that only it listed" {
  var driver = Driver.on_files(berserkers, berserk_is_reckless)
  expect not shows(driver.press("sn \r"), "Reckless")
  expect driver.rivals() == ["Wild ▼Plain", "Plain ▲Wild"]

  screen = driver.press("u")
  expect shows(screen, "Reckless keyword bad") and selected(driver) == "Berserk"
  expect screen.last() == "Undid the change to the inclusions of Berserk."
  expect driver.unbeaten() == ["Wild", "Plain"] and saved() == berserk_is_reckless
}

test "u goes back past a reload, and keeps the cards that it brought" {
  (cards, good) = ("name,cost,draw\nSage,1R,1\nBare,1R,", "{header}column,draw,good\n")
  var driver = Driver.on_files(cards, good)
  _ = driver.press("sz\r")
  io.save("cards.csv", "{cards}\nNil,1R,0")
  _ = driver.press("r")
  expect driver.rivals() == ["Sage ▼Bare ▼Nil", "Bare ▲Sage =Nil", "Nil ▲Sage =Bare"]

  expect driver.press("su").last() == "Undid the change to the blanks of draw."
  expect driver.rivals() == ["Sage ▼Nil", "Bare", "Nil ▲Sage"] and saved() == good
}

test "an undo that can't be saved says why, changes nothing, and can be tried again" {
  var driver = Driver.on_files(fighters, both_good)
  _ = driver.press("sb")
  file = saved()
  Fs.free_bytes = 0
  screen = driver.press("u")
  expect shows(screen, "Can't undo the change to the stance of attack: qualities.csv: ")
  expect driver.unbeaten() == ["Imp"] and selected(driver) == "health" and saved() == file

  Fs.free_bytes = 1_000_000
  expect shows(driver.press("u"), "attack column good") and saved() == both_good
}

test "a statement that was refused isn't counted" {
  var driver = Driver.on_files(berserkers, berserk_is_reckless)
  expect shows(driver.press("sbz"), "has no blanks")
  expect shows(driver.press("n "), "this makes a circle")
  Fs.free_bytes = 0
  expect shows(driver.press("\rg"), "Can't save that")
  Fs.free_bytes = 1_000_000
  expect shows(driver.press("u"), "Berserk keyword good") and saved() == berserk_is_reckless
  expect driver.press("u").last() == "Nothing to undo."
}

test "a statement is undone though its quality is no longer listed" {
  var driver = Driver.on_files(fighters, both_good)
  _ = driver.press("sb")
  io.save("cards.csv", each("name\nOgre", "name,size,health\nOgre,1,2"))
  _ = driver.press("r")
  row = driver.app.quality_row
  expect driver.press("u").last() == "Undid the change to the stance of attack."
  expect saved() == both_good and driver.app.quality_row == row
}

test "u does nothing on the other screens, or in a dialog" {
  var driver = Driver.on_files(berserkers, berserk_is_reckless)
  (screen, file) = (driver.press("sb{each("\r", "\r\r", "n", "?")}"), saved())
  expect driver.press("u") == screen and saved() == file
}

test "an undo keeps the rows that were saved elsewhere since, which wait for a reload" {
  var driver = Driver.on_files(fighters, both_good)
  _ = driver.press("sb")
  others = "column,health,bad\ncolumn,draw,blank,0\n"
  save_by_hand("{header}column,attack,bad\n{others}")
  expect shows(driver.press("u"), "health column good")
  expect saved() == "{header}column,attack,good\n{others}"
}

test "an undo gives the file back a stance that the window hadn't loaded" {
  var driver = Driver.on_files(birds, header)
  by_hand = "{header}keyword,Flying,bad\n"
  save_by_hand(by_hand)
  (keys, stance) = each(("gu", "not stated"), ("gru", "bad"))
  expect shows(driver.press(keys), "Flying keyword {stance}") and saved() == by_hand
}

test "a statement that changed only the file is counted" {
  var driver = Driver.on_files(fighters, both_good)
  by_hand = both_good.replace("attack,good", "attack,bad")
  save_by_hand(by_hand)
  expect shows(driver.press("sgu"), "attack column good") and saved() == by_hand
}

test "a statement that the file already had is undone only in the window" {
  var driver = Driver.on_files(birds, header)
  by_hand = "{header}keyword,Flying,good\n"
  save_by_hand(by_hand)
  screen = driver.press("gu")
  expect shows(screen, "Flying keyword not stated") and saved() == by_hand
  expect screen.join(" ").ends_with("of Flying, but the file already had it, and keeps it.")
}

test "an undo with nothing to put back in the file has to read it, and doesn't rewrite it" {
  var driver = Driver.on_files(birds, header)
  by_hand = "{header}Keyword,FLYING,good,,"
  save_by_hand(by_hand)
  _ = driver.press("g")
  save_by_hand("my notes")
  expect shows(driver.press("u"), "Can't undo")
  save_by_hand(by_hand)
  expect shows(driver.press("u"), "Flying keyword not stated") and saved() == by_hand
}

test "x on an order that the window hadn't loaded leaves it in place, with nothing to undo" {
  var driver = Driver.on_files(speeds, ordered)
  by_hand = ordered.replace("slow,", "slow,brisk,")
  save_by_hand(by_hand)
  (keys, order) = each(("soxu", "slow < fast"), ("soxru", "slow < brisk < fast"))
  screen = driver.press(keys)
  expect screen.has("order: {order} < instant") and saved() == by_hand
  expect screen.last() == "Nothing to undo."
}

test "an undo isn't merged with an order that was added to elsewhere since" {
  var driver = Driver.on_files(speeds, ordered)
  _ = driver.press("so{right}\r")
  by_hand = saved().replace("instant", "instant,warp")
  save_by_hand(by_hand)
  expect shows(driver.press(each("u", "ru")), "changed elsewhere") and saved() == by_hand
}

test "an undo that would make a circle, in the file or the window, is refused until it wouldn't" {
  var driver = Driver.on_files(berserkers, berserk_is_reckless)
  _ = driver.press("sn \r")
  save_by_hand("{tempers}keyword,Reckless,includes,keyword,Berserk\n")
  if each(false, true) {
    _ = driver.press("r")
    if each(false, true) { save_by_hand(tempers) }
  }

  (file, rivals) = (saved(), driver.rivals())
  expect driver.press("u")
    .join(" ")
    .contains("this makes a circle: Berserk includes Reckless, which includes Berserk")
  expect saved() == file and driver.rivals() == rivals

  save_by_hand(tempers)
  expect shows(driver.press("ru"), "Reckless keyword bad") and saved() == berserk_is_reckless
}

const attack_skipped = "attack was changed elsewhere, so u skipped the change to its stance."

test "u skips a stance that another window has changed, and the next u goes further back" {
  var driver = Driver.on_files(fighters, header), second = Driver.new(fighters, header)
  _ = driver.press("{down}g{up}b")
  (key, stance) = each(("p", "price"), ("i", "ignored"))
  _ = second.press(key)
  (reload, shown) = each(("", "bad"), ("r", stance))
  (before, file) = (driver.press(reload), saved())

  screen = driver.press("u")
  expect screen.last() == attack_skipped and screen[..23] == before[..23] and saved() == file

  undone = driver.press("u")
  expect shows(undone, "health column not stated") and shows(undone, "attack column {shown}")
  expect saved() == "{header}column,attack,{stance}\n"
  expect driver.press("u").last() == "Nothing to undo."
  expect shows(driver.press("r"), "attack column {stance}")
}

test "u doesn't bring an order back over one that was written by hand since" {
  var driver = Driver.on_files(speeds, ordered)
  _ = driver.press("sox")
  by_hand = "{saved()}column,speed,order,instant,fast,slow\n"
  save_by_hand(by_hand)
  expect shows(driver.press(each("u", "ru")), "speed was changed elsewhere") and saved() == by_hand
  expect driver.press("u").last() == "Nothing to undo."
}

test "u skips a z or an inclusion that was put back elsewhere" {
  (cards, file, keys) =
    each((fighters, both_good, "sz"), (berserkers, berserk_is_reckless, "sn \r"))
  var driver = Driver.on_files(cards, file)
  _ = driver.press(keys)
  stated = driver.app.statements
  save_by_hand(file)
  expect shows(driver.press("u"), "changed elsewhere")
  expect saved() == file and driver.app.statements == stated
}

test "a statement that the file already had is skipped too, once the file has lost it" {
  var driver = Driver.on_files(fighters, header)
  save_by_hand(both_good)
  _ = driver.press(each("g", "gr"))
  io.remove("qualities.csv")
  screen = driver.press("u")
  expect screen.last() == attack_skipped and shows(screen, "attack column good")
  expect Fs.files.get("qualities.csv") is none
}

test "an inclusion that's back in the file is skipped, though the window would see a circle" {
  var driver = Driver.on_files(berserkers, berserk_is_reckless)
  _ = driver.press("sn \r")
  save_by_hand("{tempers}keyword,Reckless,includes,keyword,Berserk\n")
  _ = driver.press("r")
  save_by_hand(berserk_is_reckless)
  expect shows(driver.press("u"), "Berserk was changed elsewhere")
  expect driver.press("u").last() == "Nothing to undo." and saved() == berserk_is_reckless
}

test "an inclusion that was skipped stays in the window, and counts toward a circle there" {
  var driver = Driver.on_files("{berserkers}Reckless", berserk_is_reckless)

  // In the second case, taking the inclusion back changes only the window.
  at_first = each(berserk_is_reckless, tempers)
  save_by_hand(at_first)
  _ = driver.press("sn \r{down}n \r")
  save_by_hand(tempers)
  expect shows(driver.press("u"), "Reckless was changed elsewhere")
  expect shows(driver.press("u"), "this makes a circle") and saved() == tempers
  expect shows(driver.press("ru"), "Undid the change") and saved() == at_first
}

test "after a skip, an earlier statement of that stance gives the file and the window their own" {
  var driver = Driver.on_files(fighters, both_good)
  by_hand = both_good.replace("attack,good", "attack,price")
  save_by_hand(by_hand)
  _ = driver.press("sg{up}b")
  save_by_hand(both_good)
  expect driver.press("u").last() == attack_skipped
  expect shows(driver.press("u"), "attack column good") and saved() == by_hand
}

test "a reload of a deleted file drops its statements, and u doesn't bring them back" {
  var driver = Driver.on_files(fighters, both_good)
  io.remove("qualities.csv")
  screen = driver.press("r")
  expect screen.last() == "Reloaded 2 cards." and screen[0].ends_with("2 not stated")
  expect driver.unbeaten() == ["Ogre", "Imp"]

  _ = driver.press("sb")
  expect saved() == "{header}column,attack,bad\n"
  _ = driver.press("u")
  expect saved() == header
}

test "undoing an order and a z leaves the window a stance that was skipped" {
  var driver = Driver.on_files(
    "name,cost,draw,speed\nSage,1R,1,fast\nBare,1R,,slow",
    "{header}column,draw,good\ncolumn,speed,good\n",
  )
  expect driver.press("sz{down}o{down} {down} \rb").has("order: slow < fast")
  save_by_hand(saved().replace("speed,bad", "speed,ignored"))
  for message in [
    "speed was changed elsewhere, so u skipped the change to its stance.",
    "Undid the change to the order of speed.",
    "Undid the change to the blanks of draw.",
    "Nothing to undo.",
  ] {
    expect driver.press("u").last() == message
  }

  expect saved() == "{header}column,draw,good\ncolumn,speed,ignored\n"
  expect shows(driver.press(""), "speed column bad")
  expect shows(driver.press("r"), "speed column ignored")
}

test "an undo that makes a circle in the window says so, even if the file can't be read" {
  var driver = Driver.on_files(berserkers, berserk_is_reckless)
  _ = driver.press("sn \r")
  save_by_hand("{tempers}keyword,Reckless,includes,keyword,Berserk\n")
  _ = driver.press("r")
  save_by_hand("my notes")
  expect shows(driver.press("u"), "this makes a circle") and saved() == "my notes"
}
