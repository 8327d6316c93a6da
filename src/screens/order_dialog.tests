import io
import system { FakeDisk }
import /src/driver { Driver, down, escape, header, left, right, save_by_hand, saved, shows, up }

with Fs, Disk = FakeDisk.new()

const speeds =
  "name,cost,speed\nCrawl,1R,slow\nDash,1R,Fast\nBlink,1R,instant\nOdd,1R,ritual\nBare,1R,\n"

const good = "{header}column,speed,good\n"
const ordered = "{good}column,speed,order,slow,Fast,instant\n"

test "o puts words in order, which is saved, and kept when the stance changes" {
  var driver = Driver.on_files(speeds, good)
  expect driver.unbeaten().size == 5 and driver.press("s").has("4 words have no order")

  screen = driver.press("o {down} {down} \r")
  expect screen[3..5] == ["order: slow < Fast < instant", "1 word has no order"]
  expect driver.unbeaten() == ["Blink", "Odd", "Bare"]
  expect driver.rivals()[1] == "Dash ▲Blink ▼Crawl" and saved() == ordered

  var restarted = Driver.new(speeds, saved())
  expect restarted.press("s") == screen and restarted.rivals() == driver.rivals()

  _ = driver.press("b")
  expect driver.unbeaten() == ["Crawl", "Odd", "Bare"]
  _ = driver.press("p")
  expect driver.unbeaten() == ["Crawl", "Odd"] and driver.rivals()[4] == "Bare ▲Blink"
}

test "an order keeps a word that no card has, and makes no near miss" {
  var driver = Driver.on_files(speeds, ordered)
  without_dash = speeds.replace("Dash,1R,Fast\n", "")
  io.save("cards.csv", without_dash)
  _ = driver.press("r")
  expect driver.rivals()[0] == "Crawl ▲Blink"
  _ = driver.press("sg\r")
  expect saved() == ordered

  io.save("cards.csv", without_dash.replace("Blink,1R", "Blink,2R"))
  expect driver.press("r")[0] == "Unbeaten 4 Outclassed 0 Twins 0 Near misses 0 All 4"

  expect shows(driver.press("so"), "2. Fast (on no card)")
  _ = driver.press("{right}{right}\r")
  expect saved() == "{good}column,speed,order,Fast,instant,slow\n"
}

test "words can be moved, added and taken out, and the selection follows them" {
  (keys, order) = each(
    ("{right}", "Fast,slow,instant"),
    ("{left}{right.repeat(5)}", "Fast,instant,slow"),
    ("{down}{down}{left}{left}", "instant,slow,Fast"),
    ("{down} ", "slow,instant"),
    ("  ", "Fast,instant,slow"),
    ("{down.repeat(3)}{left}", "slow,Fast,instant"),
    ("{down.repeat(3)} {left}", "slow,Fast,ritual,instant"),
  )
  var driver = Driver.on_files(speeds, ordered)
  _ = driver.press("so{keys}\r")
  expect saved() == "{good}column,speed,order,{order}\n"
}

test "Esc abandons the arranging, and the screen's keys do nothing meanwhile" {
  var driver = Driver.on_files(speeds, ordered)
  (before, rivals) = (driver.press("s"), driver.rivals())
  expect driver.press("o{right} bzr{escape}") == before
  expect saved() == ordered and driver.rivals() == rivals
}

test "an order is taken back by x, or by taking out every word" {
  var driver = Driver.on_files(speeds, ordered)
  screen = driver.press("so{each("x", "{down}{down} {up} {up} \r")}")
  expect screen[3] == "4 words have no order" and saved() == good and driver.unbeaten().size == 5
}

test "an order that can't be saved has no effect, and can be saved again" {
  var driver = Driver.on_files(speeds, good)
  save_by_hand("my notes")
  expect shows(driver.press("so {down} {down} \r"), "Can't save that: qualities.csv, line 1")
  expect driver.unbeaten().size == 5 and saved() == "my notes"

  save_by_hand(good)
  _ = driver.press("\r")
  expect driver.unbeaten().size == 3 and saved() == ordered
}

const stale = "Not saved: the order of speed was changed elsewhere. Press r to reload."
const two_speeds = "name,cost,speed\nCrawl,1R,slow\nDash,1R,fast\n"

test "Enter and x leave an order that another window has changed, until a reload" {
  cards = "{two_speeds}Blink,1R,instant"
  var driver = Driver.on_files(cards, "{good}column,speed,order,slow,fast\n")
  var second = Driver.new(cards, saved())
  _ = second.press("so{down}{down} \r")

  expect driver.press("so\r").last() == stale and driver.press("ox").last() == stale
  expect driver.press("u").last() == "Nothing to undo." and driver.unbeaten() == ["Dash", "Blink"]
  expect saved() == "{good}column,speed,order,slow,fast,instant\n"

  _ = driver.press("r")
  expect driver.rivals() == ["Crawl ▲Dash", "Dash ▲Blink ▼Crawl", "Blink ▼Dash"]
  _ = driver.press("ox")
  expect saved() == good
}

test "an order isn't merged with one of words that the window doesn't show" {
  var driver = Driver.on_files(two_speeds, good)
  var second = Driver.on_files("{two_speeds}Blink,1R,instant\nSnap,1R,interrupt", good)
  _ = second.press("so{down.repeat(2)} {down.repeat(3)} \r")

  expect driver.press("so {down} \r").last() == stale and driver.unbeaten() == ["Crawl", "Dash"]
  expect saved() == "{good}column,speed,order,instant,interrupt\n"
  _ = driver.press("r")
  expect driver.rivals() == ["Crawl", "Dash", "Blink ▲Snap", "Snap ▼Blink"]
}

test "an order that has gained words, been rearranged or gone meanwhile is left as it is" {
  var driver = Driver.on_files(speeds, ordered)
  by_hand = each(
    ordered.replace("slow,", "still,slow,brisk,"),
    ordered.replace("Fast,instant", "instant,Fast"),
    good,
  )
  save_by_hand(by_hand)
  screen = driver.press("so{each("{down}{right}\r", "x")}")
  expect screen.last() == stale and screen.has("order: slow < Fast < instant")
  expect saved() == by_hand
}

test "an order that's only written in another case hasn't been changed" {
  var driver = Driver.on_files(speeds, ordered)
  save_by_hand(ordered.replace("slow", "SLOW"))
  _ = driver.press("so{right}\r")
  expect saved() == "{good}column,speed,order,Fast,slow,instant\n"
}

test "arranging nothing leaves an order that another window has saved" {
  var driver = Driver.on_files(speeds, good)
  save_by_hand(ordered)
  screen = driver.press("so{each("x", "\r")}")
  expect screen.last() == stale and not shows(screen, "from least to most") and saved() == ordered
}

test "with no order anywhere, x does nothing, and Enter on no words only closes the dialog" {
  var driver = Driver.new(speeds, "")
  expect shows(driver.press("ox"), "from least to most")
  expect not shows(driver.press("\r"), "from least to most") and Fs.files.is_empty()
}

test "keywords, numbers and columns of yes and no have no words to order" {
  var driver =
    Driver.new("name,{each("keywords\nA,Haste", "attack\nA,1", "flying\nA,yes\nB,no")}", "")
  expect shows(driver.press("o"), "has no words to put in order.") and Fs.files.is_empty()
}

test "a file that can't be read is reported only once there's an order to save" {
  var driver = Driver.on_files(two_speeds, good)
  save_by_hand("my notes")
  (closed, opened) = (driver.press("s"), driver.press("o"))
  expect driver.press("x") == opened and driver.press("\r") == closed

  screen = driver.press("o \r")
  expect shows(screen, "Can't save that: qualities.csv, line 1")
  expect shows(screen, "from least to most") and saved() == "my notes"
}

test "an unchanged order leaves the file as it's written, and the next statement tidies it" {
  by_hand = """
    source;quality;stance
    keyword;Hover;includes;keyword;Flying
    column;draw;blank;0
    column;speed;order;slow;fast
    column;speed;good
    """
  cards = "name,cost,draw,speed,keywords\nSage,1R,1,fast,Hover\nBare,1R,,slow,Flying"
  var driver = Driver.on_files(cards, by_hand)
  _ = driver.press("s{down}o\r")
  expect saved() == by_hand

  _ = driver.press("{up}g")
  expect saved() == """
    source,quality,stance
    column,speed,good
    column,draw,good
    column,speed,order,slow,fast
    column,draw,blank,0
    keyword,Hover,includes,keyword,Flying

    """
}
