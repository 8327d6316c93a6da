import extra/term_ui as ui
import /src/compare { Stance }
import /src/driver { Driver, down, drafts, escape, header, left, right, screen_after, shows, up }

const open_squire = "{right}\r"

test "an opened card lists those just above and below it" {
  screen = screen_after(open_squire)
  expect screen[..2] == ["Squire", "▲ Outclassed by Knight. ▼ Outclasses 3 cards."]
  expect screen[3].starts_with("▲ Knight just above")
  expect screen[4].starts_with("▼ Page just below")
  expect screen[5].starts_with("▼ Copycat just below")
  expect screen[6].starts_with("▼ Peasant just below")
}

test "a card that's further up isn't listed, and a twin is" {
  screen = screen_after("{right}{down}\r{down}")
  expect shows(screen, "▲ Squire just above") and shows(screen, "= Copycat twin")
  expect not shows(screen, "Knight just above") and shows(screen, "They are twins.")
}

test "the comparison marks each respect in which a card is better or worse" {
  screen = screen_after(open_squire)
  for line in [
    "Knight outclasses Squire.",
    "cost 1R 1R",
    "attack - 2 + 3",
    "art b a",
    "Armor - none + 2",
  ] {
    expect shows(screen, line)
  }

  expect shows(screen_after("{open_squire}{down}"), "cost + 1R - RR")
}

test "the comparison names the same winner from either card's page" {
  expect shows(screen_after(each("\r", open_squire)), "Knight outclasses Squire.")
}

test "a blank cost is compared as 0" {
  var driver = Driver.new("name,cost\nPebble,\nRock,1")
  expect shows(driver.press("\r"), "cost + 0 - 1")
}

test "Enter opens a rival, Esc goes back, and l returns to the list" {
  expect screen_after("{open_squire}{down}\r")[0] == "Page"
  expect screen_after("{open_squire}{down}\r{escape}") == screen_after("{open_squire}{down}")
  expect screen_after("{open_squire}\r\r\rl") == screen_after(right)
}

test "a card with no rivals is shown by itself" {
  screen = screen_after("{down}{down}\r\r")
  expect screen[0] == "Spark" and shows(screen, "No card is above") and shows(screen, "attack 2")
}

test "a pinned card can be compared with any other" {
  screen = screen_after("p{down}{down}\r")
  expect shows(screen, "* Knight pinned") and shows(screen, "Neither outclasses the other.")
  expect shows(screen, "type ≠ Spell ≠ Unit") and shows(screen, "health ≠ none ≠ 3")
  expect not shows(screen_after("pp{down}{down}\r"), "pinned")
}

test "p pins the card that's selected, or the one that's open" {
  keys = each("{down}p", "{down}\rpl")
  expect screen_after("{keys}{down}\r")[3].starts_with("* Wall pinned")
}

test "a pinned card that's already a rival is listed once, and is compared first" {
  screen = screen_after("{down}p{up}\r")
  expect shows(screen, "only health keeps Wall") and not shows(screen, "pinned")
}

test "a comparison that's taller than the screen scrolls after Tab" {
  keywords = List.filled_by(40, at => "Skill{at}").join(";")
  var driver = Driver.new("name,keywords\nHero,{keywords}\nClone,{keywords}")
  expect not shows(driver.press("\r\r"), "Skill39")
  expect shows(driver.press("\t{down.repeat(40)}"), "Skill39")
}

test "a near miss names the number that keeps a card worthwhile, from either card's page" {
  from_wall = screen_after("{right.repeat(3)}\r")
  expect from_wall[..2] == ["Wall", "Nothing beats it. △ Nearly outclassed by Knight and Squire."]
  expect shows(from_wall, "△ Knight nearly above") and shows(from_wall, "health + 4 - 3")
  expect shows(from_wall, "Near miss: only health keeps Wall")

  from_knight = screen_after("\r{down}")
  expect shows(from_knight, "▽ Wall nearly below")
  expect shows(from_knight, "Near miss: only health keeps Wall")
}

test "two cards that are each other's near miss are listed both ways, each with its own number" {
  var driver = Driver.new("name,attack,health\nBoar,3,1\nBear,2,2")
  screen = driver.press("\r")
  expect screen[3].starts_with("△ Bear nearly above")
  expect screen[4].starts_with("▽ Bear nearly below")
  expect shows(screen, "only attack keeps Boar")
  expect shows(driver.press(down), "only health keeps Bear")
}

test "a card that's no longer pinned leaves the pages that are open" {
  // Knight is pinned and Spark is opened. Then Spark takes the pin, or Knight gives it up.
  screen = screen_after("p{down}{down}\r{each("p", "\rp{escape}")}")
  expect screen[0] == "Spark" and not shows(screen, "* Knight")
}

test "a card that's pinned joins the pages that were opened before it" {
  screen = screen_after("\r\r{down}\rp{escape}{escape}")
  expect screen[0] == "Knight" and shows(screen, "* Page pinned")
}

test "the comparison tells apart qualities whose names begin alike" {
  var driver = Driver.new("name,keywords\nMonk,Immune to fire\nNun,Immune to frost")
  screen = driver.press("\rp{down}\r")
  expect shows(screen, "fire") and shows(screen, "frost")
}

const prices = "{header}keyword,Cycling,price\ncolumn,kicker,price"

test "a near miss by a price is shown, and so is lacking that price" {
  var driver =
    Driver.new("name,cost,keywords\nPlain,1R,\nDear,2R,Cycling 2\nCheap,3R,Cycling 1", prices)
  expect driver.press("")[0] == "Unbeaten 3 Outclassed 0 Twins 0 Near misses 1 All 3"
  screen = driver.press("{right.repeat(3)}\r")
  expect shows(screen, "only Cycling keeps Cheap") and shows(screen, "Cycling + 1 - 2")
  expect shows(driver.press("pl{left.repeat(3)}\r"), "Cycling - none + 1")
}

test "a price's blank is marked as worse than a number, and as different from a word" {
  var driver = Driver.new("name,cost,kicker\nLow,1R,1\nHigh,1R,3\nBare,1R,\nOdd,1R,X", prices)
  expect shows(driver.press("{down}p{right}\r{up}"), "kicker + 3 - none")
  expect shows(driver.press("\r"), "kicker ≠ none ≠ X")
}

test "a column of yes and no makes no near miss, and is compared as it's written" {
  var driver =
    Driver.new("name,cost,flying\nHawk,2R,TRUE\nHen,1R,FALSE", "{header}column,flying,good")
  expect driver.press("")[0] == "Unbeaten 2 Outclassed 0 Twins 0 Near misses 0 All 2"
  expect shows(driver.press("p{down}\r"), "flying - FALSE + TRUE")
}

test "the comparison marks a blank that counts as 0, and not one that's a price" {
  (stance, line) = each(("good", "draw + 1 - blank, as 0"), ("price", "draw + 1 - none"))
  var driver =
    Driver.new("name,draw\nSage,1\nBare,", "{header}column,draw,{stance}\ncolumn,draw,blank,0")
  expect shows(driver.press("\r"), line)
}

test "a keyword with no amount is listed as written, and compared as having none" {
  var driver = Driver.new(drafts, prices)
  expect driver.press("")[3] == "Draft 1R =1 Cycling"
  expect driver.press("\r").has("Cycling no amount no amount")

  driver = Driver.new(drafts, prices.replace("price", "good"))
  expect driver.press(right)[3] == "Draft 1R ▲1 =2 Cycling"
  expect driver.press("\r").join("/").contains("Cycling - no amount, as + 2/1")
}

test "a keyword is shown with only the amount that's written, whatever the stance and the rival" {
  stance = each(Stance.all)
  rival = each("", "Cycling", "Cycling 1", "Cycling 2")
  (plain, included) = match (rival, stance) {
    ("" | "Cycling", _) => ("yes", "yes, from Land")
    (_, :price) => ("no amount", "no amount, from Land")
    else => ("no amount, as 1", "1, from Land")
  }

  (written, compared) =
    each(("Cycling", plain), ("Land", included), ("Cycling 0", "0"), ("Cycling 1", "1"))

  // Their costs keep the two apart, so the page shows just the one.
  var driver = Driver.new(
    "name,cost,keywords\nOurs,R,{written}\nRival,G,{rival}",
    "{header}keyword,Cycling,{stance}\nkeyword,Land,includes,keyword,Cycling",
  )
  driver.session = ui.Session.new((120, 24))
  expect driver.press("")[3] == "Ours R {written}"
  expect driver.press("\r").has("Cycling {compared}")
}
