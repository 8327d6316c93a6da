import /src/driver { Driver, down, escape, right, screen_after, shows, up }

const open_squire = "{right}\r"

test "an opened card lists those just above and below it" {
  screen = screen_after(open_squire)
  expect screen[..2] == ["Squire", "▲ Outclassed by Knight. ▼ Outclasses 3 cards."]
  expect screen[3].starts_with("▲ Knight just above")
  expect screen[4].starts_with("▼ Page just below")
  expect screen[5].starts_with("▼ Copycat just below")
  expect screen[6].starts_with("▼ Peasant just below")
}

test "a card that's further up isn't listed, and a twin is" {
  screen = screen_after("{right}{down}\r{down}")
  expect shows(screen, "▲ Squire just above") and shows(screen, "= Copycat twin")
  expect not shows(screen, "Knight just above") and shows(screen, "They are twins.")
}

test "the comparison marks each respect in which a card is better or worse" {
  screen = screen_after(open_squire)
  for line in [
    "Knight outclasses Squire.",
    "cost 1R 1R",
    "attack - 2 + 3",
    "art b a",
    "Armor - none + 2",
  ] {
    expect shows(screen, line)
  }

  expect shows(screen_after("{open_squire}{down}"), "cost + 1R - RR")
}

test "the comparison names the same winner from either card's page" {
  expect shows(screen_after(each("\r", open_squire)), "Knight outclasses Squire.")
}

test "a blank cost is compared as 0" {
  var driver = Driver.new("name,cost\nPebble,\nRock,1")
  expect shows(driver.press("\r"), "cost + 0 - 1")
}

test "Enter opens a rival, Esc goes back, and l returns to the list" {
  expect screen_after("{open_squire}{down}\r")[0] == "Page"
  expect screen_after("{open_squire}{down}\r{escape}") == screen_after("{open_squire}{down}")
  expect screen_after("{open_squire}\r\r\rl") == screen_after(right)
}

test "a card with no rivals is shown by itself" {
  screen = screen_after("{down}{down}\r\r")
  expect screen[0] == "Spark" and shows(screen, "No card is above") and shows(screen, "attack 2")
}

test "a pinned card can be compared with any other" {
  screen = screen_after("p{down}{down}\r")
  expect shows(screen, "* Knight pinned") and shows(screen, "Neither outclasses the other.")
  expect shows(screen, "type ≠ Spell ≠ Unit") and shows(screen, "health ≠ none ≠ 3")
  expect not shows(screen_after("pp{down}{down}\r"), "pinned")
}

test "p pins the card that's selected, or the one that's open" {
  keys = each("{down}p", "{down}\rpl")
  expect screen_after("{keys}{down}\r")[3].starts_with("* Wall pinned")
}

test "a pinned card that's already a rival is listed once, and is compared first" {
  screen = screen_after("{down}p{up}\r")
  expect shows(screen, "only health keeps Wall") and not shows(screen, "pinned")
}

test "a comparison that's taller than the screen scrolls after Tab" {
  keywords = List.filled_by(40, at => "Skill{at}").join(";")
  var driver = Driver.new("name,keywords\nHero,{keywords}\nClone,{keywords}")
  expect not shows(driver.press("\r\r"), "Skill39")
  expect shows(driver.press("\t{down.repeat(40)}"), "Skill39")
}

test "a near miss names the number that keeps a card worthwhile, from either card's page" {
  from_wall = screen_after("{right.repeat(3)}\r")
  expect from_wall[..2] == ["Wall", "Nothing beats it. △ Nearly outclassed by Knight and Squire."]
  expect shows(from_wall, "△ Knight nearly above") and shows(from_wall, "health + 4 - 3")
  expect shows(from_wall, "Near miss: only health keeps Wall")

  from_knight = screen_after("\r{down}")
  expect shows(from_knight, "▽ Wall nearly below")
  expect shows(from_knight, "Near miss: only health keeps Wall")
}

test "two cards that are each other's near miss are listed both ways, each with its own number" {
  var driver = Driver.new("name,attack,health\nBoar,3,1\nBear,2,2")
  screen = driver.press("\r")
  expect screen[3].starts_with("△ Bear nearly above")
  expect screen[4].starts_with("▽ Bear nearly below")
  expect shows(screen, "only attack keeps Boar")
  expect shows(driver.press(down), "only health keeps Bear")
}

test "a card that's no longer pinned leaves the pages that are open" {
  // Knight is pinned and Spark is opened. Then Spark takes the pin, or Knight gives it up.
  screen = screen_after("p{down}{down}\r{each("p", "\rp{escape}")}")
  expect screen[0] == "Spark" and not shows(screen, "* Knight")
}

test "a card that's pinned joins the pages that were opened before it" {
  screen = screen_after("\r\r{down}\rp{escape}{escape}")
  expect screen[0] == "Knight" and shows(screen, "* Page pinned")
}
