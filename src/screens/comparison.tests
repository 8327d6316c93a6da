import io
import system { FakeDisk }
import /src/driver { Driver, down, drafts, header, left, right, shows, up }

with Fs, Disk = FakeDisk.new()

test "the comparison tells apart qualities whose names begin alike" {
  var driver = Driver.new("name,keywords\nMonk,Immune to fire\nNun,Immune to frost")
  screen = driver.press("\rp{down}\r")
  expect shows(screen, "fire") and shows(screen, "frost")
}

const prices = "{header}keyword,Cycling,price\ncolumn,kicker,price"

test "a near miss by a price is shown, and so is lacking that price" {
  var driver =
    Driver.new("name,cost,keywords\nPlain,1R,\nDear,2R,Cycling 2\nCheap,3R,Cycling 1", prices)
  expect driver.press("")[0] == "Unbeaten 3 Outclassed 0 Twins 0 Near misses 1 All 3"
  screen = driver.press("{right.repeat(3)}\r")
  expect shows(screen, "only Cycling keeps Cheap") and shows(screen, "Cycling + 1 - 2")
  expect shows(driver.press("pl{left.repeat(3)}\r"), "Cycling - none + 1")
}

test "a price's blank is marked as worse than a number, and as different from a word" {
  var driver = Driver.new("name,cost,kicker\nLow,1R,1\nHigh,1R,3\nBare,1R,\nOdd,1R,X", prices)
  expect shows(driver.press("{down}p{right}\r{up}"), "kicker + 3 - none")
  expect shows(driver.press("\r"), "kicker ≠ none ≠ X")
}

test "a column of yes and no makes no near miss, and is compared as it's written" {
  var driver =
    Driver.new("name,cost,flying\nHawk,2R,TRUE\nHen,1R,FALSE", "{header}column,flying,good")
  expect driver.press("")[0] == "Unbeaten 2 Outclassed 0 Twins 0 Near misses 0 All 2"
  expect shows(driver.press("p{down}\r"), "flying - FALSE + TRUE")
}

test "the comparison marks a blank that counts as 0, and not one that's a price" {
  (stance, line) = each(("good", "draw + 1 - blank, as 0"), ("price", "draw + 1 - none"))
  var driver =
    Driver.new("name,draw\nSage,1\nBare,", "{header}column,draw,{stance}\ncolumn,draw,blank,0")
  expect shows(driver.press("\r"), line)
}

test "a keyword with no amount is listed as written, and compared as having none" {
  var driver = Driver.new(drafts, prices)
  expect driver.press("")[3] == "Draft 1R =1 Cycling"
  expect driver.press("\r").has("Cycling no amount no amount")

  driver = Driver.new(drafts, prices.replace("price", "good"))
  expect driver.press(right)[3] == "Draft 1R ▲1 =2 Cycling"
  expect driver.press("\r").join("/").contains("Cycling - no amount, as + 2/1")
}

test "a keyword is shown with only the amount that's written, whatever the stance and the rival" {
  stance = each(Stance.all)
  rival = each("", "Cycling", "Cycling 1", "Cycling 2")
  (plain, included) = match (rival, stance) {
    ("" | "Cycling", _) => ("yes", "yes, from Land")
    (_, :price) => ("no amount", "no amount, from Land")
    else => ("no amount, as 1", "1, from Land")
  }

  (written, compared) =
    each(("Cycling", plain), ("Land", included), ("Cycling 0", "0"), ("Cycling 1", "1"))

  // Their costs keep the two apart, so the page shows just the one.
  var driver = Driver.new(
    "name,cost,keywords\nOurs,R,{written}\nRival,G,{rival}",
    "{header}keyword,Cycling,{stance}\nkeyword,Land,includes,keyword,Cycling",
  )
  driver.session = ui.Session.new((120, 24))
  expect driver.press("")[3] == "Ours R {written}"
  expect driver.press("\r").has("Cycling {compared}")
}

test "a keyword is yes until some card gives it an amount, and then makes a near miss as 1" {
  cards = "name,cost,keywords\nHawk,2R,Flying\nHen,1R,"
  var driver = Driver.on_files(cards, "{header}keyword,Flying,good")
  driver.session = ui.Session.new((120, 24))
  expect driver.rivals() == ["Hawk", "Hen"]
  expect driver.press("{down}p{up}\r").has("Flying + yes - none")

  io.save("cards.csv", "{cards}\nRoc,G,Flying 2")
  screen = driver.press("r")
  expect shows(screen, "△ Hen nearly above") and shows(screen, "only Flying keeps Hawk")
  expect screen.has("Flying + no amount, as 1 - none")
  expect driver.press("lsp\r")[0] == "Unbeaten 3 Outclassed 0 Twins 0 Near misses 0 All 3"
}

test "in a chain of inclusions, each keyword names the step just before" {
  rows = """
    keyword,Triple strike,good
    keyword,Double strike,good
    keyword,First strike,good
    keyword,Triple strike,includes,keyword,Double strike
    keyword,Double strike,includes,keyword,First strike
    """
  var driver =
    Driver.stating("name,cost,keywords\nAce,1R,Triple strike\nSquire,1R,First strike", rows)
  driver.session = ui.Session.new((160, 24))
  screen = driver.press("\r")
  expect shows(screen, "Ace outclasses Squire.")
  expect screen.has("First strike yes, from Double strike yes")
  expect screen.has("Double strike + yes, from Triple strike - none")
}

test "a keyword is shown with its first spelling and a plain amount, and a cell as it's written" {
  var driver = Driver.stating(
    "name,attack,keywords\nImp,1,Armor 1\nOgre,+3.0,ARMOR +2.50",
    "column,attack,good\nkeyword,Armor,good",
  )
  expect driver.press("")[3] == "Ogre ▼1 +3.0 Armor 2.5"
  screen = driver.press("\r")
  expect screen.has("attack + +3.0 - 1") and screen.has("Armor + 2.5 - 1")
}
