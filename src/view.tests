import io
import system { FakeDisk }
import ./driver {
  Driver, down, escape, header, right, sample_cards, sample_qualities, save_by_hand, saved,
  screen_after, shows,
}

with Fs, Disk = FakeDisk.new()

fn save_cards(text: Str) {
  io.save("cards.csv", text)
  save_by_hand(sample_qualities)
}

test "after a reload, the open card shows its new standing, though its row has moved" {
  var driver = Driver.new()
  _ = driver.press("{right}\r")
  save_cards(sample_cards.replace("Knight,Unit,1R,3,3,Armor 2,a\n", ""))
  screen = driver.press("r")
  expect screen[..2]
    == ["Squire", "Nothing beats it. △ Nearly outclassed by Wall. ▼ Outclasses 3 cards."]
  expect screen.has("Reloaded 6 cards.")
}

test "after a reload, the same cards are selected and pinned" {
  var driver = Driver.new()
  _ = driver.press("p{down}{down}")
  save_cards(sample_cards.replace("Knight,", "Shield,Gear,1,,,,\nKnight,"))
  screen = driver.press("r\r")
  expect screen[0] == "Spark" and screen[3].starts_with("* Knight pinned")
}

test "after a reload, stances come from the file, and follow their columns" {
  var driver = Driver.new("name,attack,health\nBoar,3,1\nBear,2,2")
  expect driver.press("")[0].starts_with("Unbeaten 2 Outclassed 0")
  io.save("cards.csv", "name,HEALTH,attack\nBoar,1,3\nBear,2,2")
  save_by_hand("{header}column,attack,bad\ncolumn,health,good")
  expect driver.press("r")[3..5] == ["Bear ▼1 2 2", ""]

  // The next stance builds on those that were reloaded.
  expect driver.press("si\r")[3..5] == ["Bear ▼1 2", ""]
}

test "after a reload, going back shows an earlier page as it is now" {
  var driver = Driver.new()
  expect driver.press("{right}\r{down}\r")[0] == "Page"
  save_cards(sample_cards.replace("Knight,Unit,1R,3,3,Armor 2,a\n", ""))
  screen = driver.press("r{escape}")
  expect screen[0] == "Squire" and screen[3].starts_with("▼ Page just below")
}

test "an open card keeps its pinned rival through a reload that changes their names' case" {
  var driver = Driver.new()
  _ = driver.press("p{down}{down}\r")
  save_cards(sample_cards.replace("Knight", "KNIGHT").replace("Spark", "spark"))
  screen = driver.press("r")
  expect screen[0] == "spark" and screen[3].starts_with("* KNIGHT pinned")
}

test "an open card that has been removed is closed" {
  var driver = Driver.new()
  _ = driver.press("\rp")
  save_cards("name\nOgre")
  expect driver.press("r")[3] == "Ogre" and driver.app.pinned is none
}

test "a reload that fails keeps the cards, and says why" {
  var driver = Driver.new()
  save_cards("name,cost\nOgre,(R")
  expect driver.press("r")
    .has("Can't reload: cards.csv, line 2: can't read the cost (R: a bracket isn't closed")
  expect driver.press("x") == screen_after("")
}

test "a reload that brings the cost 2G1W keeps the cards, and shows all of the advice" {
  var driver = Driver.new()
  save_cards("name,cost\nMill,2G1W")
  screen = driver.press("r").join(" ")
  expect screen.contains("Can't reload: cards.csv, line 2:") and screen.contains("GGW")
  expect driver.press("x") == screen_after("")
}

test "? explains the marks and the keys" {
  expect screen_after("?").any(line => line.contains("= is identical to this card"))
  expect screen_after("?{escape}") == screen_after("")
}

test "the help explains o, z, n and u, and all of it fits on the screen" {
  screen = screen_after(each("?", "s?"))
  expect shows(screen, "o orders a column's words from least to most, so they're ranked")
  expect shows(screen, "z counts a column's blanks as 0, except as a price")
  expect shows(screen, "n chooses what a keyword, or a column of yes and no, includes:")
  expect shows(screen, "u undoes your last statement, and then each one before it")
  expect shows(screen, "▲ outclasses this card") and shows(screen, "close")
  expect screen[0].contains("Help") and screen[22].contains("close") and screen[23].contains("───")
}

type Side = Int where 0 <= it <= 100
type Step = key(u8) | edit_cards(u8) | resize(Side, Side)

test "no keys, edits or sizes break the screen, or change the cards' file" (steps: List<Step>) {
  var driver = Driver.new(), cards = copy sample_cards
  save_cards(cards)
  _ = driver.render()
  for step in steps {
    match step {
      :key(choice) => {
        events = driver.session.active_events()
        driver.session.send_event(events[choice % events.size])
      }
      :edit_cards(kept) => {
        cards = if kept % 9 == 8 {
          "name\nKnight"
        } else {
          sample_cards.lines().first_items(kept % 9 + 1).join("\n")
        }

        io.save("cards.csv", cards)
        driver.session.send_keys("r")
      }
      :resize(columns, rows) => driver.session.resize((columns, rows))
    }

    _ = driver.render()
  }

  expect io.read_text("cards.csv") == cards
}

test "after a reload or a pin, a card is still compared with the same rival" {
  var driver = Driver.new()
  _ = driver.press("{right}\r{down}{down}")
  save_cards(sample_cards.replace("Knight,Unit,1R,3,3,Armor 2,a\n", ""))
  screen = driver.press(each("r", "p"))
  expect screen.any(line => line.contains("Squire outclasses Copycat."))
}

test "after a reload that moves the columns, a stance goes to the quality that was selected" {
  var driver = Driver.new("name,attack,health\nBoar,3,1")
  _ = driver.press("s{down}")
  save_cards("name,speed,attack,health\nBoar,2,3,1")
  _ = driver.press("rb")
  expect saved() == "{sample_qualities.replace("health,good", "health,bad")}\n"
}

test "after a stance that moves the rows, the same card is selected" {
  var driver = Driver.new()
  expect driver.press("{down}{down}s{down}{down}b\r\r")[0] == "Spark"
}

// One of the lists that have a selection. A row is a name, and what tells it from others of that
// name.
data Listing { title: Text, rows: List<(Text, Text)>, selected: Size }

fn listings(app: App) -> List<Listing> {
  deck = app.ranking.deck
  cards = app.cards_in(app.tab).map(card => (copy deck.cards[card].name, Text()))
  var all: List<Listing> = [Listing { title: "cards", rows: cards, selected: app.selected }]
  if app.quality_row is some(selected) {
    rows = deck.qualities.map(quality => (copy quality.name, "{quality.source}"))
    all.push(Listing { title: "qualities", rows, selected })
  }

  for at, page in app.trail {
    rows = page.rivals.map(rival => (copy deck.cards[rival.card].name, "{rival.relation}"))
    visit = app.trail[..at].count(earlier => earlier.card == page.card)
    all.push(Listing {
      title: "{deck.cards[page.card].name} {visit}",
      rows,
      selected: page.selected,
    })
  }

  all
}

// The sample's cards and a pair of mutual near misses, with the rows and the columns rotated.
fn rearranged(first_row: Size, first_column: Size, drops_one: Bool) -> Text {
  lines = "{sample_cards}\nBoar,Beast,G,3,1,,h\nBear,Beast,G,2,2,,i".lines().map(line => {
    cells = line.split(',').list()
    (cells[first_column..] + cells[..first_column]).join(",")
  })

  at = 1 + first_row
  (lines[..1] + lines[if drops_one { at + 1 } else { at }..] + lines[1..at]).join("\n")
}

test "whatever is selected stays so through any change, as long as it's listed" {
  set_time_limit(120s)
  var driver = Driver.new(rearranged(7, 0, false))

  // The list, Boar's page, Squire's, a page that was opened from Squire's, and the qualities.
  screen = each("", "\r", "{right}\r", "{right}\r{down}\r", "s")
  _ = driver.press("{screen}{down.repeat(each(0..4))}")
  before = listings(driver.app)

  // A pin, a reload, a stance, and a stance that's stated from the list.
  change = each("p", "r", "b", "sdb")
  if change == "r" {
    save_cards(rearranged(each(1, 3), each(0, 4), each(false, true)))
  }

  _ = driver.press(change)

  for now in listings(driver.app) {
    // A stance moves on to the next quality.
    if now.title == "qualities" and change.ends_with("b") { continue }
    earlier = before.first_where(listing => listing.title == now.title) else panic("it's new")

    // Among the qualities, p is a stance too.
    if now.title == "qualities" and change == "p" {
      expect now.selected == earlier.selected + 1
      continue
    }

    chosen = earlier.rows.get(earlier.selected) else continue
    if now.rows.has(chosen) { expect now.rows[now.selected] == chosen }
    if now.rows.any(row => row.0 == chosen.0) { expect now.rows[now.selected].0 == chosen.0 }
  }
}

type NameLength = Int where 1 <= it <= 60
type Columns = Int where 60 <= it <= 120

test "a quality's whole name is shown where it's stated, and where it's compared" (
  length: NameLength,
  word_length: NameLength,
  columns: Columns,
) {
  // Nothing else on these screens has a Z.
  name = List.filled_by(length, at => if (at + 1) % word_length == 0 { "Z " } else { "Z" }).join("")
  var driver = Driver.new("name,{name}\nOgre,1\nImp,2", "{header}column,{name},good")

  // This is tall enough that the comparison doesn't have to be scrolled.
  driver.session.resize((columns, 60))
  expect driver.press(each("s", "\r")).join("").count("Z") == length
}
