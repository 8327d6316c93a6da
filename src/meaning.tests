import ./driver { Driver }

fn with_statements(cards: Str, rows: Str) -> Driver {
  Driver.new(cards, "source,quality,stance\n{rows}")
}

const speeds = "name,speed\nCrawl,slow\nDash,Fast\nBlink,instant\nOdd,ritual\nBare,\nTwo,2"

test "ordered words are ranked by the stance, and are different from all else but a price's blank" {
  (stance, expected) = each(
    ("good", "Crawl ▲Dash, Dash ▲Blink ▼Crawl, Blink ▼Dash, Odd, Bare, Two"),
    ("bad", "Crawl ▼Dash, Dash ▲Crawl ▼Blink, Blink ▲Dash, Odd, Bare, Two"),
    (
      "price",
      "Crawl ▼Dash, Dash ▲Crawl ▼Blink, Blink ▲Dash ▼Bare, Odd, Bare ▲Blink ▲Two, Two ▼Bare",
    ),
    ("different", "Crawl, Dash, Blink, Odd, Bare, Two"),
  )
  driver = with_statements(speeds, "column,speed,{stance}\ncolumn,Speed,order,SLOW,fast,instant")
  expect driver.rivals().join(", ") == expected
}

test "an ordered word is different from a blank that counts as 0" {
  driver = with_statements(
    "name,speed\nCrawl,slow\nDash,fast\nBare,",
    "column,speed,good\ncolumn,speed,order,slow,fast\ncolumn,speed,blank,0",
  )
  expect driver.rivals() == ["Crawl ▲Dash", "Dash ▼Crawl", "Bare"]
}

test "an order does nothing to a column of yes and no, until another cell makes them words" {
  rows = "column,flying,good\ncolumn,flying,order,yes,maybe,no"
  birds = "name,flying\nHawk,yes\nHen,no"
  expect with_statements(birds, rows).unbeaten() == ["Hawk"]
  expect with_statements("{birds}\nBat,maybe", rows).unbeaten() == ["Hen"]
}
