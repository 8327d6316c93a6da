import random
import ./compare { Stance }
import ./driver { Driver }

const speeds = "name,speed\nCrawl,slow\nDash,Fast\nBlink,instant\nOdd,ritual\nBare,\nTwo,2"

test "ordered words are ranked by the stance, and are different from all else but a price's blank" {
  (stance, expected) = each(
    ("good", "Crawl ▲Dash, Dash ▲Blink ▼Crawl, Blink ▼Dash, Odd, Bare, Two"),
    ("bad", "Crawl ▼Dash, Dash ▲Crawl ▼Blink, Blink ▲Dash, Odd, Bare, Two"),
    (
      "price",
      "Crawl ▼Dash, Dash ▲Crawl ▼Blink, Blink ▲Dash ▼Bare, Odd, Bare ▲Blink ▲Two, Two ▼Bare",
    ),
    ("different", "Crawl, Dash, Blink, Odd, Bare, Two"),
  )
  driver = Driver.stating(speeds, "column,speed,{stance}\ncolumn,Speed,order,SLOW,fast,instant")
  expect driver.rivals().join(", ") == expected
}

test "an ordered word is different from a blank that counts as 0" {
  driver = Driver.stating(
    "name,speed\nCrawl,slow\nDash,fast\nBare,",
    "column,speed,good\ncolumn,speed,order,slow,fast\ncolumn,speed,blank,0",
  )
  expect driver.rivals() == ["Crawl ▲Dash", "Dash ▼Crawl", "Bare"]
}

test "an order does nothing to a column of yes and no, until another cell makes them words" {
  rows = "column,flying,good\ncolumn,flying,order,yes,maybe,no"
  birds = "name,flying\nHawk,yes\nHen,no"
  expect Driver.stating(birds, rows).unbeaten() == ["Hawk"]
  expect Driver.stating("{birds}\nBat,maybe", rows).unbeaten() == ["Hen"]
}

// The rest checks that a card stands as if all that's stated were written in its row. The model
// does that writing by the designer's words, and the two files are then ranked.

// A game's qualities. The first three are columns, of which the file has only two.
const names: List<Text> = ["flying", "reach", "gone", "A", "B", "C", "D"]
const first_keyword = 3
type Name = Int where 0 <= it <= 6

type Amount = Int where -1 <= it <= 2
type Cell = yes | no | blank | word | number(Amount)
type Keyword = missing | bare | amount(Amount)

data Sample { is_dear: Bool, cells: List<Cell>, keywords: List<Keyword> }

data Game {
  cards: List<Sample>,
  stances: List<Stance>,
  zeros: List<Name>,
  inclusions: List<(Name, Name)>,
}

fn title(name: Name) -> Text {
  "{if name < first_keyword { "column" } else { "keyword" }},{names[name]}"
}

fn Sample.row(self) -> Text {
  cells = @cells.map(cell => match cell {
    :yes => "TRUE"
    :no => "no"
    :blank => ""
    :word => "maybe"
    :number(number) => "{number}"
  })

  keywords = List.filled_by(@keywords.size, at => match @keywords[at] {
    :missing => ""
    :bare => "{names[first_keyword + at]}"
    :amount(amount) => "{names[first_keyword + at]} {amount}"
  })

  "{if @is_dear { "2R" } else { "1R" }},{cells.join(",")},{keywords.join(";")}"
}

fn Game.opened(self) -> Driver {
  var cards = "name,cost,flying,reach,keywords\n", rows = ""
  for at, card in @cards { cards.add("C{at},{card.row()}\n") }
  for name, stance in @stances { rows.add("{title(name)},{stance}\n") }
  for name in @zeros { rows.add("{title(name)},blank,0\n") }
  for (whole, part) in @inclusions {
    rows.add("{title(whole).upper_ascii()},includes,{title(part).lower_ascii()}\n")
  }

  Driver.stating(cards, rows)
}

fn Game.rivals(self) -> List<Text> { @opened().rivals() }

fn Game.can_include(self, name: Name) -> Bool {
  name >= first_keyword or @cards.all(card => card.cells.get(name) is some(:yes | :no | :blank))
}

fn Sample.has(self, name: Name) -> Bool {
  if name < first_keyword { return @cells[name] is :yes }
  @keywords[name - first_keyword] is not :missing
}

fn Sample.write(edit self, name: Name) {
  if name < first_keyword {
    @cells[name] = :yes
  } else if not @has(name) {
    @keywords[name - first_keyword] = :bare
  }
}

fn Game.in_full(self, take card: Sample) -> Sample {
  // No chain of inclusions is longer than this.
  for _ in names {
    for (whole, part) in @inclusions {
      if @can_include(whole) and @can_include(part) and card.has(whole) { card.write(part) }
    }
  }

  for name in @zeros {
    if card.cells.get(name) is some(:blank)
        and not @can_include(name)
        and @stances[name] is not :price {
      card.cells[name] = :number(0)
    }
  }

  card
}

// The choices are weighted so that cards are often related, and a keyword is often on none of them.
fn random_game(seed: u64) -> Game {
  var rng = random.new(seed)
  cells: List<Cell> = [:blank, :yes, :no, :number(0), :number(1), :blank, :number(-1), :word]
  keywords: List<Keyword> = [:missing, :bare, :missing, :amount(0), :amount(2), :amount(-1)]
  stances: List<Stance> = [:good, :good, :good, :ignored, :ignored, :price, :bad, :different]
  cell_kinds = List.filled_by(2, _ => if rng.below(2) == 0 { 3 } else { cells.size })
  keyword_kinds = List.filled_by(4, _ => 1 + rng.below(keywords.size))

  // An inclusion always goes forward in this list, so there's no circle.
  var sequence: List<Name> = [0, 1, 2, 3, 4, 5, 6], inclusions = List<(Name, Name)>()
  rng.shuffle(edit sequence)
  for at, whole in sequence {
    for part in sequence[at + 1..] {
      if rng.below(3) == 0 { inclusions.push((whole, part)) }
    }
  }

  rng.shuffle(edit inclusions)
  Game {
    cards: List.filled_by(1 + rng.below(8), _ => Sample {
      is_dear: rng.below(3) == 0,
      cells: cell_kinds.map(kinds => cells[rng.below(kinds)]),
      keywords: keyword_kinds.map(kinds => keywords[rng.below(kinds)]),
    }),
    stances: names.map(_ => stances[rng.below(stances.size)]),
    zeros: sequence.filter(name => name < first_keyword and rng.below(3) > 0),
    inclusions,
  }
}

test "a card stands as if its included keywords, and its zeros outside prices, were written out" (
  seeds: [u64; 8],
) {
  set_time_limit(120s)
  for seed in seeds {
    game = random_game(seed)
    cards = game.cards.map(card => game.in_full(card))
    expect game.rivals() == Game { ..game, cards, zeros: [], inclusions: [] }.rivals()
  }
}

// Returns each keyword's stance, and what two cards have of it, for every two cards that are twins
// or of which one outclasses the other.
fn Game.keywords_of_related_cards(self) -> List<(Stance, Keyword, Keyword)> {
  (driver, cards) = (@opened(), @cards.map(card => @in_full(card)))
  var found = List<(Stance, Keyword, Keyword)>()
  for card, standing in driver.app.ranking.standings {
    for other in standing.above + standing.twins + standing.below {
      for at, stance in @stances[first_keyword..] {
        found.push((stance, cards[card].keywords[at], cards[other].keywords[at]))
      }
    }
  }

  found
}

test "a price with no amount, written or included, is never ranked against an amount" (
  seeds: [u64; 8],
) {
  set_time_limit(120s)
  for seed in seeds {
    for found in random_game(seed).keywords_of_related_cards() {
      expect found is not (:price, :bare, :amount(_))
    }
  }
}

test "a keyword that's simply different is never ranked against lacking it" (seeds: [u64; 8]) {
  set_time_limit(120s)
  for seed in seeds {
    for found in random_game(seed).keywords_of_related_cards() {
      expect found is not (:different, :missing, :bare | :amount(_))
    }
  }
}
