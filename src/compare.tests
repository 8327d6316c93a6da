import ./driver { Driver, drafts, ticked_birds }
import ./sheet

// Each card is written as its type, cost, attack, delay, lane, art and keywords.
fn verdict_on(ours: Str, theirs: Str) -> Verdict {
  deck = sheet.read("name,type,cost,attack,delay,lane,art,keywords\nOurs,{ours}\nTheirs,{theirs}")
  stances = deck.qualities.map(quality => match quality.name[..] {
    "attack" | "Flying" | "Armor" => Stance.good
    "delay" | "Fragile" => Stance.bad
    "art" => Stance.ignored
    else => Stance.different
  })

  judge_card(stances, deck.cards[0], deck.cards[1])
}

const plain = "Unit,1R,2,2,1,a.png,"

test "one edge is enough to outclass a card" {
  better = each(
    "Unit,R,2,2,1,a.png,",
    "Unit,2,2,2,1,a.png,",
    "Unit,1R,2.5,2,1,a.png,",
    "Unit,1R,2,-1,1,a.png,",
    "Unit,1R,2,2,1,b.png,Flying",
    "Unit,1R,2,2,1,a.png,Armor 2",
  )
  expect verdict_on(better, plain) == :better and verdict_on(plain, better) == :worse
}

test "a bad keyword makes a card worse" {
  expect verdict_on("Unit,1R,2,2,1,a.png,Fragile", plain) == :worse
}

test "a trade-off or a difference keeps both cards, however strong one is" {
  other = each(
    "Unit,2R,9,2,1,a.png,",
    "Unit,G,9,2,1,a.png,",
    "Unit,1R,9,3,1,a.png,",
    "Unit,1R,9,2,2,a.png,",
    "Unit,1R,9,2,1,a.png,Fragile",
    "Unit,1R,9,2,1,a.png,Goblin",
    "Unit,1R,9,,1,a.png,",
    "Unit,1R,*,0,1,a.png,",
    "Spell,1R,9,2,1,a.png,",
  )
  expect verdict_on(other, plain) == :different and verdict_on(plain, other) == :different
}

test "twins may be written differently, and differ in what's ignored" {
  expect verdict_on("unit,R(1),2.0,2,1,b.png,Flying;Goblin", "{plain}goblin;flying") == :same
}

fn rivals(cards: Str, rows: Str) -> List<Text> { Driver.stating(cards, rows).rivals() }

test "two amounts of a price make a near miss, and an amount against none doesn't" {
  cards = "name,cost,keywords\nPlain,1R,\nDear,2R,Cycling 2\nCheap,3R,Cycling 1"
  expect rivals(cards, "keyword,Cycling,price") == ["Plain", "Dear ▽Cheap", "Cheap △Dear"]
}

test "in a column of prices, a blank is the worst, and a word is simply different" {
  cards = "name,cost,kicker\nLow,1R,1\nHigh,1R,3\nBare,1R,\nOdd,1R,X"
  expect rivals(cards, "column,kicker,price")
    == ["Low ▼High", "High ▲Low ▼Bare", "Bare ▲High", "Odd"]
}

test "a keyword with no amount is different from any amount as a price, and is otherwise 1" {
  expect rivals(drafts, "keyword,Cycling,price")
    == ["Draft =Sketch", "Sketch =Draft", "Cheap ▼Dear", "Dear ▲Cheap"]
  expect rivals(drafts, "keyword,Cycling,good") == [
    "Draft ▲Dear =Sketch =Cheap",
    "Sketch ▲Dear =Draft =Cheap",
    "Cheap ▲Dear =Draft =Sketch",
    "Dear ▼Draft ▼Sketch ▼Cheap",
  ]
}

const gear = """
  name,cost,attack,keywords
  Boots,1R,1,Equip 0
  Helm,1R,1,Equip 2
  Pebble,1R,1,
  Rock,1R,2,
  """

test "lacking a keyword counts as 0 only where it's good or bad" {
  attack = "column,attack,good\n"
  expect rivals(gear, each(attack, "{attack}keyword,Equip,different"))
    == ["Boots", "Helm", "Pebble ▲Rock", "Rock ▼Pebble"]
  expect rivals(gear, "{attack}keyword,Equip,bad") == [
    "Boots ▲Rock =Pebble ▼Helm",
    "Helm ▲Boots ▲Pebble",
    "Pebble ▲Rock =Boots ▼Helm",
    "Rock ▼Boots ▼Pebble",
  ]
}

test "a column of yes and no is ranked by its stance" {
  yes_wins = "Hawk =Owl ▼Hen ▼Egg, Owl =Hawk ▼Hen ▼Egg, Hen ▲Hawk ▲Owl =Egg, Egg ▲Hawk ▲Owl =Hen"
  no_wins = "Hawk ▲Hen ▲Egg =Owl, Owl ▲Hen ▲Egg =Hawk, Hen =Egg ▼Hawk ▼Owl, Egg =Hen ▼Hawk ▼Owl"
  (stance, expected) = each(
    ("good", yes_wins),
    ("price", yes_wins),
    ("bad", no_wins),
    ("different", "Hawk =Owl, Owl =Hawk, Hen =Egg, Egg =Hen"),
  )
  expect rivals(ticked_birds, "column,flying,{stance}").join(", ") == expected
}

test "one other cell leaves a column's yes and no as words" {
  cards = "{ticked_birds}\nBat,1R,{each("maybe", "1", "0", "y")}"
  expect rivals(cards, "column,flying,good") == ["Hawk", "Owl", "Hen", "Egg", "Bat"]
}

test "every capital is a resource, and a point is a decimal point among semicolons too" {
  cards = "name;cost;attack\nBolt;R;300\nBlaze;XR;300\nGift;FREE;300\nGiant;R;2.500"
  expect rivals(cards, "column,attack,good")
    == ["Bolt ▼Blaze ▼Gift ▼Giant", "Blaze ▲Bolt", "Gift ▲Bolt", "Giant ▲Bolt"]
}
