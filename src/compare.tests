import ./sheet

// Each card is written as its type, cost, attack, delay, lane, art and keywords.
fn verdict_on(ours: Str, theirs: Str) -> Verdict {
  deck = sheet.read("name,type,cost,attack,delay,lane,art,keywords\nOurs,{ours}\nTheirs,{theirs}")
  stances = deck.qualities.map(quality => match quality.name[..] {
    "attack" | "Flying" | "Armor" => Stance.good
    "delay" | "Fragile" => Stance.bad
    "art" => Stance.ignored
    else => Stance.different
  })

  judge_card(stances, deck.cards[0], deck.cards[1])
}

const plain = "Unit,1R,2,2,1,a.png,"

test "one edge is enough to outclass a card" {
  better = each(
    "Unit,R,2,2,1,a.png,",
    "Unit,2,2,2,1,a.png,",
    "Unit,1R,2.5,2,1,a.png,",
    "Unit,1R,2,-1,1,a.png,",
    "Unit,1R,2,2,1,b.png,Flying",
    "Unit,1R,2,2,1,a.png,Armor 2",
  )
  expect verdict_on(better, plain) == :better and verdict_on(plain, better) == :worse
}

test "a bad keyword makes a card worse" {
  expect verdict_on("Unit,1R,2,2,1,a.png,Fragile", plain) == :worse
}

test "a trade-off or a difference keeps both cards, however strong one is" {
  other = each(
    "Unit,2R,9,2,1,a.png,",
    "Unit,G,9,2,1,a.png,",
    "Unit,1R,9,3,1,a.png,",
    "Unit,1R,9,2,2,a.png,",
    "Unit,1R,9,2,1,a.png,Fragile",
    "Unit,1R,9,2,1,a.png,Goblin",
    "Unit,1R,9,,1,a.png,",
    "Unit,1R,*,0,1,a.png,",
    "Spell,1R,9,2,1,a.png,",
  )
  expect verdict_on(other, plain) == :different and verdict_on(plain, other) == :different
}

test "twins may be written differently, and differ in what's ignored" {
  expect verdict_on("unit,R(1),2.0,2,1,b.png,Flying;Goblin", "{plain}goblin;flying") == :same
}
