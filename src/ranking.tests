import ./sheet

// With so few values, generated cards often outclass each other.
type Small = Int where 0 <= it <= 2
data Sample { generic: Small, is_red: Bool, attack: Small, health: Small, flies: Bool }

// The stances on attack, health and Flying.
type Stances = [Stance; 3]

fn rank(samples: [Sample], stances: Stances) -> Ranking {
  var text = "name,cost,attack,health,keywords\n"
  for at, sample in samples {
    cost = "{sample.generic}{if sample.is_red { "R" } else { "" }}"
    keywords = if sample.flies { "Flying" } else { "" }
    text.add("Card {at},{cost},{sample.attack},{sample.health},{keywords}\n")
  }

  deck = sheet.read(text)
  Ranking.new(deck, copy stances[..deck.qualities.size])
}

// The model works from the samples, in the brief's words.
fn Sample.is_paid_by(self, red: Int, other: Int) -> Bool {
  if @is_red { red >= 1 and red - 1 + other >= @generic } else { red + other >= @generic }
}

fn Sample.amounts(self) -> [Int; 3] {
  [@attack, @health, if @flies { 1 } else { 0 }]
}

fn Sample.is_no_worse(self, theirs: Sample, stances: Stances) -> Bool {
  for red in 0..=3 {
    for other in 0..=3 {
      if theirs.is_paid_by(red, other) and not @is_paid_by(red, other) { return false }
    }
  }

  [0, 1, 2].all(at => match stances[at] {
    :good => @amounts()[at] >= theirs.amounts()[at]
    :bad => @amounts()[at] <= theirs.amounts()[at]
    :different => @amounts()[at] == theirs.amounts()[at]
    :ignored => true
  })
}

fn Sample.outclasses(self, theirs: Sample, stances: Stances) -> Bool {
  @is_no_worse(theirs, stances) and not theirs.is_no_worse(self, stances)
}

fn is_next(samples: [Sample], stances: Stances, upper: Sample, lower: Sample) -> Bool {
  upper.outclasses(lower, stances)
    and not samples.any(
      middle => upper.outclasses(middle, stances) and middle.outclasses(lower, stances)
    )
}

// Flying isn't a number, and neither is the cost.
fn is_near_miss(samples: [Sample], stances: Stances, card: Sample, rival: Sample) -> Bool {
  not samples.any(other => other.outclasses(card, stances))
    and (rival.outclasses(Sample { ..card, attack: rival.attack }, stances)
      or rival.outclasses(Sample { ..card, health: rival.health }, stances))
}

test "a ranking agrees with the model" (samples: List<Sample>, stances: Stances) {
  set_time_limit(120s)
  ranking = rank(samples, stances)
  all: List<Size> = List.filled_by(samples.size, at => at)
  for at, card in samples {
    standing = ranking.standings[at]
    expect standing.is_unbeaten() == not samples.any(other => other.outclasses(card, stances))
    expect standing.above == all.filter(other => samples[other].outclasses(card, stances))
    expect standing.below == all.filter(other => card.outclasses(samples[other], stances))
    expect standing.twins == all.filter(other => {
      other != at
        and card.is_no_worse(samples[other], stances)
        and samples[other].is_no_worse(card, stances)
    })

    expect standing.nearly_above
      == all.filter(other => is_near_miss(samples, stances, card, samples[other]))
    expect ranking.nearly_below(at)
      == all.filter(other => is_near_miss(samples, stances, samples[other], card))
    expect ranking.just_above(at)
      == all.filter(other => is_next(samples, stances, samples[other], card))
    expect ranking.just_below(at)
      == all.filter(other => is_next(samples, stances, card, samples[other]))
  }
}

test "both of two twins are just above a card, and a card beyond them isn't" {
  ranking = Ranking.new(sheet.read("name,attack\nLow,1\nTwin,2\nHigh,3\nOther twin,2"), [:good])
  expect ranking.just_above(0) == [1, 3] and ranking.just_below(2) == [1, 3]
  expect ranking.standings[0].above == [1, 2, 3] and ranking.standings[1].twins == [3]
}
