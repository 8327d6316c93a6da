import ./driver { header }
import ./meaning
import ./qualities_file
import ./sheet

// With so few values, generated cards often outclass each other.
type Small = Int where 0 <= it <= 2
type Cell = number(Small) | blank | word | ordered(Small)
type Cycling = missing | bare | amount(Small)

data Sample {
  generic: Small,
  is_red: Bool = true,
  attack: Small = 1,
  health: Cell,
  flies: Bool = false,
  cycling: Cycling,
}

// The stances on these qualities.
const quality_names: List<Text> = ["attack", "health", "Flying", "Cycling"]
type Stances = [Stance; 4]

// These words of health have an order, from least to most.
const order: List<Text> = ["frail", "sturdy", "huge"]

fn Sample.cells(self) -> Text {
  cost = "{@generic}{if @is_red { "R" } else { "" }}"
  health = match @health {
    :number(number) => "{number}"
    :blank => ""
    :word => "X"
    :ordered(place) => order[place].upper_ascii()
  }

  cycling = match @cycling {
    :missing => ""
    :bare => "Cycling"
    :amount(amount) => "Cycling {amount}"
  }

  "{cost},{@attack},{health},{if @flies { "Flying" } else { "" }};{cycling}"
}

fn rank(samples: [Sample], stances: Stances) -> Ranking {
  var text = "name,cost,attack,health,keywords\n"
  for at, sample in samples { text.add("Card {at},{sample.cells()}\n") }
  stated = qualities_file.read("{header}column,health,order,{order.join(",")}")
  deck = meaning.filled_in(sheet.read(text), stated)
  Ranking.new(deck, deck.qualities.map(quality => {
    stances[quality_names.find(quality.name) else panic("no sample has {quality.name}")]
  }))
}

// The model works from the samples, in the brief's words.
fn Sample.is_paid_by(self, red: Int, other: Int) -> Bool {
  if @is_red { red >= 1 and red - 1 + other >= @generic } else { red + other >= @generic }
}

// A missing keyword is 0 where it's good or bad. One with no amount is 1, except as a price.
fn Sample.amount(self, at: Size, stances: Stances) -> Cell {
  missing: Cell = if stances[at] is :good | :bad { :number(0) } else { :blank }
  match (at, @cycling) {
    (0, _) => :number(@attack)
    (1, _) => @health
    (2, _) => if @flies { :number(1) } else { missing }
    (_, :missing) => missing
    // Like an order's only word, it beats a blank, equals itself and differs from every number.
    (_, :bare) if stances[at] is :price => :ordered(0)
    (_, :bare) => :number(1)
    (_, :amount(amount)) => :number(amount)
  }
}

fn Sample.is_no_worse(self, theirs: Sample, stances: Stances) -> Bool {
  for red in 0..=3 {
    for other in 0..=3 {
      if theirs.is_paid_by(red, other) and not @is_paid_by(red, other) { return false }
    }
  }

  [0, 1, 2, 3].all(at => match (stances[at], @amount(at, stances), theirs.amount(at, stances)) {
    (:ignored, _, _) => true
    (:good, :number(our), :number(their)) => our >= their
    (:bad, :number(our), :number(their)) => our <= their
    (:price, :number(our), :number(their)) => our <= their
    (:price, :number(_) | :ordered(_), :blank) => true
    (:good, :ordered(our), :ordered(their)) => our >= their
    (:bad | :price, :ordered(our), :ordered(their)) => our <= their
    (_, our, their) => our == their
  })
}

fn Sample.outclasses(self, theirs: Sample, stances: Stances) -> Bool {
  @is_no_worse(theirs, stances) and not theirs.is_no_worse(self, stances)
}

fn is_next(samples: [Sample], stances: Stances, upper: Sample, lower: Sample) -> Bool {
  upper.outclasses(lower, stances)
    and not samples.any(
      middle => upper.outclasses(middle, stances) and middle.outclasses(lower, stances)
    )
}

// Flying isn't a number, and neither is the cost. Cycling is one if any card gives it an amount.
fn is_near_miss(samples: [Sample], stances: Stances, card: Sample, rival: Sample) -> Bool {
  is_number = [0, 1, 2, 3].map(
    at => card.amount(at, stances) is :number(_) and rival.amount(at, stances) is :number(_)
  )
  has_amounts = samples.any(sample => sample.cycling is :amount(_))
  hangs_on_one = rival.outclasses(Sample { ..card, attack: rival.attack }, stances)
    or (is_number[1] and rival.outclasses(Sample { ..card, health: rival.health }, stances))
    or (has_amounts
      and is_number[3]
      and rival.outclasses(Sample { ..card, cycling: rival.cycling }, stances))
  hangs_on_one and not samples.any(other => other.outclasses(card, stances))
}

fn check_against_model(samples: [Sample], stances: Stances) {
  ranking = rank(samples, stances)
  all: List<Size> = List.filled_by(samples.size, at => at)
  for at, card in samples {
    standing = ranking.standings[at]
    expect standing.is_unbeaten() == not samples.any(other => other.outclasses(card, stances))
    expect standing.above == all.filter(other => samples[other].outclasses(card, stances))
    expect standing.below == all.filter(other => card.outclasses(samples[other], stances))
    expect standing.twins == all.filter(other => {
      other != at
        and card.is_no_worse(samples[other], stances)
        and samples[other].is_no_worse(card, stances)
    })

    expect standing.nearly_above
      == all.filter(other => is_near_miss(samples, stances, card, samples[other]))
    expect ranking.nearly_below(at)
      == all.filter(other => is_near_miss(samples, stances, samples[other], card))
    expect ranking.just_above(at)
      == all.filter(other => is_next(samples, stances, samples[other], card))
    expect ranking.just_below(at)
      == all.filter(other => is_next(samples, stances, card, samples[other]))
  }
}

test "a ranking agrees with the model" (samples: List<Sample>, stances: Stances) {
  set_time_limit(120s)
  check_against_model(samples, stances)
}

test "every kind of cell and of keyword is ranked as the model says, under every stance" {
  set_time_limit(120s)
  var samples = List<Sample>()
  for generic in 0..2 {
    for health in [Cell.number(0), :number(1), :blank, :word, :ordered(0), :ordered(2)] {
      for cycling in [Cycling.missing, :bare, :amount(0), :amount(1), :amount(2)] {
        samples.push(Sample { generic, health, cycling })
      }
    }
  }

  check_against_model(samples, [:good, each(Stance.all), :good, each(Stance.all)])
}

test "both of two twins are just above a card, and a card beyond them isn't" {
  ranking = Ranking.new(sheet.read("name,attack\nLow,1\nTwin,2\nHigh,3\nOther twin,2"), [:good])
  expect ranking.just_above(0) == [1, 3] and ranking.just_below(2) == [1, 3]
  expect ranking.standings[0].above == [1, 2, 3] and ranking.standings[1].twins == [3]
}

const yeses: List<Text> = ["TRUE", "true", "yes", "Yes", " YES "]
const noes: List<Text> = ["FALSE", "False", "no", "NO", "", " "]

data Ticked { cost: Small, attack: Small, flies: Bool, spelling: u8 }

test "a column of yes and no gives every card the standing that a keyword would" (
  cards: List<Ticked>,
  on_attack: Stance,
) {
  var as_column = "name,cost,attack,flying\n", as_keyword = "name,cost,attack,keywords\n"
  for at, card in cards {
    start = "Card {at},{card.cost},{card.attack}"
    spellings = if card.flies { yeses } else { noes }
    as_column.add("{start},{spellings[card.spelling % spellings.size]}\n")
    as_keyword.add("{start},{if card.flies { "Flying" } else { "" }}\n")
  }

  // A keyword that no card has isn't a quality.
  stances: List<Stance> = [on_attack, each(Stance.all)]
  deck = sheet.read(as_keyword)
  expect Ranking.new(sheet.read(as_column), stances).standings
    == Ranking.new(deck, copy stances[..deck.qualities.size]).standings
}
