import ./cost_notation { read_cost }

fn is_no_worse(ours: Str, theirs: Str) -> Bool {
  read_cost(ours).is_no_worse_than(read_cost(theirs))
}

test "a cost is better if it's smaller or easier to meet" {
  (better, worse) = each(
    ("", "1"),
    ("1R", "2R"),
    ("1R", "RR"),
    ("2", "RG"),
    ("(R/G)", "R"),
    ("1", "(R/G)"),
    ("(2/R)", "2"),
    ("(2/R)", "R"),
    ("1", "(2/R)"),
    ("(R/G)(R/G)", "RG"),
    ("(R/G)(G/B)", "G(R/B)"),
  )
  expect is_no_worse(better, worse) and not is_no_worse(worse, better)
}

test "a smaller cost isn't better if it needs something else" {
  (first, second) =
    each(("R", "G"), ("R", "5"), ("RR", "3R"), ("(R/G)", "(R/B)"), ("(3/R)", "2"), ("GGW", "GWW"))
  expect not is_no_worse(first, second) and not is_no_worse(second, first)
}

test "a choice that's repeated doesn't multiply the work" {
  expect read_cost("(R/G)".repeat(60)).ways.size == 61
}

expect read_cost("1(2/R)G").total() == 3

// The model tries every way of handing over the resources of a handful, one at a time.
type Resource = red | green | blue | unnamed
type Slot = anything | red | green | blue
type Choice = one(Slot) | two(Slot, Slot)
type Part = plain(Choice) | either(Choice, Choice)
type Written { parts: List<Part> } where parts.size <= 3

table Slot.text(self) -> Str {
  :anything => "1"
  :red      => "R"
  :green    => "G"
  :blue     => "B"
}

fn Choice.text(self) -> Text {
  match self {
    :one(slot) => slot.text()
    :two(:anything, :anything) => "2"
    :two(first, :anything) => "1{first.text()}"
    :two(first, second) => "{first.text()}{second.text()}"
  }
}

fn Part.choices(self) -> List<Choice> {
  match self {
    :plain(choice) => [choice]
    :either(first, second) => [first, second]
  }
}

fn Written.text(self) -> Text {
  @parts.map(part => "({part.choices().map(choice => choice.text()).join("/")})").join("")
}

// `handful` has a count for each Resource.
fn can_fill(handful: [Int; 4], slots: [Slot]) -> Bool {
  slot = slots.first() else return true
  Resource.all.any(resource => {
    var left = handful
    left[Int(resource)] -= 1
    left[Int(resource)] >= 0
      and (slot is :anything or slot.name == resource.name)
      and can_fill(left, slots[1..])
  })
}

fn can_pay(handful: [Int; 4], parts: [Part], slots: List<Slot> = []) -> Bool {
  part = parts.first() else return can_fill(handful, slots)
  part.choices().any(choice => match choice {
    :one(slot) => can_pay(handful, parts[1..], slots + [slot])
    :two(first, second) => can_pay(handful, parts[1..], slots + [first, second])
  })
}

// No Written takes more than six resources.
fn handfuls() -> List<[Int; 4]> {
  var all = List<[Int; 4]>()
  for red in 0..=6 {
    for green in 0..=6 - red {
      for blue in 0..=6 - red - green {
        for unnamed in 0..=6 - red - green - blue { all.push([red, green, blue, unnamed]) }
      }
    }
  }

  all
}

test "costs compare as they do when every handful is tried" (ours: Written, theirs: Written) {
  paying = handfuls().filter(handful => can_pay(handful, theirs.parts))
  expect is_no_worse(ours.text(), theirs.text())
    == paying.all(handful => can_pay(handful, ours.parts))
  expect paying.map(handful => handful.sum()).min() == read_cost(theirs.text()).total()
}
