test "one cost can be written in several ways" {
  (first, second) = each(
    ("2RR", `{2}{R}{R}`),
    ("2RR", "R(1)R(1)"),
    ("", "0"),
    ("12", "(6)(6)"),
    ("1(R/G)", "(1G/1R)"),
    ("(R/G)1", "(1G/1R)"),
    (`{2}{G}{1}{W}`, "3GW"),
  )
  expect read_cost(first).is_no_worse_than(read_cost(second))
  expect read_cost(second).is_no_worse_than(read_cost(first))
}

test "each capital letter is a resource of its own" {
  letters = "ABCDEFGHIJKLMNOPQRSTUVWXYZ".char_list()
  for ours in letters {
    expect letters.filter(theirs => read_cost("{ours}").is_no_worse_than(read_cost("{theirs}")))
      == [ours]
  }
}

test "a cost that could be misread is refused" {
  expect read_cost(each("2 GOLD", "2r", "-1", "1.5", "R)", "((R))", "é")) fails :stray_character
}

expect read_cost("1R/G") fails :bare_choice
expect read_cost("(R/G") fails :unclosed
expect read_cost(`(R/G}`) fails :unclosed
expect read_cost("(R/)") fails :empty_choice
expect read_cost("()") fails :empty_choice
expect read_cost("4294967296") fails :too_large
expect read_cost("99999999999999999999999") fails :too_large
expect read_cost("4294967295(4294967295)").total() == 8589934590

test "any text is read or refused" (text: Text) {
  _ = read_cost(text) catch _ {}
}

// One way to pay, as the designer means it: some of anything, and some of two or more named kinds.
// With one kind, a count before it looks like any other number, which README.md warns of.
type Count = Int where 1 <= it <= 12
data Demand { letter: costs.Letter, count: Count }
data Meant { anything: Count?, demands: List<Demand> } where 2 <= demands.size <= 4

// GGW, 2G1W and G2W1.
type Habit = repeats_letters | counts_before | counts_after

fn Meant.text(self, habit: Habit) -> Text {
  var text = @anything.map(count => "{count}") else ""
  for demand in @demands {
    letter = "{Char('A' + u8(demand.letter))}"
    text.add(match habit {
      :repeats_letters => letter.repeat(demand.count)
      :counts_before => "{demand.count}{letter}"
      :counts_after => "{letter}{demand.count}"
    })
  }

  text
}

test "any part of a cost is read as it was meant, or else the cost is refused" (meant: Meant) {
  habit = each(Habit.all)
  (pattern, symbol, choice) =
    each(("_", 0, 0), (`{_}`, 0, 0), ("(_/R)", 0, 0), ("R(1/_)2", 1, 1), ("(R/G)_", 1, 0))
  cost = read_cost(pattern.replace("_", meant.text(habit))) catch _ {
    expect habit is not :repeats_letters
    return
  }

  bundle = cost.symbols[symbol].choices[choice]
  expect bundle.size == (meant.anything else 0) + meant.demands.sum(demand => demand.count)
  for letter, count in bundle.named {
    expect count
      == meant.demands.filter(demand => demand.letter == letter).sum(demand => demand.count)
  }
}
