test "one cost can be written in several ways" {
  (first, second) =
    each(("2RR", `{2}{R}{R}`), ("2RR", "R1R1"), ("", "0"), ("12", "(6)(6)"), ("1(R/G)", "(1G/1R)"))
  expect read_cost(first).is_no_worse_than(read_cost(second))
  expect read_cost(second).is_no_worse_than(read_cost(first))
}

test "each capital letter is a resource of its own" {
  letters = "ABCDEFGHIJKLMNOPQRSTUVWXYZ".char_list()
  for ours in letters {
    expect letters.filter(theirs => read_cost("{ours}").is_no_worse_than(read_cost("{theirs}")))
      == [ours]
  }
}

test "a cost that could be misread is refused" {
  expect read_cost(each("2 GOLD", "2r", "-1", "1.5", "R)", "((R))", "é")) fails :stray_character
}

expect read_cost("1R/G") fails :bare_choice
expect read_cost("(R/G") fails :unclosed
expect read_cost(`(R/G}`) fails :unclosed
expect read_cost("(R/)") fails :empty_choice
expect read_cost("()") fails :empty_choice
expect read_cost("4294967296") fails :too_large
expect read_cost("99999999999999999999999") fails :too_large
expect read_cost("4294967295(4294967295)").total() == 8589934590

test "any text is read or refused" (text: Text) {
  _ = read_cost(text) catch _ {}
}
