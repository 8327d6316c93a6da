import ./drawn_changes { Drawn }
import ./driver { header }
import ./qualities_file { read, write }

test "a column and a keyword with one name are stated apart, in any case" {
  statements = read("Source,Quality,Stance\ncolumn,range,Good\nkeyword,RANGE,bad\n")
  expect statements.stance_on(Quality { source: :column, name: "Range" }) == :good
  expect statements.stance_on(Quality { source: :keyword, name: "Range" }) == :bad
}

test "a quality that isn't stated is simply different" {
  flying = Quality { source: :keyword, name: "Flying" }
  expect read("").stated(flying) is none and read("").stance_on(flying) == :different
}

// Returns the rows of the file, whatever their order.
fn Statements.rows(self) -> Set<Text> { Set.of(write(self).lines().map(line => copy line)) }

test "only a new statement changes a row, and what it replaced puts every row back" (
  changes: List<Drawn>,
) {
  names: List<Text> = ["a", "b", "c", "d"]
  var statements = Statements.new()
  for drawn in changes {
    change = drawn.change(names)
    if statements.objection_to(change) is not none { continue }
    before = statements.rows()
    (is_repeated, back) = (statements.agree_with(change), statements.on_subject_of(change))
    statements.apply(change)
    expect is_repeated == (statements.rows() == before)

    expect statements.objection_to(back) is none
    var undone = copy statements
    undone.apply(back)
    expect undone.rows() == before
  }
}

test "a stance that only spells the name in another case changes nothing" {
  statements = read("{header}column,ATTACK,good")
  expect statements.agree_with(:stance(Quality { source: :column, name: "attack" }, :good))
}
