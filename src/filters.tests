import ./cost_notation { read_cost }
import ./sheet

const deck_text = "name,type,cost\nOgre,Unit,1R\nImp,unit,R(1)\nRelic,,\nBolt,Spell,(2/R)G\n"

test "each type is offered once" {
  expect type_choices(sheet.read(deck_text)).map(choice => choice.title())
    == ["any", "Unit", "(none)", "Spell"]
}

test "costs are offered under their totals, once however they're written" {
  expect cost_choices(sheet.read(deck_text)).map(choice => choice.title())
    == ["any", "0 in all", "0", "2 in all", "1R", "(2/R)G"]
}

fn names_passing(filter: Filter) -> List<Text> {
  sheet.read(deck_text).cards.filter(card => filter.accepts(card)).map(card => card.name)
}

fn exactly(cost: Str) -> Criterion { :of_cost(read_cost(cost), cost) }

test "a type is matched whole, in any case, and a blank is a type of its own" {
  expect names_passing(Filter { by_type: :of_type("UNIT") }) == ["Ogre", "Imp"]
  expect names_passing(Filter { by_type: :of_type("Uni") }).is_empty()
  expect names_passing(Filter { by_type: :of_type("") }) == ["Relic"]
}

test "a cost is matched by what pays for it, and not by how it's written" {
  expect names_passing(Filter { by_cost: :of_total(2) }) == ["Ogre", "Imp", "Bolt"]
  expect names_passing(Filter { by_cost: :of_total(3) }).is_empty()
  expect names_passing(Filter { by_cost: exactly("(1R/RR)") }) == ["Ogre", "Imp"]
  expect names_passing(Filter { by_cost: exactly(each("2", "RR")) }).is_empty()
  expect names_passing(Filter { by_cost: exactly("(0/R)") }) == ["Relic"]
}

test "a card has to meet every part of a filter" {
  filter = Filter { by_type: :of_type("Unit"), by_cost: :of_total(2), search: "o" }
  expect names_passing(filter) == ["Ogre"]
}
