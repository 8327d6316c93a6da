import ./sheet

const deck_text = "name,type,cost\nOgre,Unit,1R\nImp,unit,R1\nRelic,,\nBolt,Spell,(2/R)G\n"

test "each type is offered once" {
  expect type_choices(sheet.read(deck_text)).map(choice => choice.title())
    == ["any", "Unit", "(none)", "Spell"]
}

test "costs are offered under their totals, once however they're written" {
  expect cost_choices(sheet.read(deck_text)).map(choice => choice.title())
    == ["any", "0 in all", "0", "2 in all", "1R", "(2/R)G"]
}
