import ./sheet
import ./statements

test "the screen says which cards are outclassed" {
  deck = sheet.read("name,attack\nOgre,3\nImp,1\n")
  var app = App.new(deck, statements.read("source,quality,stance\ncolumn,attack,good\n"))
  var session = ui.Session.new((80, 24))
  frame = session.render((edit provider) => with ui.View = edit provider { show(edit app) })
  expect frame.text().lines().any(line => line.contains("Ogre") and line.contains("unbeaten"))
  expect frame.text().lines().any(line => line.contains("Imp") and line.contains("outclassed"))
}
