import ./sheet

test "the screen lists the cards and the keys" {
  var app = App.new(sheet.read("name,type\nOgre,Unit\n")), session = ui.Session.new((80, 24))
  frame = session.render((edit provider) => with ui.View = edit provider { show(edit app) })
  expect frame.text().contains("Ogre") and frame.text().contains("quit")
}
