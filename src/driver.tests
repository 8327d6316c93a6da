// What the tests share: sample files, and a Driver, which runs the view with no terminal.
import io
import extra/term_ui as ui
import extra/tui { Frame }
import ./app { App }
import ./pages
import ./qualities_file
import ./screens/look
import ./sheet
import ./storage { Files }
import ./view

pub const up = "\x1b[A"
pub const down = "\x1b[B"
pub const right = "\x1b[C"
pub const left = "\x1b[D"
pub const escape = "\x1b"

pub const sample_cards = """
  name,type,cost,attack,health,keywords,art
  Knight,Unit,1R,3,3,Armor 2,a
  Squire,Unit,1R,2,2,,b
  Page,Unit,RR,2,2,,c
  Copycat,Unit,RR,2,2,,d
  Peasant,Unit,2R,1,1,,e
  Wall,Unit,R(1),0,4,,f
  Spark,Spell,R,2,,,g
  """

pub const sample_qualities = """
  source,quality,stance
  column,type,different
  column,attack,good
  column,health,good
  column,art,ignored
  keyword,Armor,good
  """

// Two of these have a keyword with no amount, which the others give one.
pub const drafts = """
  name,cost,keywords
  Draft,1R,Cycling
  Sketch,1R,Cycling
  Cheap,1R,Cycling 1
  Dear,1R,Cycling 2
  """

// These have a column of yes and no.
pub const ticked_birds = "name,cost,flying\nHawk,1R,TRUE\nOwl,1R,Yes\nHen,1R,false\nEgg,1R,"

// The first line of a file of qualities.
pub const header = "source,quality,stance\n"

// Returns what the file of qualities holds now.
pub fn saved() -> Text { io.read_text("qualities.csv") }

// Replaces the file of qualities, without any window's knowing.
pub fn save_by_hand(qualities: Str) { io.save("qualities.csv", qualities) }

pub data Driver { app: App, session: ui.Session }

pub fn Driver.new(cards: Str = sample_cards, qualities: Str = sample_qualities) -> Driver {
  Driver {
    app: App.new(sheet.read(cards), qualities_file.read(qualities)),
    session: ui.Session.new((80, 24)),
  }
}

// `rows` is a file of qualities without its header.
pub fn Driver.stating(cards: Str, rows: Str) -> Driver { Driver.new(cards, "{header}{rows}") }

// Puts the files on the disk too, for a test that reloads or saves.
pub fn Driver.on_files(cards: Str, qualities: Str) -> Driver {
  io.save("cards.csv", cards)
  save_by_hand(qualities)
  Driver.new(cards, qualities)
}

pub fn Driver.render(edit self) -> Frame {
  files = Files { cards: "cards.csv", qualities: "qualities.csv" }
  @session.render((edit provider) => with ui.View = edit provider { view.show(edit @app, files) })
}

// Returns the lines of the screen after these keys, without borders or padding.
pub fn Driver.press(edit self, keys: Str) -> List<Text> {
  @session.send_keys(keys, uses_alt: false)
  @render().text().lines().map(line => line.replace("│", " ").words().list().join(" "))
}

pub fn screen_after(keys: Str) -> List<Text> {
  var driver = Driver.new()
  driver.press(keys)
}

// Returns a line for each card, with the rivals that its page lists, such as "Squire ▲Knight
// ▼Page".
pub fn Driver.rivals(self) -> List<Text> {
  cards = @app.ranking.deck.cards
  List.filled_by(cards.size, card => {
    var line = copy cards[card].name
    for rival in pages.Page.new(@app.ranking, card, none).rivals {
      line.add(" {look.mark(rival.relation)}{cards[rival.card].name}")
    }

    line
  })
}

// Returns the names of the cards that nothing beats.
pub fn Driver.unbeaten(self) -> List<Text> {
  @app.cards_in(:unbeaten).map(card => @app.ranking.deck.cards[card].name)
}

pub fn shows(screen: [Text], text: Str) -> Bool { screen.any(line => line.contains(text)) }
