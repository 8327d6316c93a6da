import io
import system { FakeDisk }
import /src/driver { Driver, down, escape, right }
import /src/sheet
import /src/statements

with Fs, Disk = FakeDisk.new()

const cards = """
  name,speed,flying,keywords
  Crawl,slow,yes,Plated
  Dash,+fast,no,Armor 2
  Odd,"now, or never",,
  Bare,,,
  """

// Nothing that's done on these cards can take one of these back.
const about_other_cards = """
  source,quality,stance
  column,size,order,small,large
  column,draw,blank,0
  keyword,Berserk,includes,keyword,Reckless

  """

const titles: List<Text> = ["column,speed", "column,flying", "keyword,Plated", "keyword,Armor"]

type Window = Int where 0 <= it <= 1
type Row = Int where 0 <= it <= 3
type Act = good | price | zero | toggle_word(Row) | move_word(Row) | drop_order | include(Row)

fn Act.keys(self) -> Text {
  match self {
    :good => "g"
    :price => "p"
    :zero => "z"
    :toggle_word(row) => "o{down.repeat(row)} \r"
    :move_word(row) => "o{down.repeat(row)}{right}\r"
    :drop_order => "ox"
    :include(row) => "n{down.repeat(row)} "
  }
}

// Whether the designer meant to change this row of the file.
fn Act.is_about(self, title: Str, line: Str) -> Bool {
  rest = line.strip_prefix("{title},") else return false
  match self {
    :good | :price => rest is "good" | "price"
    :zero => rest == "blank,0"
    :toggle_word(_) | :move_word(_) | :drop_order => rest.starts_with("order,")
    :include(_) => rest.starts_with("includes,")
  }
}

data Step { window: Window, reloads_first: Bool, quality: Row, act: Act }

type Steps = List<Step> where it.size <= 16

// A row may be saved with its cells in quotes, which these leave out.
fn saved_lines() -> Set<Text> {
  Set.of(sheet.read_rows(io.read_text("qualities.csv"), "source").map(row => row.cells.join(",")))
}

test "whatever two windows state, each save changes one row, and leaves a file that opens" (
  steps: Steps,
) {
  set_time_limit(120s)
  var windows = List.filled_by(2, _ => Driver.on_files(cards, about_other_cards))
  for step in steps {
    edit driver = windows[step.window]
    before = saved_lines()
    _ = driver.press("{escape}{escape}{if step.reloads_first { "r" } else { "" }}s")
    _ = driver.press("{down.repeat(step.quality)}{step.act.keys()}")

    after = saved_lines()
    for changed in [before.difference(after), after.difference(before)] {
      expect changed.size <= 1
      expect changed.all(line => step.act.is_about(titles[step.quality], line))
    }

    stated = statements.read(io.read_text("qualities.csv"))
    if step.reloads_first { expect driver.app.statements == stated }
  }
}
