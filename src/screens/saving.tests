// Windows that share their files make any statements, undos and reloads.
import system { FakeDisk }
import /src/csv_rows { read_rows }
import /src/driver { Driver, down, escape, right, saved }
import /src/qualities_file

with Fs, Disk = FakeDisk.new()

const mixed_cards = """
  name,speed,flying,keywords
  Crawl,slow,yes,Plated
  Dash,+fast,no,Armor 2
  Odd,"now, or never",,
  Bare,,,
  """

// Nothing that's done on these cards can take one of these back.
const about_other_cards = """
  source,quality,stance
  column,size,order,small,large
  column,draw,blank,0
  keyword,Berserk,includes,keyword,Reckless

  """

const titles: List<Text> = ["column,speed", "column,flying", "keyword,Plated", "keyword,Armor"]

type Window = Int where 0 <= it <= 1
type Row = Int where 0 <= it <= 3

type Act =
  | good
  | price
  | zero
  | toggle_word(Row)
  | move_word(Row)
  | drop_order
  | include(Row)
  | undo

fn Act.keys(self) -> Text {
  match self {
    :good => "g"
    :price => "p"
    :zero => "z"
    :toggle_word(row) => "o{down.repeat(row)} \r"
    :move_word(row) => "o{down.repeat(row)}{right}\r"
    :drop_order => "ox"
    :include(row) => "n{down.repeat(row)} "
    :undo => "u"
  }
}

// Starts from any screen.
fn Act.play(self, edit driver: Driver, quality: Row = 0) {
  _ = driver.press("{escape}{escape}s{down.repeat(quality)}{@keys()}")
}

// Whether the designer meant to change this row of the file.
fn Act.is_about(self, title: Str, line: Str) -> Bool {
  rest = line.strip_prefix("{title},") else return false
  match self {
    :good | :price => rest is "good" | "price"
    :zero => rest == "blank,0"
    :toggle_word(_) | :move_word(_) | :drop_order => rest.starts_with("order,")
    :include(_) => rest.starts_with("includes,")
    :undo => false
  }
}

data Step { window: Window, reloads_first: Bool, quality: Row, act: Act }

type Steps = List<Step> where it.size <= 16

// Opens the windows on the same files, and hands `play` each step with its window, which has
// reloaded if the step says so. Returns the windows as they end up.
fn replay<E>(
  steps: [Step],
  window_count: Size = 2,
  play: fn(edit Driver, Step) fails E,
) -> ignorable List<Driver> {
  var windows = List.filled_by(window_count, _ => Driver.on_files(mixed_cards, about_other_cards))
  for step in steps {
    edit driver = windows[step.window % window_count]
    if step.reloads_first { _ = driver.press("{escape}{escape}r") }
    play(edit driver, step)
  }

  windows
}

// A row may be saved with its cells in quotes, which these leave out.
fn lines_in(text: Str) -> Set<Text> {
  Set.of(read_rows(text, "source").map(row => row.cells.join(",")))
}

test "whatever two windows state, each save changes one row, and leaves a file that opens" (
  steps: Steps,
) {
  set_time_limit(120s)
  var before = lines_in(about_other_cards), played = List<Step>()
  replay(steps, (edit driver, step) => {
    step.act.play(edit driver, step.quality)

    // An undo is about one of the same window's earlier steps.
    meant: List<Step> = if step.act is :undo {
      played.filter(earlier => earlier.window == step.window)
    } else {
      [step]
    }

    after = lines_in(saved())
    for changed in [before.difference(after), after.difference(before)] {
      expect changed.size <= 1
      expect changed.all(line => meant.any(one => one.act.is_about(titles[one.quality], line)))
    }

    stated = qualities_file.read(saved())
    if step.reloads_first { expect driver.app.statements == stated }
    before = after
    played.push(step)
  })
}

// What an undo has to put back.
data Situation { rows: Set<Text>, rivals: List<Text> }

fn situation_of(driver: Driver) -> Situation {
  Situation { rows: lines_in(saved()), rivals: driver.rivals() }
}

test "one window's undos retrace its statements to the start, whatever it reloads" (steps: Steps) {
  set_time_limit(120s)
  var past = List<Situation>()
  var windows = replay(steps, window_count: 1, (edit driver, step) => {
    before = situation_of(driver)
    step.act.play(edit driver, step.quality)
    if step.act is :undo {
      expected = past.pop() else before
      expect situation_of(driver) == expected
    } else if situation_of(driver) != before {
      past.push(before)
    }
  })

  edit driver = windows[0]
  for expected in reverse past {
    Act.undo.play(edit driver)
    expect situation_of(driver) == expected
  }

  expect driver.press("{escape}{escape}su").last() == "Nothing to undo."
}

test "a statement and its undo lose nothing, whatever another window saved before" (steps: Steps) {
  set_time_limit(120s)
  replay(steps, (edit driver, step) => {
    (before, count) = (situation_of(driver), driver.app.history.undos.size)
    step.act.play(edit driver, step.quality)
    if step.act is :undo { return }
    if driver.app.history.undos.size > count { Act.undo.play(edit driver) }
    expect situation_of(driver) == before

    // State it again, for the later steps to meet.
    step.act.play(edit driver, step.quality)
  })
}

const speed = Quality { source: :column, name: "speed" }

fn saved_order() -> List<Text> { qualities_file.read(saved()).order_of(speed) }

test "an order is saved just as it's shown, and only over the one that the window showed" (
  steps: Steps,
) {
  set_time_limit(120s)
  replay(steps, (edit driver, step) => {
    (file, before) = (saved(), driver.app)
    is_stale = before.statements.order_of(speed) != saved_order()
    step.act.play(edit driver)
    if step.act is not :toggle_word(_) | :move_word(_) | :drop_order { return }

    expect driver.app.notice.contains("changed elsewhere") == is_stale
    if is_stale {
      expect saved() == file and driver.app.statements == before.statements
      expect driver.app.history.undos.size == before.history.undos.size
    } else {
      expect saved_order() == driver.app.statements.order_of(speed)
    }
  })
}

// The rows of a file, by the stance, order, z or inclusion that each is about.
type Rows = Map<Text, Text>

fn rows_in(text: Str) -> Rows {
  Map.of(read_rows(text, "source"), row => {
    naming_cells = match row.cells[2] {
      "includes" => 5
      "order" | "blank" => 3
      else => 2
    }

    (row.cells[..naming_cells].join(","), row.cells.join(","))
  })
}

data Held { file: Rows, window: Rows }

fn held_by(driver: Driver) -> Held {
  Held { file: rows_in(saved()), window: rows_in(qualities_file.write(driver.app.statements)) }
}

fn changed_subject(before: Rows, after: Rows) -> Text? {
  (before.keys() + after.keys()).first_where(key => before.get(key) != after.get(key))
}

fn put_back(edit rows: Rows, subject: Str, earlier: Rows) {
  if earlier.get(subject) is some(row) {
    rows[subject] = row
  } else {
    _ = rows.swap_remove(subject)
  }
}

data Made { subject: Text, before: Held, after: Held, is_reloaded: Bool = false }

fn check_undo(edit driver: Driver, edit past: List<Made>) {
  var expected = held_by(driver)
  Act.undo.play(edit driver)
  if past.pop() is some(made) {
    Made { subject, before, after, is_reloaded } = made
    is_as_left = expected.file.get(subject) == after.file.get(subject)
    expect driver.app.notice.contains("changed elsewhere") == not is_as_left
    if driver.app.notice.contains("makes a circle") {
      past.push(made)
    } else if is_as_left {
      put_back(edit expected.file, subject, before.file)
      if not is_reloaded {
        put_back(edit expected.window, subject, before.window)
      } else if before.file != after.file {
        put_back(edit expected.window, subject, before.file)
      }
    }
  }

  expect held_by(driver) == expected
}

test "whatever two windows do, an undo replaces only what its statement left" (steps: Steps) {
  set_time_limit(120s)
  var pasts = List.filled(2, List<Made>())
  var windows = replay(steps, (edit driver, step) => {
    edit past = pasts[step.window]
    if step.reloads_first {
      for edit made in past { made.is_reloaded = true }
    }

    if step.act is :undo { return check_undo(edit driver, edit past) }

    before = held_by(driver)
    step.act.play(edit driver, step.quality)
    after = held_by(driver)
    changed =
      changed_subject(before.file, after.file) else changed_subject(before.window, after.window)
    if changed is some(subject) { past.push(Made { subject, before, after }) }
  })

  for window in 0..2 {
    for _ in 0..pasts[window].size { check_undo(edit windows[window], edit pasts[window]) }
  }
}
