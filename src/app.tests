// Plays whole sessions against a model, from the files and the keys to the counts that are drawn.
// The proofs cover the middle of that path, and neither end.
import io
import system { FakeDisk }
import ./driver { Driver, down, header, right, save_by_hand, saved, shows }
import ./compare { Stance }

with Fs, Disk = FakeDisk.new()

type Stat = attack | health

// With so few values, generated cards are often related.
type Small = Int where 0 <= it <= 2

// A card has an amount of each Stat.
type Stats = [Small; 2]

data Game { cards: List<Stats>, stances: [Stance; 2], columns: [Stat; 2] }

type Step =
  | state(Stat, Stance)
  | state_by_hand(Stat, Stance)
  | undo
  | add_card(Stats)
  | swap_columns
  | reload
  | restart

// A statement, and the stances that it replaced in the file and on the screen.
data Replaced { stat: Stat, stated: Stance, saved: Stance?, shown: Stance? }

type Steps = List<Step> where it.size <= 12

fn Game.cards_text(self) -> Text {
  var text = "name,{@columns.map(stat => stat.name).join(",")}\n"
  for at, card in @cards { text.add("C{at},{@amounts(card).join(",")}\n") }
  text
}

fn Game.amounts(self, card: Stats) -> List<Text> { @columns.map(stat => "{card[Int(stat)]}") }

fn Game.qualities_text(self) -> Text {
  "{header}column,attack,{@stances[0]}\ncolumn,health,{@stances[1]}\n"
}

fn Game.is_no_worse(self, ours: Stats, theirs: Stats) -> Bool {
  [0, 1].all(at => match @stances[at] {
    :good => ours[at] >= theirs[at]
    :bad | :price => ours[at] <= theirs[at]
    :different => ours[at] == theirs[at]
    :ignored => true
  })
}

fn Game.beats(self, ours: Stats, theirs: Stats) -> Bool {
  @is_no_worse(ours, theirs) and not @is_no_worse(theirs, ours)
}

data Counts { above: Int, nearly_above: Int, twins: Int, below: Int }

fn Game.counts(self, card: Stats) -> Counts {
  above = @cards.count(rival => @beats(rival, card))
  near =
    @cards.count(rival => @beats(rival, [rival[0], card[1]]) or @beats(rival, [card[0], rival[1]]))
  Counts {
    above,
    nearly_above: if above == 0 { near } else { 0 },
    twins: @cards.count(rival => @is_no_worse(rival, card) and @is_no_worse(card, rival)) - 1,
    below: @cards.count(rival => @beats(card, rival)),
  }
}

fn Game.tab_titles(self) -> Text {
  all = @cards.map(card => @counts(card))
  [
    "Unbeaten {all.count(counts => counts.above == 0)}",
    "Outclassed {all.count(counts => counts.above > 0)}",
    "Twins {all.count(counts => counts.twins > 0)}",
    "Near misses {all.count(counts => counts.nearly_above > 0)}",
    "All {all.size}",
  ].join(" ")
}

fn Game.row(self, at: Size) -> Text {
  Counts { above, nearly_above, twins, below } = @counts(@cards[at])
  var row = "C{at}"
  for (mark, count) in [("▲", above), ("△", nearly_above), ("=", twins), ("▼", below)] {
    if count > 0 { row.add(" {mark}{count}") }
  }

  for stat in @columns {
    if @stances[Int(stat)] is not :ignored { row.add(" {@cards[at][Int(stat)]}") }
  }

  row
}

fn start_on_all_cards() -> Driver {
  var driver = Driver.new(io.read_text("cards.csv"), saved())
  _ = driver.press(right.repeat(4))
  driver
}

test "the screen and the files agree with a model throughout a session" (steps: Steps) {
  set_time_limit(120s)
  var on_disk = Game {
    cards: [[2, 0], [1, 1], [1, 0]],
    stances: [:good, :good],
    columns: [:attack, :health],
  }

  io.save("cards.csv", on_disk.cards_text())
  save_by_hand(on_disk.qualities_text())
  var shown = copy on_disk, driver = start_on_all_cards(), past = List<Replaced>()
  for step in steps {
    match step {
      :state(stat, stance) => {
        _ = driver.press("s{if stat == shown.columns[0] { "" } else { down }}{stance.name[..1]}\r")
        (was_saved, was_shown) = (on_disk.stances[Int(stat)], shown.stances[Int(stat)])
        if was_saved != stance or was_shown != stance {
          past.push(Replaced {
            stat,
            stated: stance,
            saved: if was_saved == stance { none } else { was_saved },
            shown: was_shown,
          })
        }

        on_disk.stances[Int(stat)] = stance
        shown.stances[Int(stat)] = stance
      }
      :state_by_hand(stat, stance) => {
        on_disk.stances[Int(stat)] = stance
        save_by_hand(on_disk.qualities_text())
      }
      :undo => {
        is_skipped = past.last() is some(last) and on_disk.stances[Int(last.stat)] != last.stated
        answer = driver.press("su")
        expect answer.has("Nothing to undo.") == past.is_empty()
        expect shows(answer, "changed elsewhere") == is_skipped
        _ = driver.press("\r")
        if past.pop() is some(replaced) and not is_skipped {
          if replaced.saved is some(stance) { on_disk.stances[Int(replaced.stat)] = stance }
          if replaced.shown is some(stance) { shown.stances[Int(replaced.stat)] = stance }
        }
      }
      :add_card(card) => {
        on_disk.cards.insert(0, card)
        io.save("cards.csv", on_disk.cards_text())
      }
      :swap_columns => {
        on_disk.columns.reverse()
        io.save("cards.csv", on_disk.cards_text())
      }
      :reload => {
        _ = driver.press("r")
        shown = copy on_disk
        for edit replaced in past { replaced.shown = replaced.saved }
      }
      :restart => (shown, driver, past) = (copy on_disk, start_on_all_cards(), [])
    }

    screen = driver.press("")
    expect screen[0] == shown.tab_titles()
    expect screen[3..4 + shown.cards.size]
      == List.filled_by(shown.cards.size, at => shown.row(at)) + [""]
    expect saved() == on_disk.qualities_text()
    expect io.read_text("cards.csv") == on_disk.cards_text()
  }
}
