// The designer's two files.
import io
import ./cards { Deck }
import ./csv_rows { Mistake }
import ./qualities_file
import ./sheet
import ./statements { Change, Statements }

pub data Files { cards: Path, qualities: Path }

pub data Trouble { message: Text }

// The file no longer has the statement that a change was meant to replace.
pub data ChangedElsewhere {}

fn mistake_in(path: Path, mistake: Mistake) -> Trouble {
  Trouble { message: "{path.display()}, {mistake.text()}" }
}

// A missing file of qualities means that none has been stated yet.
fn Files.qualities_text(self) -> Text {
  io.read_text(@qualities) catch io.Error { reason: :missing, .. } { "" }
}

pub fn Files.load(self) -> (Deck, Statements) {
  (cards_text, qualities_text) = (io.read_text(@cards), @qualities_text()) catch e {
    fail Trouble { message: e.unquoted() }
  }

  deck = sheet.read(cards_text) catch e { fail mistake_in(@cards, e) }
  stated = qualities_file.read(qualities_text) catch e { fail mistake_in(@qualities, e) }
  (deck, stated)
}

// Whether the file can be read, and says something else than this. Use it only where nothing will
// be saved, since this doesn't take the lock.
pub fn Files.contradict(self, change: Change) -> Bool {
  stated = qualities_file.read(@qualities_text()) catch _ { return false }
  not stated.agree_with(change)
}

const time_to_wait_for_lock = 2s

// Changes one statement in the file as it is now, so that those made by hand or in another window
// are kept, and count toward a circle. Returns the change that would put the file back, or none if
// it already said this. If the file doesn't say what's `expected`, or that's the change itself,
// it's left as it is.
pub fn Files.save(self, change: Change, expected: Change? = none) -> ignorable Change? {
  claim never uses files except [io.update]
  claim before io.update(path, _, _, _) { path == @qualities }
  claim succeeds == io.update returned _

  var reversal: Change? = none
  io.update(@qualities, wait: time_to_wait_for_lock, saved => {
    text = (saved else []).utf8() else fail io.error(@qualities, :not_utf8)
    var stated = qualities_file.read(text)
    if expected is some(earlier) and not stated.agree_with(earlier) { fail ChangedElsewhere {} }
    if expected == change and saved is some(bytes) { return copy bytes }
    if stated.objection_to(change) is some(message) { fail Trouble { message } }
    reversal = stated.reversal_of(change)
    stated.apply(change)
    qualities_file.write(stated).into_bytes()
  }) catch e {
    match e {
      io.Error(failure) => fail Trouble { message: failure.unquoted() }
      Mistake(mistake) => fail mistake_in(@qualities, mistake)
      Trouble(trouble) => fail trouble
      ChangedElsewhere(changed) => fail changed
    }
  }

  reversal
}
