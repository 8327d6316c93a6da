// The designer's two files.
import io
import ./cards { Deck }
import ./csv_rows { Mistake }
import ./qualities_file
import ./sheet
import ./statements { Change, Statements }

pub data Files { cards: Path, qualities: Path }

pub data Trouble { message: Text }

// What a window asks of the file of qualities, which a person or another window may have changed.
pub type Request =
  // Make the change, whatever the file says on its subject.
  | put(Change)
  // Make the change, but only if the file still says what's expected.
  | replace(expected: Change, change: Change)
  // Make sure that the file still says this, and leave its text alone.
  | confirm(Change)

// Returns what the file says once the request has succeeded.
pub fn Request.change(self) -> Change {
  match self {
    :put(change) | :replace(_, change) | :confirm(change) => change
  }
}

fn Request.is_out_of_date(self, in_file: Statements) -> Bool {
  match self {
    :put(_) => false
    :replace(expected, _) | :confirm(expected) => not in_file.agree_with(expected)
  }
}

// A request was out of date, so the file was left as it was.
pub data ChangedElsewhere {}

// What a request that succeeded did to the file.
pub type Effect = replaced(earlier: Change) | already_there

fn mistake_in(path: Path, mistake: Mistake) -> Trouble {
  Trouble { message: "{path.display()}, {mistake.text()}" }
}

// A missing file of qualities means that none has been stated yet.
fn Files.qualities_text(self) -> Text {
  io.read_text(@qualities) catch io.Error { reason: :missing, .. } { "" }
}

pub fn Files.load(self) -> (Deck, Statements) {
  (cards_text, qualities_text) = (io.read_text(@cards), @qualities_text()) catch e {
    fail Trouble { message: e.unquoted() }
  }

  deck = sheet.read(cards_text) catch e { fail mistake_in(@cards, e) }
  stated = qualities_file.read(qualities_text) catch e { fail mistake_in(@qualities, e) }
  (deck, stated)
}

pub type Finding = as_expected | changed_elsewhere | unreadable

// Says what a request would find, without making it. This takes no lock, so `save` checks again.
pub fn Files.peek(self, request: Request) -> Finding {
  stated = qualities_file.read(@qualities_text()) catch _ { return :unreadable }
  if request.is_out_of_date(stated) { :changed_elsewhere } else { :as_expected }
}

const time_to_wait_for_lock = 2s

// Carries out a request on the file as it is now, so that statements made by hand or in another
// window are kept, and count toward a circle. Any request that succeeds makes a missing file.
pub fn Files.save(self, request: Request) -> ignorable Effect {
  claim never uses files except [io.update]
  claim before io.update(path, _, _, _) { path == @qualities }
  claim succeeds == io.update returned _

  change = request.change()
  var effect = Effect.already_there
  io.update(@qualities, wait: time_to_wait_for_lock, saved => {
    text = (saved else []).utf8() else fail io.error(@qualities, :not_utf8)
    var stated = qualities_file.read(text)
    if request.is_out_of_date(stated) { fail ChangedElsewhere {} }
    if request is :confirm(_) and saved is some(bytes) { return copy bytes }
    if stated.objection_to(change) is some(message) { fail Trouble { message } }

    effect = if stated.agree_with(change) {
      :already_there
    } else {
      :replaced(stated.on_subject_of(change))
    }

    stated.apply(change)
    qualities_file.write(stated).into_bytes()
  }) catch e {
    match e {
      io.Error(failure) => fail Trouble { message: failure.unquoted() }
      Mistake(mistake) => fail mistake_in(@qualities, mistake)
      Trouble(trouble) => fail trouble
      ChangedElsewhere(changed) => fail changed
    }
  }

  effect
}
