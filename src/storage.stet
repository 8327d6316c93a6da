// The designer's two files.
import io
import ./cards { Deck }
import ./sheet { Mistake }
import ./statements { Change, Statements }

pub data Files { cards: Path, qualities: Path }

pub data Trouble { message: Text }

fn mistake_in(path: Path, mistake: Mistake) -> Trouble {
  Trouble { message: "{path.display()}, {mistake.text()}" }
}

// A missing file of qualities means that none has been stated yet.
pub fn Files.load(self) -> (Deck, Statements) {
  (cards_text, qualities_text) = {
    (io.read_text(@cards), io.read_text(@qualities) catch io.Error { reason: :missing, .. } { "" })
  } catch e {
    fail Trouble { message: e.unquoted() }
  }

  deck = sheet.read(cards_text) catch e { fail mistake_in(@cards, e) }
  stated = statements.read(qualities_text) catch e { fail mistake_in(@qualities, e) }
  (deck, stated)
}

const time_to_wait_for_lock = 2s

// Changes one statement in the file as it is now, so that those made by hand or in another window
// are kept, and count toward a circle. Returns the change that would put the file back, or none if
// it already said this.
pub fn Files.save(self, change: Change) -> ignorable Change? {
  claim never uses files except [io.update]
  claim before io.update(path, _, _, _) { path == @qualities }
  claim succeeds == io.update returned _

  var reversal: Change? = none
  io.update(@qualities, wait: time_to_wait_for_lock, saved => {
    text = (saved else []).utf8() else fail io.error(@qualities, :not_utf8)
    var stated = statements.read(text)
    if stated.objection_to(change) is some(message) { fail Trouble { message } }
    reversal = stated.reversal_of(change)
    stated.apply(change)
    stated.to_csv().into_bytes()
  }) catch e {
    fail match e {
      io.Error(failure) => Trouble { message: failure.unquoted() }
      Trouble(trouble) => trouble
      Mistake(mistake) => mistake_in(@qualities, mistake)
    }
  }

  reversal
}
