// The designer's two files.
import io
import ./cards { Deck }
import ./sheet { Mistake }
import ./statements { Statements }

pub data Files { cards: Path, qualities: Path }

pub data Trouble { message: Text }

fn mistake_in(path: Path, mistake: Mistake) -> Trouble {
  Trouble { message: "{path.display()}, {mistake.text()}" }
}

// A missing file of qualities means that none has been stated yet.
pub fn Files.load(self) -> (Deck, Statements) {
  (cards_text, qualities_text) = {
    (io.read_text(@cards), io.read_text(@qualities) catch io.Error { reason: :missing, .. } { "" })
  } catch e {
    fail Trouble { message: e.unquoted() }
  }

  deck = sheet.read(cards_text) catch e { fail mistake_in(@cards, e) }
  stated = statements.read(qualities_text) catch e { fail mistake_in(@qualities, e) }
  (deck, stated)
}
