// The colors and marks that the screens share. Nothing is told by its color alone.
import extra/tui { Style }

pub const muted = Style { dim: true }
pub const heading = Style { bold: true }
pub const attention = Style { color: :yellow, bold: true }

// How another card is related to the one in question.
pub table Relation | mark: Str | style: Style {
  above            | "▲"       | Style { color: :red }
  twin             | "="       | Style { color: :cyan }
  below            | "▼"       | Style { color: :green }
}
