// The colors, marks and last line that the screens share. Nothing is told by its color alone.
import extra/term_ui as ui
import extra/tui { Style }
import /src/pages { Relation }

pub const muted = Style { dim: true }
pub const heading = Style { bold: true }
pub const attention = Style { color: :yellow, bold: true }

pub table mark(relation: Relation) -> Str {
  :above        => "▲"
  :twin         => "="
  :below        => "▼"
  :nearly_above => "△"
  :nearly_below => "▽"
  :pinned       => "*"
}

pub table style(relation: Relation) -> Style {
  :above                         => Style { color: :red }
  :twin                          => Style { color: :cyan }
  :below                         => Style { color: :green }
  :nearly_above or :nearly_below => Style { color: :yellow }
  :pinned                        => Style { color: :magenta }
}

pub fn notice_or_keys(notice: Str) {
  if notice.is_empty() { ui.key_help() } else { ui.text(notice, style: attention) }
}
