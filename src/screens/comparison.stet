// Two cards side by side, with a line for each respect.
import extra/term_ui as ui
import extra/tui { Style }
import /src/cards { Card, Entry, Quality, Source, number_text }
import /src/compare {
  Stance, Verdict, judge_card, judge_cost, judge_value, number_in, saving_number,
}
import /src/pages { Relation, Rival }
import /src/ranking { Ranking }
import ./look

// What one card has in one respect, and how that compares with the other card.
data Side { text: Text, verdict: Verdict }

table sign(verdict: Verdict) -> Str {
  :better    => "+"
  :same      => " "
  :worse     => "-"
  :different => "≠"
}

table style_of(verdict: Verdict) -> Style {
  :better    => Style { color: :green, bold: true }
  :same      => Style {}
  :worse     => Style { color: :red }
  :different => Style { color: :cyan }
}

// With no rival, this shows the card by itself.
pub fn show(ranking: Ranking, card: Size, rival: Rival?) {
  var cards: List<Card> = [ranking.deck.cards[card]]
  if rival is some(other) {
    cards.push(ranking.deck.cards[other.card])
    ui.text(conclusion(ranking, cards[0], cards[1], other.relation), style: look.heading)
    ui.separator()
  }

  line("", look.heading, sides(cards, (ours, _) => Side { text: ours.name, verdict: :same }))
  line("cost", Style {}, sides(cards, (ours, theirs) => Side {
    text: if ours.cost_text.is_empty() { "0" } else { ours.cost_text },
    verdict: judge_cost(ours.cost, theirs.cost),
  }))

  for at, quality in ranking.deck.qualities {
    if cards.all(shown => is_absent(shown.entries[at])) { continue }
    stance = ranking.stances[at]
    line(quality.name, Style { dim: stance is :ignored }, sides(cards, (ours, theirs) => Side {
      text: describe(ours.entries[at], quality.source, stance, ranking.deck.qualities),
      verdict: judge_value(stance, ours.entries[at].value, theirs.entries[at].value),
    }))
  }
}

fn is_absent(entry: Entry) -> Bool { not entry.has_text() and entry.origin is :written }

// Says what a card has, what that counts as if it's something else, and where it comes from.
fn describe(entry: Entry, source: Source, stance: Stance, qualities: [Quality]) -> Text {
  text = match source {
    :column => describe_cell(entry)
    :keyword => describe_keyword(entry, stance)
  }

  if entry.origin is :included_in(whole) { "{text}, from {qualities[whole].name}" } else { text }
}

fn describe_cell(entry: Entry) -> Text {
  match entry.origin {
    :written => if entry.has_text() { entry.text } else { "none" }
    :blank_as_zero => "blank, as 0"
    :included_in(_) => if entry.has_text() { "{entry.text}, but yes" } else { "yes" }
  }
}

fn describe_keyword(entry: Entry, stance: Stance) -> Text {
  match (entry.value, number_in(stance, entry.value)) {
    (:number(amount), _) => number_text(amount)
    (:bare, some(counted)) if entry.has_text() => "no amount, as {number_text(counted)}"
    (:bare, some(counted)) => number_text(counted)
    (:bare, none) => "no amount"
    (:keyword(true), _) => "yes"
    else => "none"
  }
}

// Describes each of two cards against the other, or a single card against itself.
fn sides(cards: [Card], side_of: fn(Card, Card) -> Side) -> List<Side> {
  List.filled_by(cards.size, at => side_of(cards[at], cards[cards.size - 1 - at]))
}

fn line(title: Str, plain: Style, shown: [Side]) {
  ui.row(() => {
    ui.text(title, style: Style { dim: plain.dim }, width: :weighted(3))
    for side in shown {
      style = if side.verdict is :same { plain } else { style_of(side.verdict) }
      ui.label(" {sign(side.verdict)} ", style: style)
      ui.text(side.text, style: style, width: :weighted(4))
    }
  })
}

fn conclusion(ranking: Ranking, ours: Card, theirs: Card, relation: Relation) -> Text {
  if relation is :nearly_above { return near_miss(ranking, ours, theirs) }
  if relation is :nearly_below { return near_miss(ranking, theirs, ours) }
  match judge_card(ranking.stances, ours, theirs) {
    :better => "{ours.name} outclasses {theirs.name}."
    :worse => "{theirs.name} outclasses {ours.name}."
    :same => "They are twins."
    :different => "Neither outclasses the other."
  }
}

fn near_miss(ranking: Ranking, saved: Card, rival: Card) -> Text {
  at = saving_number(ranking.stances, saved, rival) else panic("a near miss has a saving number")
  quality = ranking.deck.qualities[at].name
  "Near miss: only {quality} keeps {saved.name} from being outclassed by {rival.name}."
}
