// What the designer has stated about each quality: stances, orders, zeros and inclusions.
import graph
import unicode
import ./cards { Quality, QualityKey }
import ./compare { Stance }

data StatedStance { quality: Quality, stance: Stance }

// A column's words, from least to most. Some of them may be on no card.
data Order { column: Quality, words: List<Text> }

// A card that has `whole` has `part` too.
pub data Inclusion { whole: Quality, part: Quality }

// Something that the designer states, changes or takes back.
pub type Change =
  | stance(Quality, Stance?)
  // With no words, the column has no order.
  | order(Quality, words: List<Text>)
  | blanks(Quality, are_zero: Bool)
  | inclusion(Inclusion, holds: Bool)

// Returns the quality on whose row the statement is made and shown.
pub fn Change.quality(self) -> Quality {
  match self {
    :stance(quality, _) | :order(quality, _) | :blanks(quality, _) => quality
    :inclusion(inclusion, _) => inclusion.whole
  }
}

// These may cover qualities that no card has any longer.
pub type Statements {
  stances: Map<QualityKey, StatedStance> = Map(),
  orders: Map<QualityKey, Order> = Map(),
  // The columns whose blanks count as 0.
  zeros: Map<QualityKey, Quality> = Map(),
  // These are by the key of the whole, and never form a circle.
  inclusions: Map<QualityKey, List<Inclusion>> = Map(),
}

pub fn Statements.new() -> Statements {
  claim every quality: Quality { result.stated(quality) is none }

  Statements {}
}

pub fn Statements.stated(self, quality: Quality) -> Stance? { @stances.get(quality.key())?.stance }

// Until the designer speaks, a quality is simply different, which condemns no card.
pub fn Statements.stance_on(self, quality: Quality) -> Stance { @stated(quality) else :different }

pub fn Statements.set_stance(edit self, quality: Quality, stance: Stance) {
  claim every other: Quality {
    @stated(other)
      == if other.is_same_as(quality) { some(stance) } else { (old self).stated(other) }
  }

  @stances[quality.key()] = StatedStance { quality, stance }
}

// This is empty if the column has no order.
pub fn Statements.order_of(self, column: Quality) -> List<Text> {
  @orders.get(column.key())?.words else []
}

fn Statements.set_order(edit self, column: Quality, words: [Text]) {
  if words.is_empty() {
    @orders.retain((key, _) => key != column.key())
  } else {
    @orders[column.key()] = Order { column, words }
  }
}

pub fn Statements.counts_blanks_as_zero(self, column: Quality) -> Bool { @zeros.has(column.key()) }

// Returns what a quality is stated to include, without what those include in turn.
pub fn Statements.parts_of(self, whole: QualityKey) -> List<Quality> {
  inclusions = @inclusions.get(whole) else return []
  inclusions.map(inclusion => inclusion.part)
}

pub fn Statements.includes(self, whole: Quality, part: Quality) -> Bool {
  inclusions = @inclusions.get(whole.key()) else return false
  inclusions.any(stated => stated.part.key() == part.key())
}

fn Statements.add_inclusion(edit self, inclusion: Inclusion) {
  if @leads_to(inclusion.part, inclusion.whole) { panic("a circle is refused before it's stated") }
  if @includes(inclusion.whole, inclusion.part) { return }
  @inclusions.get_or_insert(inclusion.whole.key(), []).push(inclusion)
}

fn Statements.remove_inclusion(edit self, inclusion: Inclusion) {
  edit stated = @inclusions.get(inclusion.whole.key()) else return
  stated.retain(other => other.part.key() != inclusion.part.key())
  @inclusions.retain((_, left) => not left.is_empty())
}

fn Statements.leads_to(self, start: Quality, goal: Quality) -> Bool {
  graph.reachable([start.key()], key => @parts_of(key).map(part => part.key())).has(goal.key())
}

// A change is refused if it would make a circle. This returns the reason, which names that.
pub fn Statements.objection_to(self, change: Change) -> Text? {
  :inclusion(Inclusion { whole, part }, true) = change else return none
  if not @leads_to(part, whole) { return none }

  var reason = "{whole.name} includes {part.name}", step = part
  while step.key() != whole.key() {
    step = @parts_of(step.key()).first_where(next => @leads_to(next, whole))
      else panic("each step of a circle leads on")
    reason.add(", which includes {step.name}")
  }

  "this makes a circle: {reason}"
}

// The caller has to ask `objection_to` first.
pub fn Statements.apply(edit self, change: Change) {
  // A change loses no other statement. `App.state` claims the same of the stances.
  claim every key: QualityKey {
    (change is :order(column, _) and column.key() == key)
      or @orders.get(key) == (old @orders).get(key)
  }

  // An order is kept just as it's given, so no rank is made up.
  claim if change is :order(column, words) { @order_of(column) == words }

  claim every other: Quality {
    @counts_blanks_as_zero(other)
      == if change is :blanks(column, are_zero) and other.is_same_as(column) {
        are_zero
      } else {
        (old self).counts_blanks_as_zero(other)
      }
  }

  claim every other: Inclusion {
    @includes(other.whole, other.part)
      == if change is :inclusion(inclusion, holds)
          and other.whole.is_same_as(inclusion.whole)
          and other.part.is_same_as(inclusion.part) {
            holds
          } else {
            (old self).includes(other.whole, other.part)
          }
  }

  match change {
    :stance(quality, some(stance)) => @set_stance(quality, stance)
    :stance(quality, none) => @stances.retain((key, _) => key != quality.key())
    :order(column, words) => @set_order(column, words)
    :blanks(column, true) => @zeros[column.key()] = column
    :blanks(column, false) => @zeros.retain((key, _) => key != column.key())
    :inclusion(inclusion, true) => @add_inclusion(inclusion)
    :inclusion(inclusion, false) => @remove_inclusion(inclusion)
  }
}

// Whether these already say what a change would state.
pub fn Statements.agree_with(self, change: Change) -> Bool {
  match change {
    :stance(quality, stance) => @stated(quality) == stance
    :order(column, words) => keys_of(@order_of(column)) == keys_of(words)
    :blanks(column, are_zero) => @counts_blanks_as_zero(column) == are_zero
    :inclusion(inclusion, holds) => @includes(inclusion.whole, inclusion.part) == holds
  }
}

fn keys_of(words: [Text]) -> List<Text> { words.map(word => unicode.name_key(word)) }

// Returns what these say of the stance, order, zero or inclusion that a change is about. Applying
// that after the change puts it back.
pub fn Statements.on_subject_of(self, change: Change) -> Change {
  match change {
    :stance(quality, _) => :stance(quality, @stated(quality))
    :order(column, _) => :order(column, @order_of(column))
    :blanks(column, _) => :blanks(column, @counts_blanks_as_zero(column))
    :inclusion(inclusion, _) => :inclusion(inclusion, @includes(inclusion.whole, inclusion.part))
  }
}

// Returns the stances, then the orders, the zeros and the inclusions, as the file lists them.
pub fn Statements.all(self) -> List<Change> {
  var all = List<Change>()
  for _, stated in @stances { all.push(:stance(stated.quality, stated.stance)) }
  for _, order in @orders { all.push(:order(order.column, order.words)) }
  for _, column in @zeros { all.push(:blanks(column, true)) }
  for _, inclusions in @inclusions {
    for inclusion in inclusions { all.push(:inclusion(inclusion, true)) }
  }

  all
}
