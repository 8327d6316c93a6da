// How one card compares with another. A card's respects are its cost and each of its qualities, and
// `stances` always has one item for each quality.
import ./cards { Card, Number, Value }
import ./costs { Cost, is_as_easy_to_pay }

// What the designer says of having more of a quality. A price is good to have, at the least amount.
pub type Stance = good | bad | different | ignored | price

// How ours compares with theirs in one respect.
pub type Verdict = better | same | worse | different

// The brief's rules, which the code below is proved to follow.

// A missing keyword is 0 where it's good or bad. One with no amount is 1, except as a price.
spec fn counted(stance: Stance, value: Value) -> Value {
  match (value, stance) {
    (:missing, :good | :bad) => :number(0)
    (:bare, :good | :bad | :different | :ignored) => :number(1)
    else => value
  }
}

pub spec fn is_no_worse(stance: Stance, ours: Value, theirs: Value) -> Bool {
  match (stance, counted(stance, ours), counted(stance, theirs)) {
    (:ignored, _, _) => true
    (:good, :number(our), :number(their)) => our >= their
    (:bad | :price, :number(our), :number(their)) => our <= their
    (:price, :number(_) | :bare, :missing | :blank) => true
    (:good, :ordered(our), :ordered(their)) => our >= their
    (:bad | :price, :ordered(our), :ordered(their)) => our <= their
    (:price, :ordered(_), :missing | :blank) => true
    (:good | :price, :keyword(true), :keyword(false)) => true
    (:bad, :keyword(false), :keyword(true)) => true
    (_, our, their) => our == their
  }
}

pub spec fn is_no_worse_at(stances: [Stance], ours: Card, theirs: Card, at: Int) -> Bool {
  stances.get(at) is some(stance)
    and ours.entries.get(at) is some(our)
    and theirs.entries.get(at) is some(their)
    and is_no_worse(stance, our.value, their.value)
}

pub spec fn is_no_worse_throughout(stances: [Stance], ours: Card, theirs: Card) -> Bool {
  is_as_easy_to_pay(ours.cost, theirs.cost)
    and every at in 0..stances.size { is_no_worse_at(stances, ours, theirs, at) }
}

pub spec fn beats(stances: [Stance], ours: Card, theirs: Card) -> Bool {
  is_better_somewhere = not is_as_easy_to_pay(theirs.cost, ours.cost)
    or any at in 0..stances.size { not is_no_worse_at(stances, theirs, ours, at) }
  is_no_worse_throughout(stances, ours, theirs) and is_better_somewhere
}

pub spec fn are_identical(stances: [Stance], ours: Card, theirs: Card) -> Bool {
  is_as_easy_to_pay(ours.cost, theirs.cost)
    and is_as_easy_to_pay(theirs.cost, ours.cost)
    and every at, stance in stances {
      ours.entries.get(at) is some(our)
        and theirs.entries.get(at) is some(their)
        and (stance is :ignored or counted(stance, our.value) == counted(stance, their.value))
    }
}

spec fn has_number_at(stances: [Stance], card: Card, at: Int) -> Bool {
  stances.get(at) is some(stance)
    and card.entries.get(at) is some(entry)
    and counted(stance, entry.value) is :number(_)
}

// Whether the rival doesn't beat the card, but would if the card's number at `at` were the rival's.
pub spec fn is_saved_by(stances: [Stance], card: Card, rival: Card, at: Int) -> Bool {
  other = rival.entries.get(at) else return false
  has_number_at(stances, card, at)
    and has_number_at(stances, rival, at)
    and not beats(stances, rival, card)
    and beats(stances, rival, Card { ..card, entries: card.entries.with_item_at(at, other) })
}

pub fn Verdict.is_no_worse(self) -> Bool { self is :better | :same }

pub fn Verdict.is_no_better(self) -> Bool { self is :worse | :same }

// Returns the number that a value counts as, if any. The ranking and the screens both go by this.
// A price with no amount isn't 1, or cards would be condemned by a price that nobody wrote.
pub fn number_in(stance: Stance, value: Value) -> Number? {
  match value {
    :number(number) => number
    :missing if stance is :good | :bad => 0
    :bare if stance is not :price => 1
    else => none
  }
}

pub fn judge_value(stance: Stance, ours: Value, theirs: Value) -> Verdict {
  claim result.is_no_worse() == is_no_worse(stance, ours, theirs)
  claim result.is_no_better() == is_no_worse(stance, theirs, ours)

  if stance is :ignored or ours == theirs { return :same }
  if (number_in(stance, ours), number_in(stance, theirs)) is (some(our), some(their)) {
    if our == their { return :same }
    if stance is :different { return :different }
    return if (our > their) == (stance is :good) { :better } else { :worse }
  }

  match (stance, ours, theirs) {
    (:good | :price, :keyword(has_it), :keyword(_)) => if has_it { :better } else { :worse }
    (:bad, :keyword(has_it), :keyword(_)) => if has_it { :worse } else { :better }
    (:good, :ordered(our), :ordered(their)) => if our > their { :better } else { :worse }
    (:bad | :price, :ordered(our), :ordered(their)) => if our < their { :better } else { :worse }
    (:price, :number(_) | :bare | :ordered(_), :missing | :blank) => :better
    (:price, :missing | :blank, :number(_) | :bare | :ordered(_)) => :worse
    else => :different
  }
}

pub fn judge_cost(ours: Cost, theirs: Cost) -> Verdict {
  claim result.is_no_worse() == is_as_easy_to_pay(ours, theirs)
  claim result.is_no_better() == is_as_easy_to_pay(theirs, ours)

  match (ours.is_no_worse_than(theirs), theirs.is_no_worse_than(ours)) {
    (true, true) => :same
    (true, false) => :better
    (false, true) => :worse
    (false, false) => :different
  }
}

// The verdict on two respects taken together.
table combined(first: Verdict, second: Verdict) -> Verdict {
  :same   | _       => second
  _       | :same   => first
  :better | :better => :better
  :worse  | :worse  => :worse
  _       | _       => :different
}

// Returns :better if ours outclasses theirs, and :same if they're twins.
pub fn judge_card(stances: [Stance], ours: Card, theirs: Card) -> Verdict {
  require ours.entries.size == stances.size, theirs.entries.size == stances.size
  claim (result is :better) == beats(stances, ours, theirs)
  claim (result is :worse) == beats(stances, theirs, ours)
  claim (result is :same) == are_identical(stances, ours, theirs)

  var verdict = Verdict.same
  for at, stance in stances {
    invariant verdict.is_no_worse()
      == every done in 0..at { is_no_worse_at(stances, ours, theirs, done) }
    invariant verdict.is_no_better()
      == every done in 0..at { is_no_worse_at(stances, theirs, ours, done) }

    verdict =
      combined(verdict, judge_value(stance, ours.entries[at].value, theirs.entries[at].value))
    if verdict is :different { return verdict }
  }

  // The cost comes last, since it's the slowest to judge.
  combined(verdict, judge_cost(ours.cost, theirs.cost))
}

// Returns the position of the one number that keeps the rival from outclassing the card.
pub fn saving_number(stances: [Stance], card: Card, rival: Card) -> Size? {
  require card.entries.size == stances.size, rival.entries.size == stances.size
  claim every at: Size { (result == at) == is_saved_by(stances, card, rival, at) }

  var saving: Size? = none, rest = Verdict.same
  for at, stance in stances {
    invariant rest.is_no_worse()
    invariant if saving is some(found) {
      found < at and is_edge_in_a_number(stances, card, rival, found)
    }

    invariant every done in 0..at { saving == done or is_no_worse_at(stances, rival, card, done) }
    invariant (rest is :same)
      == every done in 0..at { saving == done or is_no_worse_at(stances, card, rival, done) }

    (own, other) = (card.entries[at].value, rival.entries[at].value)
    verdict = judge_value(stance, other, own)
    if verdict.is_no_worse() {
      rest = combined(rest, verdict)
    } else if saving is none
        and number_in(stance, own) is not none
        and number_in(stance, other) is not none {
      saving = at
    } else {
      return none
    }
  }

  if saving is none or combined(rest, judge_cost(rival.cost, card.cost)) is not :better {
    return none
  }

  saving
}

spec fn is_edge_in_a_number(stances: [Stance], card: Card, rival: Card, at: Int) -> Bool {
  has_number_at(stances, card, at)
    and has_number_at(stances, rival, at)
    and not is_no_worse_at(stances, rival, card, at)
}

// Going upward never leads in a circle: no card beats itself, and beating carries over.
pub proof fn beating_is_an_order(stances: [Stance], top: Card, middle: Card, bottom: Card) {
  claim not beats(stances, top, top)
  claim if beats(stances, top, middle) and beats(stances, middle, bottom) {
    beats(stances, top, bottom)
  }
}

// A card isn't condemned while a player could still have a reason to choose it.
pub proof fn an_edge_saves_a_card(
  stances: [Stance],
  card: Card,
  rival: Card,
  at: Size,
  handful: costs.Handful,
) {
  require at < stances.size, at < card.entries.size, at < rival.entries.size

  spec own = counted(stances[at], card.entries[at].value)
  spec other = counted(stances[at], rival.entries[at].value)
  claim if beats(stances, rival, card) and own is :number(ours) and other is :number(theirs) {
    not (stances[at] is :good and ours > theirs) and not (stances[at] is :bad and ours < theirs)
  }

  claim if beats(stances, rival, card) and own is :ordered(ours) and other is :ordered(theirs) {
    not (stances[at] is :good and ours > theirs) and not (stances[at] is :bad and ours < theirs)
  }

  claim if beats(stances, rival, card) and stances[at] is :different { own == other }
  claim if beats(stances, rival, card)
      and costs.is_real(handful)
      and costs.pays(handful, card.cost.symbols) {
    costs.pays(handful, rival.cost.symbols)
  }
}

// A card that offers something at a price is never outclassed by, or the twin of, one that doesn't
// offer it or charges more.
pub proof fn a_better_price_saves_a_card(stances: [Stance], card: Card, rival: Card, at: Size) {
  require at < stances.size, at < card.entries.size, at < rival.entries.size

  spec has_better_offer = match (card.entries[at].value, rival.entries[at].value) {
    (:number(ours), :number(theirs)) => ours < theirs
    (:ordered(ours), :ordered(theirs)) => ours < theirs
    (:ordered(_), :missing | :keyword(false) | :blank) => true
    (:number(_) | :bare | :keyword(true) | :words(_), :missing | :keyword(false) | :blank) => true
    else => false
  }

  claim if stances[at] is :price and has_better_offer {
    not beats(stances, rival, card) and not are_identical(stances, card, rival)
  }
}

spec fn are_unrelated(stances: [Stance], card: Card, rival: Card) -> Bool {
  not beats(stances, card, rival)
    and not beats(stances, rival, card)
    and not are_identical(stances, card, rival)
}

// No card is ranked by a price that nobody wrote.
pub proof fn an_unknown_price_keeps_cards_apart(
  stances: [Stance],
  card: Card,
  rival: Card,
  at: Size,
) {
  require at < stances.size, at < card.entries.size, at < rival.entries.size

  claim if stances[at] is :price
      and card.entries[at].value is :bare
      and rival.entries[at].value is :number(_) {
    are_unrelated(stances, card, rival)
  }
}

// Having a keyword that's simply different, in any amount, is never weighed against lacking it.
pub proof fn a_different_keyword_keeps_cards_apart(
  stances: [Stance],
  card: Card,
  rival: Card,
  at: Size,
) {
  require at < stances.size, at < card.entries.size, at < rival.entries.size

  claim if stances[at] is :different
      and card.entries[at].value is :number(_) | :bare | :keyword(true)
      and rival.entries[at].value is :missing | :keyword(false) {
    are_unrelated(stances, card, rival)
  }
}
