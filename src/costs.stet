// What a card costs, and when one cost is no worse than another.
//
// Costs can't be compared symbol by symbol. Whatever pays for G(R/B) pays for (R/G)(G/B), though
// neither symbol of the second accepts both R and B. So a cost is multiplied out into its ways to
// pay, and those are compared.

// Each capital letter is a kind of resource.
pub const letter_count = 26

pub type Letter = Int where 0 <= it < letter_count

// A demand for `size` resources in all. `named` says how many of them have to be each letter, and
// the rest may be anything.
pub type Bundle { pub readonly named: [Size; letter_count], pub readonly size: Size }

pub fn Bundle.of_any(size: Size) -> Bundle { Bundle { named: [0; letter_count], size } }

pub fn Bundle.of_letter(letter: Letter) -> Bundle {
  var named: [Size; letter_count] = [0; letter_count]
  named[letter] = 1
  Bundle { named, size: 1 }
}

pub fn Bundle.plus(self, other: Bundle) -> Bundle {
  var named = @named
  for letter in 0..letter_count { named[letter] += other.named[letter] }
  Bundle { named, size: @size + other.size }
}

fn Bundle.asks_no_more_than(self, other: Bundle) -> Bool {
  if @size > other.size { return false }
  for letter in 0..letter_count {
    if @named[letter] > other.named[letter] { return false }
  }

  true
}

// One part of a cost, which is paid with any one of its choices.
pub data Symbol { choices: List<Bundle> } where choices.size > 0

// `ways` has what's owed after each way of choosing.
pub type Cost { pub readonly symbols: List<Symbol>, ways: List<Bundle> }

pub fn Cost.free() -> Cost { Cost { symbols: [], ways: [Bundle.of_any(0)] } }

pub fn Cost.add(edit self, take symbol: Symbol) {
  // Ways that come to the same are kept once, or each (R/G) would double the list.
  var ways = Set<Bundle>()
  for way in @ways {
    for choice in symbol.choices { ways.add(way.plus(choice)) }
  }

  @ways = ways.keys()
  @symbols.push(symbol)
}

pub fn Cost.is_no_worse_than(self, other: Cost) -> Bool {
  other.ways.all(theirs => @ways.any(ours => ours.asks_no_more_than(theirs)))
}

// The size of the smallest handful that pays.
pub fn Cost.total(self) -> Size {
  @ways.map(way => way.size).min() else panic("a cost has a way to pay")
}
