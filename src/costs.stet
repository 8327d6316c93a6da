// What a card costs, and when one cost is no worse than another.
//
// Costs can't be compared symbol by symbol. Whatever pays for G(R/B) pays for (R/G)(G/B), though
// neither symbol of the second accepts both R and B. So a cost is multiplied out into its ways to
// pay, and those are compared.

// Each capital letter is a kind of resource.
pub const letter_count = 26

pub type Letter = Int where 0 <= it < letter_count

// A demand for `size` resources in all. `named` says how many of them have to be each letter, and
// the rest may be anything.
pub type Bundle { pub readonly named: [Size; letter_count], pub readonly size: Size }
  claim @named.sum() <= @size

pub fn Bundle.of_any(size: Size) -> Bundle { Bundle { named: [0; letter_count], size } }

pub fn Bundle.of_letter(letter: Letter) -> Bundle {
  var named: [Size; letter_count] = [0; letter_count]
  named[letter] = 1
  Bundle { named, size: 1 }
}

pub fn Bundle.plus(self, other: Bundle) -> Bundle {
  claim result.size == @size + other.size
  claim every letter in 0..letter_count {
    result.named[letter] == @named[letter] + other.named[letter]
  }

  var named = @named
  for letter in 0..letter_count { named[letter] += other.named[letter] }
  Bundle { named, size: @size + other.size }
}

fn Bundle.asks_no_more_than(self, other: Bundle) -> Bool {
  claim result == holds(exactly(other), self)

  if @size > other.size { return false }
  for letter in 0..letter_count {
    if @named[letter] > other.named[letter] { return false }
  }

  true
}

// One part of a cost, which is paid with any one of its choices.
pub data Symbol { choices: List<Bundle> } where choices.size > 0

// `size` resources, of which `named` says how many are each letter. The rest are of a kind that no
// cost names.
pub spec data Handful { named: [Int], size: Int }

pub spec fn is_real(handful: Handful) -> Bool {
  handful.named.size == letter_count
    and handful.named.all(count => count >= 0)
    and handful.named.sum() <= handful.size
}

// Whether there's a choice for each symbol such that the handful has enough of each letter, and
// enough resources in all.
pub spec fn pays(handful: Handful, symbols: [Symbol]) -> Bool {
  last = symbols.last()
    else return handful.size >= 0
      and every letter in 0..letter_count { count(handful, letter) >= 0 }
  any choice in last.choices { pays(less(handful, choice), symbols[..symbols.size - 1]) }
}

pub spec fn is_as_easy_to_pay(ours: Cost, theirs: Cost) -> Bool {
  every handful: Handful {
    if is_real(handful) and pays(handful, theirs.symbols) { pays(handful, ours.symbols) }
  }
}

// Whether some handful of this size pays, and no smaller one does.
pub spec fn is_total_of(cost: Cost, total: Int) -> Bool {
  (any handful: Handful {
    is_real(handful) and pays(handful, cost.symbols) and handful.size == total
  })
    and every handful: Handful {
      if is_real(handful) and pays(handful, cost.symbols) { handful.size >= total }
    }
}

spec fn count(handful: Handful, letter: Int) -> Int { handful.named.get(letter) else 0 }

spec fn less(handful: Handful, bundle: Bundle) -> Handful {
  claim result.size == handful.size - bundle.size
  claim every letter in 0..letter_count {
    count(result, letter) == count(handful, letter) - bundle.named[letter]
  }

  Handful {
    named: range_list(0, letter_count)
      .map(letter => count(handful, letter) - (bundle.named.get(letter) else 0)),
    size: handful.size - bundle.size,
  }
}

spec fn holds(handful: Handful, bundle: Bundle) -> Bool {
  bundle.size <= handful.size
    and every letter in 0..letter_count { bundle.named[letter] <= count(handful, letter) }
}

spec fn exactly(bundle: Bundle) -> Handful { Handful { named: bundle.named, size: bundle.size } }

// `ways` has what's owed after each way of choosing.
pub type Cost { pub readonly symbols: List<Symbol>, ways: List<Bundle> }
  claim @ways.size > 0
  claim every handful: Handful {
    pays(handful, @symbols) == any way in @ways { holds(handful, way) }
  }

pub fn Cost.free() -> Cost { Cost { symbols: [], ways: [Bundle.of_any(0)] } }

pub fn Cost.add(edit self, take symbol: Symbol) {
  claim @symbols == old @symbols + [old symbol]

  @ways = sums(@ways, symbol.choices)
  @symbols.push(symbol)
}

// Ways that come to the same are kept once, or each (R/G) would double the list.
fn sums(ways: [Bundle], choices: [Bundle]) -> List<Bundle> {
  claim if ways.size > 0 and choices.size > 0 { result.size > 0 }
  claim every handful: Handful {
    (any sum in result { holds(handful, sum) }) == any choice in choices {
      any way in ways { holds(less(handful, choice), way) }
    }
  }

  var all = List<Bundle>()
  for done, choice in choices {
    invariant every handful: Handful {
      (any sum in all { holds(handful, sum) }) == any earlier in choices[..done] {
        any way in ways { holds(less(handful, earlier), way) }
      }
    }

    spec before = all
    for at, way in ways {
      invariant every handful: Handful {
        (any sum in all { holds(handful, sum) })
          == ((any sum in before { holds(handful, sum) })
            or any earlier in ways[..at] { holds(less(handful, choice), earlier) })
      }

      next = way.plus(choice)
      prove every handful: Handful { holds(handful, next) == holds(less(handful, choice), way) }
      all.push(next)
    }
  }

  Set.of(all).keys()
}

pub fn Cost.is_no_worse_than(self, other: Cost) -> Bool {
  claim result == is_as_easy_to_pay(self, other)

  // The hardest handfuls to satisfy are those that pay one way exactly, so only they need trying.
  prove every way in other.ways {
    is_real(exactly(way)) and holds(exactly(way), way) and pays(exactly(way), other.symbols)
  }

  other.ways.all(theirs => @ways.any(ours => ours.asks_no_more_than(theirs)))
}

// The size of the smallest handful that pays.
pub fn Cost.total(self) -> Size {
  claim every total: Size { (result == total) == is_total_of(self, total) }
  claim never panics

  prove every way in @ways {
    is_real(exactly(way)) and holds(exactly(way), way) and pays(exactly(way), @symbols)
  }

  @ways.map(way => way.size).min() else panic("a cost has a way to pay")
}
