// Changes for a test to generate. They're about so few names that they often meet.
import ./cards { Number, Quality, Source }
import ./compare { Stance }
import ./statements { Change, Inclusion }

pub type Few = Int where 0 <= it <= 3

pub type Drawn =
  | stance(Source, Few, Stance?)
  | order(Few, picks: List<Few>)
  | blanks(Few, Bool)
  | inclusion(Source, Few, Source, Few, Bool)

pub fn Drawn.change(self, names: [Text]) -> Change {
  match self {
    :stance(source, at, stance) => :stance(Quality { source, name: names[at] }, stance)
    :blanks(at, are_zero) => :blanks(Quality { source: :column, name: names[at] }, are_zero)
    :order(at, picks) => {
      // The dialog offers each word once, and no number.
      words = Set.of(picks.map(pick => names[pick])).keys()
      :order(
        Quality { source: :column, name: names[at] },
        words.filter(word => Number.read(word) is none),
      )
    }
    :inclusion(source, at, part_source, part_at, holds) => :inclusion(
      Inclusion {
        whole: Quality { source, name: names[at] },
        part: Quality { source: part_source, name: names[part_at] },
      },
      holds,
    )
  }
}
