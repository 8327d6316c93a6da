# Reviews

## 2027-01-07, at 2a2cd8a

**No bug found.** I tried these on the built program, in a terminal:

- 150 random decks with choices in costs, prices, orders, zeros and inclusions. Each card's counts of
  cards above, below, twins and near misses matched a separate model that tries every handful. On each
  deck I then made random statements, reloads and undos, and undid them all. The standings and the
  file's rows came back.
- Odd text in titles and orders (quotes, formulas, separators, line breaks), saved and reloaded. Odd
  numbers, wide and control characters, no cards, 30 columns, a 60-word order, and tiny terminals.
- Files that were linked, replaced, cut short, deleted, swapped or given twice, and two windows that
  each stated and undid 30 stances at once.
- 3,000 cards, a chain of 3,000 ranks, a chain of 300 inclusions, and costs with many choices.

### For the owner to decide

I saw each of these. None breaks a rule as it's written, but each could hurt a user. The worst is
first. Cards cost `1R` unless a cost is given.

1. **A price with no amount counts as 1, and condemns cards with a real one.** Cycling and Landcycling
   are prices, and Landcycling includes Cycling. A card with `Landcycling 5` then outclasses one with
   `Cycling 2`, as if it cycled for 1. So does a card with plain `Cycling`. Should an unknown price be
   simply different from an amount?
2. **Two notations can condemn the stronger card, with no warning.** In a file with semicolons, as a
   German spreadsheet exports it, an attack of `2.500` is read as 2.5, and is outclassed by `300`. And
   `X` is a resource, so a card that costs `XR` is outclassed by the same card at `R`. Should those be
   refused, as `Armor 1,5` is?
3. **Enter on an unchanged order can drop a word that was ordered elsewhere.** Two windows show
   slow < fast, and a card has instant. The second adds instant. In the first, without a reload, press
   `o` and Enter. The file is back to slow, fast, with no message, since that window listed instant as
   left out. `u` restores it. Should an order that wasn't touched be saved at all?
4. **A file of qualities that's emptied or deleted while in use goes unnoticed.** With attack and health
   good, empty the file, and press `b` on attack. The screen still says that health is good, but the
   file has only attack, so health is gone at the next start. With the file deleted, `r` drops every
   statement, and says only "Reloaded 2 cards." Should it warn, while the window has the last copy?
5. **An undo silently replaces a later statement from another window** (NOTES.md's open questions).
   Attack is good. One window presses `b`, and another `i`. After `u` in the first, the file says good.
   After `u` in the second too, both screens say good, and the file says bad.
6. **An undo that would make a circle blocks all earlier ones.** Take back "A includes B", add "B
   includes A" by hand, and reload: `u` is refused. Taking back "B includes A" in this window doesn't
   help, as the next `u` brings it back. It has to be removed by hand or in another window.
7. **Many keywords make a large deck slow.** With up to three of 300 good keywords on each of 3,000
   cards, the start, each statement and each undo take about 15 s. With 20 keywords it's about 1.5 s,
   and with 300 keywords on the spec's 300 cards, 0.1 s. README.md's case of up to eight `(W/U/B/R/G)`
   took 7 to 9 s.

### What's called proved

In a scratch copy I made three slips together: the window applied only stances, a saved order lost a
word and was reversed, and no inclusion reached the cards. All 100 claims were still proved, and 34
tests failed. So it's tested, but not proved, that an order, a `z` or an inclusion takes effect.
