# Reviews

## 2027-01-07, at 2a2cd8a

**No bug found.** I tried these on the built program, in a terminal:

- 150 random decks with choices in costs, prices, orders, zeros and inclusions. Each card's counts of
  cards above, below, twins and near misses matched a separate model that tries every handful. On each
  deck I then made random statements, reloads and undos, and undid them all. The standings and the
  file's rows came back.
- Odd text in titles and orders (quotes, formulas, separators, line breaks), saved and reloaded. Odd
  numbers, wide and control characters, no cards, 30 columns, a 60-word order, and tiny terminals.
- Files that were linked, replaced, cut short, deleted, swapped or given twice, and two windows that
  each stated and undid 30 stances at once.
- 3,000 cards, a chain of 3,000 ranks, a chain of 300 inclusions, and costs with many choices.

### For the owner to decide

I saw each of these. None breaks a rule as it's written, but each could hurt a user. The worst is
first. Cards cost `1R` unless a cost is given.

1. **A price with no amount counts as 1, and condemns cards with a real one.** Cycling and Landcycling
   are prices, and Landcycling includes Cycling. A card with `Landcycling 5` then outclasses one with
   `Cycling 2`, as if it cycled for 1. So does a card with plain `Cycling`. Should an unknown price be
   simply different from an amount?
2. **Two notations can condemn the stronger card, with no warning.** In a file with semicolons, as a
   German spreadsheet exports it, an attack of `2.500` is read as 2.5, and is outclassed by `300`. And
   `X` is a resource, so a card that costs `XR` is outclassed by the same card at `R`. Should those be
   refused, as `Armor 1,5` is?
3. **Enter on an unchanged order can drop a word that was ordered elsewhere.** Two windows show
   slow < fast, and a card has instant. The second adds instant. In the first, without a reload, press
   `o` and Enter. The file is back to slow, fast, with no message, since that window listed instant as
   left out. `u` restores it. Should an order that wasn't touched be saved at all?
4. **A file of qualities that's emptied or deleted while in use goes unnoticed.** With attack and health
   good, empty the file, and press `b` on attack. The screen still says that health is good, but the
   file has only attack, so health is gone at the next start. With the file deleted, `r` drops every
   statement, and says only "Reloaded 2 cards." Should it warn, while the window has the last copy?
5. **An undo silently replaces a later statement from another window** (NOTES.md's open questions).
   Attack is good. One window presses `b`, and another `i`. After `u` in the first, the file says good.
   After `u` in the second too, both screens say good, and the file says bad.
6. **An undo that would make a circle blocks all earlier ones.** Take back "A includes B", add "B
   includes A" by hand, and reload: `u` is refused. Taking back "B includes A" in this window doesn't
   help, as the next `u` brings it back. It has to be removed by hand or in another window.
7. **Many keywords make a large deck slow.** With up to three of 300 good keywords on each of 3,000
   cards, the start, each statement and each undo take about 15 s. With 20 keywords it's about 1.5 s,
   and with 300 keywords on the spec's 300 cards, 0.1 s. README.md's case of up to eight `(W/U/B/R/G)`
   took 7 to 9 s.

### What's called proved

In a scratch copy I made three slips together: the window applied only stances, a saved order lost a
word and was reversed, and no inclusion reached the cards. All 100 claims were still proved, and 34
tests failed. So it's tested, but not proved, that an order, a `z` or an inclusion takes effect.

## 2027-01-07, a second review, at 5fc8251

**One small bug, in what's shown.** I found no standing that breaks a rule, no lost statement and no
panic. I tried these on the built program, in a terminal:

- 20,000 random keys, clicks and pastes, while the terminal was resized and the cards were replaced.
- Keys pressed in a search, a menu and the help, scrolling a comparison, a quality's row that's taller
  than the screen, and a reload that removes the open card, the pinned card and the filter's type.
- Other exports (a byte-order mark, tabs, CR alone, UTF-16 and Windows-1252), slips made by hand, and a
  repeated header. Twenty orders of about 100 random words, made of quotes, signs and separators,
  survived a restart.
- Pipes, a dangling or repointed link, a replaced or missing folder, Ctrl-Z, and three signals.
- 1,000 stances and then 1,000 presses of `u`, which gave the file back byte for byte. On 3,000 cards,
  moving, searching, filtering and opening took at most about 15 ms for each key.

Cards cost `1R` below, unless a cost is given.

### The bug

**A keyword that's written with no amount is shown as if it had been written with 1.**

    name,cost,keywords
    Draft,1R,Cycling
    Dear,1R,Cycling 2

State that Cycling is a price, look at the list, and open Draft.

- **The right answer:** the list says `Cycling`, since NOTES.md says that it "shows cells and keywords as
  they're written". README.md says the same of the comparison's cells, and an included 1 is marked there.
- **What it did:** the list says `Cycling 1`, and the comparison has a bare `1`, exactly as for a card
  that's written `Cycling 1`. Counting it as 1 follows the rules. But a designer who forgot the amount
  sees Dear outclassed by a price that he never wrote, and neither screen tells him so.

### For the owner to decide

I saw each of these. None breaks a rule as it's written, but each can condemn or hide a card with no
warning. The worst is first, and the numbers go on from the first review's.

8. **Merging two orders makes up ranks that nobody stated.** Speed is good, with no order. One window
   shows cards that are slow and fast. Add cards that are instant and interrupt, and in a second window
   order instant < interrupt. In the first, without a reload, order slow < fast. It shows just that, but
   the file has instant, interrupt, slow, fast, so after a reload the slow card outclasses the instant
   one. `u` merges likewise. Should it say when a save has placed words that the window didn't show?
9. **A keyword with the amount 0 is the same as lacking it, even when it's simply different.** Attack is
   good, and Equip is simply different, or not stated. Boots has attack 1 and `Equip 0`, and is outclassed
   by Rock, which has attack 2 and no keyword. With equal attacks they're twins. README.md gives that
   rule, but also says that cards that differ in an unstated quality never outclass each other. Should
   lacking it count as 0 only where it's good or bad?
10. **One odd cell turns off an inclusion for every card.** Attack and the column flying are good. Wings
    is ignored, and includes flying. Hawk has attack 1, flying `no` and Wings, and Hen has attack 2 and
    flying `no`. Both are unbeaten. Add a card whose flying is `?`, and reload: Hen outclasses Hawk. Only
    the screen of qualities says that the inclusion doesn't fit. Should the list say so too?
11. **A placeholder is read as a real cost.** `FREE` is four resources, so that card is outclassed by the
    same card at `R`, and `TBD` by the same at `B`. A cost that's still blank is free, so an unfinished
    card outclasses a finished one. Should there be a way to say that a card has no cost yet?
12. **Slips in a file that's edited by hand can go unnoticed.** Attack, Haste and Flying are good, and
    notes is ignored. Under `name,cost,attack,keywords,notes`, the row `Hawk,R,1,Haste, Flying` puts
    Flying in the notes, so `Hen,R,2,Haste` outclasses it. A ditto mark `"` as the notes of two rows in
    succession makes the second card vanish. A repeated header in capitals becomes a card called NAME
    that costs `COST`. Each is valid CSV. Should any of them get a warning?
