# Strictly Better Cards

Browses a prototype game's cards by what outclasses what, to expose those that nobody would have a
reason to choose. One card outclasses another if it's no worse in every respect, and better in at
least one.

    stet build -o tmp/strictly-better
    tmp/strictly-better example/cards.csv example/qualities.csv

The first file has your cards, and is only read. The second keeps what you state about each quality.
If it's missing, the program begins by asking, and makes it.

## Keys

| Screen | Keys |
|-|-|
| The list | ← → choose a tab: unbeaten, outclassed, twins, near misses or all. `t` filters by type, `c` by cost and `/` by name, and Esc clears the filter. Enter opens a card. |
| A card | ↑ ↓ choose one of the cards just above or below it, a twin or a near miss, and compare the two side by side. Enter opens that one, Esc goes back and `l` returns to the list. Tab moves to the comparison, to scroll it. |
| Qualities (`s` in the list) | `g`, `b`, `d`, `i` and `p` state that a quality is good, bad, simply different, ignored or a price. `o` orders a column's words, `z` counts its blanks as 0, and `n` chooses what a keyword includes. `u` undoes your last statement. Each is saved at once. |
| Any of those | `r` reloads the files, `?` explains the marks, and `q` quits. Close a menu, a search or the help with Esc first. |

To compare any two cards, pin one with `p` and open the other.

## The cards

They're in a UTF-8 CSV file, as a spreadsheet exports it. Only `name` is required.

    name,type,cost,attack,health,keywords
    Hill Raider,Unit,1R,2,2,
    Border Scout,Unit,1(R/G),2,2,"Haste, Armor 2"

- **cost** has a number for resources of any kind, and a capital letter for each resource of one
  kind. So `2RR` is two of anything and two R. A choice goes in brackets, as in `(R/G)` or `{2/R}`.
  A blank is free. For a cost that nothing else can stand in for, such as life, add a column and
  state that it's bad.

  **A number never counts the letter beside it.** `2G` is two of anything and one G. Two G and a W is
  written `GGW`, and a cost with a digit straight after a letter, such as `2G1W` or `R1`, is refused.
- **keywords** are separated by commas or semicolons, and may end in an amount, as in `Armor 1.5`.
  Lacking one counts as 0 if it's good or bad. If it's simply different or not stated, lacking it differs
  from every amount, even 0.
- **type** and every other column are qualities, as each keyword is. Until you say otherwise, a
  quality is simply different, so cards that differ in it never outclass each other. State that
  columns such as ids, art and notes are ignored.
- A column in which every cell is TRUE, FALSE, yes, no or blank, in any case, ranks like a keyword
  that the cards with TRUE or yes have. Any other cell in it makes them all words, which aren't ranked
  unless you order them.

State that a keyword or a column is a **price** if it's good to have, but its amount is what you pay,
as in `Cycling 2`. A smaller amount is then better, and a missing keyword or a blank cell is worse than
any amount, even 0. A price with no amount, such as a plain or included `Cycling`, is simply different
from every amount, equal to another that has none, and better than lacking it. Under the other stances it
counts as 1.

## Orders, blanks and inclusions

Each of these is shown on its quality's row, and stays when the stance changes.

- **`o` orders a column's words,** some or all, from least to most. Space adds the selected word to the
  end of the order or takes it out, and ← → move it. Enter saves, Esc abandons, and `x` takes the
  order back. If the file's order isn't the one that this window shows, Enter and `x` save nothing, and
  tell you to reload. Two orders are never merged.

  If the column is good, a later word is better. If it's bad or a price, an earlier one is, and as a
  price a blank is worse than any ordered word. Otherwise an ordered word is simply different from
  blanks, numbers and the words left out, and it makes no near miss. The list of cards shows the
  column, and the screen of qualities says how many words of a ranked column still have no order.
- **`z` counts a column's blanks as 0,** for twins and near misses too, and `z` again takes that back.
  As a price, a blank is still worse than any amount. Neither `o` nor `z` affects a keyword or a column
  of yes and no.
- **`n` chooses what a keyword includes,** as Double strike includes First strike. Space includes the
  selected one or takes that back, and is saved at once. A column of yes and no may stand on either
  side. A circle is refused.

  A card that has the keyword, in any amount and under any stance, has the others too, and whatever
  they include in turn. An included keyword counts as if written by itself, unless the card gives it an
  amount. An included column counts as yes, whatever the cell says.

The comparison shows cells as they're written, but marks a blank that counts as 0, and says where an
included keyword or column comes from. Where other cards give a keyword an amount, a plain one is shown
as "no amount" if it's a price, and otherwise as "no amount, as 1".

Each statement is a row in the file of qualities, and you may write it by hand:

    source,quality,stance
    column,speed,good
    column,speed,order,slow,fast,instant
    column,draw,blank,0
    keyword,Double strike,includes,keyword,First strike

Case doesn't matter, and empty cells at the end of a row are ignored. The file is refused, with the
line, for a circle, a second order for a column, a number, blank or repeated word in an order, or a row
of no known form. A statement that doesn't fit today's cards is kept, and does nothing until it fits
again. An order keeps the words that no card has.

## Undoing a statement

On the screen of qualities, `u` undoes your last statement in this window: a stance, an order, a `z` or
an inclusion, whether you made it, changed it or took it back. It puts back what was there before, even
"not stated", and selects the quality if it's listed. Each further `u` goes one statement further back,
past any reload, as far as the program's start. A statement that was refused or abandoned, or that
changed nothing, isn't counted. There's no redo.

An undo is saved at once, and leaves the file's other statements alone. If it can't be saved, or would
make a circle, a message says why and nothing changes, so you can try it again.

If the file no longer says what your statement left there, `u` skips that statement, and says that it was
changed elsewhere. The file and the window stay as they are, and the next `u` goes one further back.

## Limits

- Every capital in a cost is a resource, so `XR` and `FREE` are dearer than `R`. A cost that's still blank
  is free.
- A point is always a decimal point, so `2.500` is less than `300`, in a file with semicolons too.
- Emptying or deleting the file of qualities drops its statements with no warning.
- One odd cell in a column of yes and no turns off its inclusions, and only the screen of qualities
  says so.
- An undo that would make a circle blocks the earlier ones until the circle is gone.
- Slips that are still valid CSV, such as an unquoted comma or a repeated header, get no warning. Lines
  that end in CR alone are refused.
- Ranking is slow with many different choices in costs, or many keywords on thousands of cards. It
  compares every pair, at the start and after each statement, undo or reload. That takes about 10 ms for
  300 cards, and a second for 3,000, or 10 to 15 times as long with 300 different keywords. With up to
  eight of `(W/U/B/R/G)` on each of 300 cards it takes six to nine seconds, and wider choices take longer.

## What's proved

Before it ranks the cards, the program *fills in* what your orders, zeros and inclusions imply. It's
proved that this leaves them the cards that were read, in the same order, with their names, types, costs,
written numbers and cells' text unchanged, through every statement, undo and reload.

These are proved of the cards once they're filled in:

- A cost is no worse than another exactly when every handful that pays for the other pays for it.
- A card is ranked as outclassed exactly when another is no worse in every respect and better in one.
  A rival never outclasses a card that has a better number or ordered word than it, or that can be paid
  for when the rival can't. Going upward never leads in a circle.
- Two cards are twins exactly when the same handfuls pay for them, and they're equal in every quality
  that isn't ignored. Where a keyword has amounts, lacking it counts as 0 only if it's good or bad.
- Where a quality is a price, a card that has it is never outclassed by, or the twin of, one that lacks
  it or charges more for it. A card that has it with no amount and one that gives an amount are never
  twins, and neither outclasses the other.
- Two cards of which only one has a keyword that's simply different or not stated are never twins, and
  neither outclasses the other.
- A card has a near miss exactly when nothing beats it, and a rival would if one of its numbers were
  the same as the rival's.
- A filter by type accepts exactly the cards of that type, in any case. One by total accepts those
  whose smallest paying handful is that size, and one by cost those that the same handfuls pay for.
  A card has to meet the type, the cost and the search. The menus offer every card's type, total and
  cost.
- Each tab has exactly the cards with that standing that the filter accepts, judged against the whole
  deck, each once and in the order of the file.
- The counts behind "Unbeaten 18" and ▲2 are right.
- A card's page lists exactly its twins, its near misses above and below, and those above and below it
  with nothing in between. Each group is in the order of the file, and a card is listed twice only if
  each is the other's near miss. Another card that's pinned is added if it isn't there already. All that
  stays true of every open page after a reload or a change of pin.

These are proved of stating, reloading and undoing. They're about what this window holds, which may
differ from the file if that has been changed elsewhere since the last reload.

- The ranking always uses the stated stances, and "simply different" where there's none. At the start
  and after a reload, those are the ones that were read. Stating a stance changes that quality's and
  no other's.
- The cards are filled in and ranked afresh whenever the statements change. A reload that's refused
  changes neither the cards nor the statements.
- A stance takes effect exactly when saving it has succeeded.
- After a statement and its undo, with nothing in between, every card stands as it did before.
- An undo takes effect exactly when saving it has succeeded, and goes back by just one statement. One
  that's refused or skipped changes neither the statements nor the ranking. A refusal leaves all that
  there was to undo, and a skip leaves one statement fewer.
- An undo asks to replace only what its statement left, and an order only the one that the window shows.
  Checking that against the file is only tested. A statement that isn't saved changes no standing, and
  doesn't count for `u`.
- Saving a statement or an undo is the only time that the program writes a file.

These are only tested:

- Reading the files and the costs' notation, including that a column of yes and no ranks like a keyword.
- That an order, a `z` or an inclusion takes effect once it's saved, so that each card stands as it
  would with all of that written in its row. Two steps are proved by themselves, but not that the
  program puts them together rightly:
  - Recording a statement changes no other order, zero or inclusion, and an order is recorded just as
    it's given.
  - Given the inclusions that fit, a card gets all that they lead to from what it has, however long the
    chain. It gains a quality only if it has one that includes it.
- What a save puts in the file, also with crashes, power cuts and several saves at once, and that the
  file still opens afterward. That includes finding and refusing a circle.
- Which statements count for `u`, which it skips, and that an undo puts the right thing back in the file,
  and in the window after a reload or a skip.
- What each key does, including that a statement or an undo isn't refused without cause.
- Drawing the lists, counts and comparisons, the order of the menus, and that they repeat nothing.
- Finding the open and pinned cards again after a reload, and keeping what's selected.

Costs, rankings, sheets and whole sessions are also tested against plain models. Matching names
without regard to case relies on Stet's `unicode.name_key`. It isn't proved that the program never
panics. That the file of cards can't be written is enforced at run time, by package.stet's limits.

## The code

| In src/ | What it has |
|-|-|
| costs, compare, ranking | The rules, and their proofs |
| cards, notation, sheet, statements, storage | The data, and the two files |
| meaning, inclusions | Filling in what the statements imply, before the cards are ranked |
| app, arrangement, filters, pages | The state of the interface |
| main, view, screens/ | The terminal, the screens and the keys |
