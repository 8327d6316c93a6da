# Strictly Better Cards

This is a terminal program for the designer of a card game. It reads your cards from a spreadsheet, and
shows the ones that nobody would have a reason to choose, because another card outclasses them.

One card **outclasses** another if it's no worse in every respect, and better in at least one. Its cost is
no worse if every handful of resources that pays for the other card pays for it too.

The program uses four more terms:

- A **quality** is anything about a card besides its name and cost: a column, such as type or attack, or
  a keyword, such as Haste.
- A **stance** is how you say a quality counts. Having more of it may be *good* or *bad*. It may be
  *simply different*, so that cards that differ in it never outclass each other, or it may be *ignored*.
  Or it may be a *price*, which is good to have, but whose amount is what you pay, as in `Cycling 2`.
  Until you state a stance, a quality is simply different.
- **Twins** are cards that the same handfuls pay for, and that are equal in every quality that isn't
  ignored.
- A **near miss** is a card that nothing beats, but that a rival would outclass if one of its numbers
  were the same as the rival's.

## Try it

Build the program, and open the example's cards:

    stet build -o tmp/strictly-better
    tmp/strictly-better example/cards.csv example/qualities.csv

It begins with the 18 cards that nothing beats. Press → to see the 14 that are outclassed:

     Unbeaten 18   Outclassed 14   Twins 4   Near misses 8   All 32
    Type: any   Cost: any
    Name         Type  Cost   Standing attack health delay Keywords
    Cinder Imp   Unit  R      ▲1 ▼1         1      1     0
    Ash Rat      Unit  R      ▲2            1      1     0 Fragile
    …

▲1 means that one card outclasses Cinder Imp, and ▼1 that it outclasses one. Press Enter to learn why:

    Cinder Imp
    ▲ Outclassed by Ember Pup.  ▼ Outclasses Ash Rat.
    ╭ Rivals ─────────────────────────╮╭ Comparison ───────────────────────────────╮
    │▲ Ember Pup           just above ││Ember Pup outclasses Cinder Imp.           │
    │▼ Ash Rat             just below ││────────────────────────────────────────── │
    │                                 ││            Cinder Imp      Ember Pup      │
    │                                 ││cost        R               R              │
    │                                 ││type        Unit            Unit           │
    │                                 ││attack      1               1              │
    │                                 ││health      1               1              │
    │                                 ││delay       0               0              │
    │                                 ││art         sketch          final          │
    │                                 ││Haste     - none          + yes            │
    …

Ember Pup has the same cost and numbers, and has Haste too. The example states that Haste is good, and
that art is ignored. Press `q` to quit.

For your own game, give it your own two files. The first has your cards, and is only read. The second
keeps what you state about them. If that's missing, the program begins by asking what's good and what's
bad, and makes the file when you answer.

## Keys

| Screen | Keys |
|-|-|
| The list | ← → choose a tab: unbeaten, outclassed, twins, near misses or all. `t` filters by type, `c` by cost and `/` by name, and Esc clears the filter. Enter opens a card. |
| A card | ↑ ↓ choose one of the cards just above or below it, a twin or a near miss, and compare the two side by side. Enter opens that one, Esc goes back and `l` returns to the list. Tab moves to the comparison, to scroll it. |
| Qualities (`s` in the list) | `g`, `b`, `d`, `i` and `p` state that a quality is good, bad, simply different, ignored or a price. `o` orders a column's words, `z` counts its blanks as 0, and `n` chooses what a keyword includes. `u` undoes your last statement. Each is saved at once. |
| Any of those | `r` reloads the files, `?` explains the marks, and `q` quits. Close a menu, a search or the help with Esc first. |

To compare any two cards, pin one with `p` and open the other.

## The cards

They're in a UTF-8 CSV file, as a spreadsheet exports it. Only `name` is required.

    name,type,cost,attack,health,keywords
    Hill Raider,Unit,1R,2,2,
    Border Scout,Unit,1(R/G),2,2,"Haste, Armor 2"

- **cost** has a number for resources of any kind, and a capital letter for each resource of one
  kind. So `2RR` is two of anything and two R. A choice goes in brackets, as in `(R/G)` or `{2/R}`.
  For a cost that nothing else can stand in for, such as life, add a column and state that it's bad.

  **A number never counts the letter beside it.** `2G` is two of anything and one G. Two G and a W is
  written `GGW`, and a cost with a digit straight after a letter, such as `2G1W` or `R1`, is refused.
- **keywords** are separated by commas or semicolons, and may end in an amount, as in `Armor 1.5`.
  Lacking one counts as 0 if it's good or bad. If it's simply different or not stated, lacking it differs
  from every amount, even 0.
- **type** and every other column are qualities. State that columns such as ids, art and notes are
  ignored, or they'll keep the cards apart.
- A column in which every cell is TRUE, FALSE, yes, no or blank, in any case, ranks like a keyword
  that the cards with TRUE or yes have. Any other cell in it makes them all words, which aren't ranked
  unless you order them.

Where a keyword or a column is a price, a smaller amount is better, and a missing keyword or a blank cell
is worse than any amount, even 0. A price with no amount, such as a plain `Cycling`, is simply different
from every amount, equal to another that has none, and better than lacking it. Under the other stances, a
keyword with no amount counts as 1.

## Orders, blanks and inclusions

Besides stances, you can make three other kinds of **statement**. Each is shown on its quality's row, and
stays when the stance changes.

- **`o` orders a column's words,** some or all, from least to most. Space adds the selected word to the
  end of the order or takes it out, and ← → move it. Enter saves, Esc abandons, and `x` takes the
  order back. If the file's order isn't the one that this window shows, Enter and `x` save nothing, and
  tell you to reload. Two orders are never merged.

  If the column is good, a later word is better. If it's bad or a price, an earlier one is, and as a
  price a blank is worse than any ordered word. Otherwise an ordered word is simply different from
  blanks, numbers and the words left out, and it makes no near miss. The list of cards shows the
  column, and the screen of qualities says how many words of a ranked column still have no order.
- **`z` counts a column's blanks as 0,** for twins and near misses too, and `z` again takes that back.
  As a price, a blank is still worse than any amount. Neither `o` nor `z` affects a keyword or a column
  of yes and no.
- **`n` chooses what a keyword includes,** as Double strike includes First strike. Space includes the
  selected one or takes that back, and is saved at once. A column of yes and no may stand on either
  side. A circle is refused.

  A card that has the keyword, in any amount and under any stance, has the others too, and whatever
  they include in turn. An included keyword counts as if written by itself, unless the card gives it an
  amount. An included column counts as yes, whatever the cell says.

The comparison shows cells as they're written, but marks a blank that counts as 0, and says where an
included keyword or column comes from. Where other cards give a keyword an amount, a plain one is shown
as "no amount" if it's a price, and otherwise as "no amount, as 1".

Each statement is a row in the file of qualities, and you may write it by hand:

    source,quality,stance
    column,speed,good
    column,speed,order,slow,fast,instant
    column,draw,blank,0
    keyword,Double strike,includes,keyword,First strike

Case doesn't matter, and empty cells at the end of a row are ignored. The file is refused, with the
line, for a circle, a second order for a column, a number, blank or repeated word in an order, or a row
of no known form. A statement that doesn't fit today's cards is kept, and does nothing until it fits
again. An order keeps the words that no card has.

## Undoing a statement

On the screen of qualities, `u` undoes your last statement in this window: a stance, an order, a `z` or
an inclusion, whether you made it, changed it or took it back. It puts back what was there before, even
"not stated", and selects the quality if it's listed. Each further `u` goes one statement further back,
past any reload, as far as the program's start. A statement that was refused or abandoned, or that
changed nothing, isn't counted. There's no redo.

An undo is saved at once, and leaves the file's other statements alone. If it can't be saved, or would
make a circle, a message says why and nothing changes, so you can try it again.

If the file no longer says what your statement left there, `u` skips that statement, and says that it was
changed elsewhere. The file and the window stay as they are, and the next `u` goes one further back.

## Limits

- Every capital in a cost is a resource, so `XR` and `FREE` are dearer than `R`. A cost that's still blank
  is free.
- A point is always a decimal point, so `2.500` is less than `300`, in a file with semicolons too.
- Emptying or deleting the file of qualities drops its statements with no warning.
- One odd cell in a column of yes and no turns off its inclusions, and only the screen of qualities
  says so.
- An undo that would make a circle blocks the earlier ones until the circle is gone.
- Slips that are still valid CSV, such as an unquoted comma or a repeated header, get no warning. Lines
  that end in CR alone are refused.
- Ranking is slow with many different choices in costs, or many keywords on thousands of cards. It
  compares every pair, at the start and after each statement, undo or reload. That takes about 10 ms for
  300 cards, and a second for 3,000, or 10 to 15 times as long with 300 different keywords. With up to
  eight of `(W/U/B/R/G)` on each of 300 cards it takes six to nine seconds, and wider choices take longer.

## What's proved, and what's only tested

Before it ranks the cards, the program *fills in* what your orders, zeros and inclusions imply. These
things are proved of the cards once they're filled in:

- Costs, outclassing, twins and near misses are judged exactly as this page defines them, and going upward
  never leads in a circle.
- A card that has a price is never outclassed by, or the twin of, one that lacks it or charges more. A price
  with no amount is never ranked against an amount, and nor is a simply different keyword against lacking it.
- Each tab has exactly the cards that belong there and pass the filter, in the order of the file, and the
  counts are right. The filter's menus offer every card's type, total and cost.
- An open card lists exactly its twins, its near misses, those just above and below it, and any other card
  that's pinned.

These are proved of what one window holds, which may differ from a file that was changed elsewhere:

- Filling in keeps the cards that were read, in their order, with their names, types, costs and written numbers.
- The ranking always uses the stances that were read or have been stated since, and stating one changes no
  other. A reload that's refused changes neither the statements nor the ranking.
- A stance or an undo takes effect exactly when saving it succeeds, and a statement that isn't saved changes
  no ranking. Saving is the only time that the program writes a file.
- An undo or a skip goes back by one statement, and a refused undo by none. After a statement and its undo,
  with nothing in between, every card stands as it did before.
- An undo asks to replace only what its statement left, and an order only the one that the window shows.

Everything else is only tested, including these:

- The files, costs and keywords are read rightly, and a column of yes and no ranks like a keyword.
- An order, a zero or an inclusion fills in the right values once it's saved.
- A save checks what it was asked to replace, refuses a circle, and leaves the right rows in a file that
  still opens, even with crashes, power cuts and several windows at once.
- `u` counts and skips the right statements, and puts the right thing back in the file, and in the window
  after a reload or a skip.
- The keys do what they should and refuse nothing without cause, the screens draw what was worked out, and
  what's open, pinned or selected is found again after a reload.

It isn't proved that the program never panics. Matching names without regard to case relies on Stet's
`unicode.name_key`. The limits in package.stet keep the file of cards from being written, at run time.

## The code

To check a change, run `stet prove --thorough`, and then `stet test --thorough --scripts`.

| In src/ | What it has |
|-|-|
| costs, compare, ranking | The rules, and their proofs |
| cards, statements | The cards, and what has been stated about them |
| csv_rows, sheet, cost_notation, keyword_notation, qualities_file | The formats of the two files |
| storage | Loading the files, and saving a statement while others may change the file |
| meaning, inclusions | Filling in what the statements imply, before the cards are ranked |
| app, arrangement, filters, pages | The state of the interface |
| history | What can be undone, and what each undo puts back |
| screens/saving | When a statement or an undo is saved, refused or skipped |
| main, view, the rest of screens/ | The terminal, the screens and the keys |
| driver.tests, drawn_changes.tests | What the tests share |
