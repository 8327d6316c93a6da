# Notes

## Open questions about the spec

- What was "there before" if the file had been changed elsewhere, and the window hadn't reloaded it?
  For now the window and the file each get back their own, so that a wrong key and its undo lose
  nothing (rule 7). A quality can then be "not stated" on the screen while the file has its stance.

## Rules that must always hold

1. A card is called outclassed exactly when another is no worse in every respect and better in at
   least one.
2. A cost is no worse than another exactly when every handful of resources that pays for the other
   pays for it too.
3. The unbeaten cards are just those that nothing beats, whatever the filter hides.
4. An opened card lists those just above and below it, with nothing in between, and going upward
   never leads in a circle.
5. Identical cards are twins, and neither outclasses the other.
6. A near miss is a card that nothing beats, and that a rival would outclass if one of its numbers
   were the same as the rival's.
7. The designer's cards are never changed, and what he has stated about a quality is never lost.
8. The ranking and the open pages always follow what has been stated.
9. Cards are listed in the order of the file, and each is counted once.
10. Where a quality is a price, a card that has it is never outclassed by, or the twin of, one that
    lacks it or charges more for it.
11. A column of yes and no gives every card the same standing as if it had been written as a keyword.
12. Every card has exactly the standing that it would have if its included keywords, and its zeros
    outside prices, were written out in its row.
13. No save leaves a file of qualities that the program would refuse.
14. A file of qualities that has only stances opens, and ranks every deck by the same rules as any other.
15. The ranked cards are the ones that were read, in the same order, with their names, types, costs
    and written numbers unchanged.
16. After a statement and its undo, with nothing in between, every card stands as it did before.
17. An undo takes effect exactly when saving it succeeds.
18. Where a keyword is a price, a card that has it with no amount and one that gives an amount are never
    twins, and neither outclasses the other.
19. The same goes for two cards of which only one has a keyword that's simply different or not stated.
20. An undo replaces only what its statement left in the file, and an order only the one that the window
    showed.

## Other rules

- Names, types, keywords, words and column titles are matched without regard to case.
- A file is refused, with the line, if two cards share a name, a card has a keyword twice, a cell has
  no column title, or a cost can't be read. After a reload that's refused, the earlier cards stay.
- A file's cells are separated by commas, semicolons, tabs or bars, whichever its header uses.
- A cost has no spaces or small letters, and `1R/G` is refused, since those could be misread. `X` is a
  resource like any other letter, and not a variable amount. An amount is below 2^32.
- A cost is refused if a digit comes straight after a letter, inside brackets too.
- A handful pays for a cost even if some of it is left over.
- The game may have resources that no cost names, so `1` is strictly cheaper than `(R/G)`, even if R
  and G are the only letters in the file.
- "Nothing beats" means nothing in the whole deck, so a card that costs 3 isn't shown as unbeaten if
  one that costs 2 outclasses it, even where the filter hides that one.
- A number is written with a point, has at most six decimal places, and is within about nine
  trillion of 0. Any other cell counts as a word, and is never rounded. Different words are simply
  different unless both are in the column's order. The screen of qualities points out a word among
  numbers.
- A blank number is simply different from every number, except as a price or where blanks count as 0.
- If any card gives a keyword an amount, that keyword is a number. By itself it's 1, except as a price.
  Lacking it is 0 only where it's good or bad, and otherwise makes no near miss. A keyword that never
  has an amount can't make a near miss.
- As a price, a smaller amount is better. A missing keyword or a blank cell is worse than any amount,
  even 0, and two cards that lack it are equal in it. A keyword that never has an amount ranks as if
  it were good. A word that has no order is simply different from numbers, blanks and other words.
- Two amounts of a price can make a near miss. Lacking it, or having it with no amount, can't.
- A column whose every cell is TRUE, FALSE, yes, no or blank, in any case, ranks under every stance
  like a keyword that has no amounts, which TRUE and yes have. With any other cell in the column,
  those are words.
- A keyword's amount is a number that follows a space of any kind. One that could be misread gets the
  file refused: a comma between digits (`Armor 1,5`), or two numbers at the end (`Armor 1 000`).
  Any other ending is part of the name, so `Armor X` is a keyword of its own.
- A cost isn't one of the numbers that make a near miss.
- A number that's simply different can make a near miss, as a good or bad one can.
- Two cards can be each other's near miss, as a 3/1 and a 2/2 are. Each one's page then lists the
  other twice, as nearly above and as nearly below.
- The selected card, rival or quality stays selected through a reload, a statement or a pin, as long
  as it's still listed. Stating a stance moves on to the next quality, and `o`, `z` and `n` don't.
- A total in the cost filter is the size of the smallest handful that pays, so `(2/R)` is under 1.
- A statement that can't be saved doesn't take effect. Saving keeps the file's other statements, even
  those about qualities that no card has any longer. One that's made by hand or in another window
  takes effect at the next reload.
- An order that's refused as changed elsewhere closes its dialog, so that `r` works. That goes for Enter
  with no words ordered, and for `x`, if only the file has an order. Orders that differ only in case are
  the same.
- An order may have a single word, but a row with none is refused. A repeated row for blanks or for an
  inclusion counts once. A keyword's row for an order or for blanks is refused.
- Circles are judged by all the inclusions, even those that don't fit today's cards, and both by what
  the window shows and by what the file has now.
- An inclusion fits if each side is a keyword or a column of yes and no. Nothing is passed on through
  one that doesn't fit. A name that no card could have as a keyword, such as `Armor 2`, never fits.
- A keyword that no card has written is among the qualities as long as some card has it by inclusion.
- A statement that doesn't fit is marked on its quality's row, and can be taken back there. If that
  quality is gone, the statement is only in the file.
- The list of cards shows cells and keywords as they're written. In a chain of inclusions, the
  comparison names the step just before.
- The comparison shows a keyword that never has an amount as "yes". If other cards give it one, an
  included keyword is "1", or as a price "no amount".
- The list of cards shows an ignored column if it has an order, and leaves out an ignored one of
  numbers.
- An undo changes only the row of the file that its statement did.
- A statement counts for `u` if it changed the window or the file. If the file had it already, its undo
  leaves the file as it is, and the message says that the file keeps it. It's still skipped if the file
  has since lost it, and refused if the file can't be checked.
- A skipped statement is never offered to `u` again, and undoing statements about other things doesn't
  take it from the window. Skipping doesn't move the selection. It comes before refusing a circle.
- A file of qualities that was deleted says nothing, so `u` skips a statement that left a row there. If
  its folder is gone, `u` is refused.
- After a reload, an undo gives the window what the file had before the statement.
- An undo that would make a circle is refused. One that's refused, for any reason, is still the next
  to be undone.
- Undoing an inclusion names and selects the quality that includes the other. `u` does nothing while a
  dialog is open.
