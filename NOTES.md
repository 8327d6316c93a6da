# Notes

## Rules that must always hold

1. A card is called outclassed exactly when another is no worse in every respect and better in at
   least one.
2. A cost is no worse than another exactly when every handful of resources that pays for the other
   pays for it too.
3. The unbeaten cards are just those that nothing in the whole deck beats, whatever the filter hides.
4. An opened card lists those just above and below it, with nothing in between, and going upward
   never leads in a circle.
5. Identical cards are twins, and neither outclasses the other.
6. A near miss is a card that nothing beats, and that a rival would outclass if one of its numbers
   were the same as the rival's.
7. The designer's cards are never changed. The ranked cards are the ones that were read, with their
   names, types, costs and written numbers. They're listed in the order of the file, and each is
   counted once.
8. What he has stated is never lost, and no save leaves a file that the program would refuse.
9. The ranking and the open pages always follow what has been stated.
10. Where a quality is a price, a card that has it is never outclassed by, or the twin of, one that
    lacks it or charges more for it. A card that has it with no amount and one that gives an amount are
    never twins, and neither outclasses the other.
11. Two cards of which only one has a keyword that's simply different or not stated are never twins,
    and neither outclasses the other.
12. A column of yes and no gives every card the same standing as if it had been written as a keyword.
13. Every card has exactly the standing that it would have if its included keywords, and its zeros
    outside prices, were written in its row.
14. An undo takes effect exactly when saving it succeeds. After a statement and its undo, with nothing
    in between, every card stands as it did before.
15. An undo replaces only what its statement left in the file, and an order only the one that the window
    showed.

## Other rules

### Reading the files

- Names, types, keywords, words and column titles are matched without regard to case, so orders that
  differ only in case are the same.
- A file's cells are separated by commas, semicolons, tabs or bars, whichever its header uses.
- The cards are refused, with the line, if two share a name, one has a keyword twice, a cell has no
  column title, or a cost can't be read.
- A cost has no spaces or small letters, and `1R/G` is refused, since those could be misread. So is a
  digit after a letter inside brackets. An amount is below 2^32.
- A number has at most six decimal places, and is within about nine trillion of 0. Any other cell counts
  as a word, and is never rounded.
- A keyword's amount is a number that follows a space of any kind. One that could be misread gets the
  file refused: a comma between digits (`Armor 1,5`), or two numbers at the end (`Armor 1 000`).
  Any other ending is part of the name, so `Armor X` is a keyword of its own.
- An order may have a single word, but a row with none is refused. A repeated row for blanks or for an
  inclusion counts once. A keyword's row for an order or for blanks is refused.

### Ranking

- A handful pays for a cost even if some of it is left over. The game may have resources that no cost
  names, so `1` is strictly cheaper than `(R/G)`, even if R and G are the only letters in the file.
- A blank is simply different from every number, except as a price or where blanks count as 0. A word
  that has no order is simply different from numbers, blanks and other words, even as a price.
- Two cards that lack a price are equal in it. A price that never has an amount ranks as if it were good.
- Any two numbers can make a near miss, even where they're simply different or a price. A cost can't,
  and nor can a keyword that no card gives an amount. Lacking any other keyword, or having it with no
  amount, can make one only where that counts as 0 or as 1.
- An inclusion fits if each side is a keyword or a column of yes and no. Nothing is passed on through
  one that doesn't fit. A name that no card could have as a keyword, such as `Armor 2`, never fits.

### The screens

- The selected card, rival or quality stays selected through a reload, a statement or a pin, as long
  as it's still listed. Stating a stance moves on to the next quality, and `o`, `z` and `n` don't.
- The list shows cells and keywords as they're written. It shows an ignored column if that has an order,
  and leaves out an ignored one of numbers.
- A total in the cost filter is the size of the smallest handful that pays, so `(2/R)` is under 1.
- Two cards can be each other's near miss, as a 3/1 and a 2/2 are. Each one's page then lists the
  other twice, as nearly above and as nearly below.
- The comparison shows a keyword that never has an amount as "yes". If other cards give it one, an
  included keyword is "1", or as a price "no amount". In a chain of inclusions, it names the step just
  before.
- The screen of qualities points out a word among numbers. It lists a keyword that no card has written
  as long as some card has it by inclusion.
- A statement that doesn't fit is marked on its quality's row, and can be taken back there. If that
  quality is gone, the statement is only in the file.

### Saving and undoing

- A statement that can't be saved doesn't take effect. Saving keeps the file's other statements. One
  that's made by hand or in another window takes effect at the next reload.
- Circles are judged by all the inclusions, even those that don't fit today's cards, and both by what
  the window shows and by what the file has now.
- An order that's refused as changed elsewhere closes its dialog, so that `r` works. That goes for Enter
  with no words ordered, and for `x`, if only the file has an order.
- A statement counts for `u` if it changed the window or the file, and each gets back its own. So a
  quality can be "not stated" on the screen while the file has its stance. After a reload, the window gets
  what the file had. If the file already had the statement, it keeps it, and the message says so.
- Every undo checks the file, even if it has nothing to put back there. A file that was deleted says
  nothing, so `u` skips a statement that left a row in it. If the file can't be checked, as when its
  folder is gone, `u` is refused.
- A skip comes before refusing a circle, and doesn't move the selection. A skipped statement is never
  offered to `u` again, and undoing statements about other things doesn't take it from the window.
- Undoing an inclusion names and selects the quality that includes the other. `u` does nothing while a
  dialog is open.
