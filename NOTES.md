# Notes

## Open questions about the spec

- **Does the game have a resource that no cost names?** The program assumes that it may, so `1` is
  strictly cheaper than `(R/G)`, even if R and G are the only letters in the file. A game that has
  only those two should write such a cost in one way throughout.
- **Is a cost one of the "numbers" that make a near miss?** The spec lists costs apart from numbers,
  so it isn't. Otherwise every small, cheap card would be a near miss of every large, dear one.
- **Does "nothing beats" mean nothing in the filter, or nothing in the game?** It's taken as nothing
  in the game, so a card that costs 3 isn't shown as unbeaten if one that costs 2 outclasses it.
- **What is a blank number?** It may mean 0, or "doesn't apply", so it's simply different from every
  number. That can hide a pointless card, but it never condemns a good one.
- **Can a keyword's amount be a price, as in `Cycling 2`?** A missing keyword counts as 0, so if
  Cycling is stated to be bad, a card without it outclasses one with it. Whatever the stance, `Cycling 0`
  is the same as no Cycling. For now, such a price belongs in a column, left blank on other cards.
- **Could `2G1W` mean two G and one W?** It's read as three of anything, a G and a W, so it's the same
  cost as `1G2W`, with no warning. It could be refused, as `1R/G` is. For now, write `GGW`.
- **Should a column of TRUE and FALSE, or yes and no, be ranked?** They're words, so stating that it's
  good changes nothing. That can hide a pointless card. For now, use 1 and 0, or a keyword.

## Rules that must always hold

1. A card is called outclassed exactly when another is no worse in every respect and better in at
   least one.
2. A cost is no worse than another exactly when every handful of resources that pays for the other
   pays for it too.
3. The unbeaten cards are just those that nothing beats, whatever the filter hides.
4. An opened card lists those just above and below it, with nothing in between, and going upward
   never leads in a circle.
5. Identical cards are twins, and neither outclasses the other.
6. A near miss is a card that nothing beats, and that a rival would outclass if one of its numbers
   were the same as the rival's.
7. The designer's cards are never changed, and what he has stated about a quality is never lost.
8. The ranking and the open pages always follow the stances that have been stated.
9. Cards are listed in the order of the file, and each is counted once.

## Other rules

- Names, types, keywords and column titles are matched without regard to case.
- A file is refused, with the line, if two cards share a name, a card has a keyword twice, a cell has
  no column title, or a cost can't be read. After a reload that's refused, the earlier cards stay.
- A file's cells are separated by commas, semicolons, tabs or bars, whichever its header uses.
- A cost has no spaces or small letters, and `1R/G` is refused, since those could be misread. `X` is a
  resource like any other letter, and not a variable amount. An amount is below 2^32.
- A handful pays for a cost even if some of it is left over.
- A number is written with a point, has at most six decimal places, and is within about nine
  trillion of 0. Any other cell counts as a word, and is never rounded. Different words are simply
  different, even in a column that's good or bad. The screen of qualities points out a word among
  numbers.
- If any card gives a keyword an amount, that keyword is a number: 1 by itself, and 0 where it's
  missing. A keyword that never has an amount can't make a near miss.
- A keyword's amount is a number that follows a space of any kind. One that could be misread gets the
  file refused: a comma between digits (`Armor 1,5`), or two numbers at the end (`Armor 1 000`).
  Any other ending is part of the name, so `Armor X` is a keyword of its own.
- A number that's simply different can make a near miss, as a good or bad one can.
- Two cards can be each other's near miss, as a 3/1 and a 2/2 are. Each one's page then lists the
  other twice, as nearly above and as nearly below.
- The selected card, rival or quality stays selected through a reload, a stance or a pin, as long as
  it's still listed. Stating a stance moves on to the next quality.
- A total in the cost filter is the size of the smallest handful that pays, so `(2/R)` is under 1.
- A stance that can't be saved doesn't take effect. Saving keeps the file's other statements, even
  those about qualities that no card has any longer. One that's made by hand or in another window
  takes effect at the next reload.
