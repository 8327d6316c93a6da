# Notes

## Open questions about the spec

- **Does the game have a resource that no cost names?** The program assumes that it may, so `1` is
  strictly cheaper than `(R/G)`, even if R and G are the only letters in the file. A game that has
  only those two should write such a cost in one way throughout.
- **Is a cost one of the "numbers" that make a near miss?** The spec lists costs apart from numbers,
  so it isn't. Otherwise every small, cheap card would be a near miss of every large, dear one.
- **Does "nothing beats" mean nothing in the filter, or nothing in the game?** It's taken as nothing
  in the game, so a card that costs 3 isn't shown as unbeaten if one that costs 2 outclasses it.
- **What is a blank number?** It may mean 0, or "doesn't apply", so it's simply different from every
  number. That can hide a pointless card, but it never condemns a good one.

## Rules that must always hold

1. A card is called outclassed exactly when another is no worse in every respect and better in at
   least one.
2. A cost is no worse than another exactly when every handful of resources that pays for the other
   pays for it too.
3. The unbeaten cards are just those that nothing beats, whatever the filter hides.
4. An opened card lists those just above and below it, with nothing in between, and going upward
   never leads in a circle.
5. Identical cards are twins, and neither outclasses the other.
6. A near miss is a card that nothing beats, and that a rival would outclass if one of its numbers
   were the same as the rival's.
7. The designer's cards are never changed, and what he has stated about a quality is never lost.
