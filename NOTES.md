# Notes

## Open questions about the spec
None.

## Rules that must always hold
1. The value and the count that I'm given for a range are the ones that I'd get by tallying it.
2. A tie goes to the value that appeared first in the whole sequence, even if another comes first in my range.
3. The table never takes more bytes than my budget.
4. The block size is the smallest whose table fits my budget.
5. No value above the share that I declared is ever missed, by a share index or by a ranking, however few its places are.
6. A value at or below that share is never reported, and each one that is comes once, with its true count.
7. A range that isn't inside the sequence is refused, and is never trimmed to fit.
8. At worst, the time that I wait for a mode follows the block size, whatever my range's length and values are.
9. A ranking's leaders, their counts, their order and the total are what I'd get by tallying the range without the values that I left out, whatever the budget. Rule 2 also decides who gets the last place.
10. A ranking's table never takes more than its own budget, and no smaller block size would fit.
11. With a given block size and places, I wait about as long for a ranking of a long range as for a short one with the same ragged ends. At worst, the time follows that block size and the slots, and not the number of values left out or the sequence's budget.
12. A ranking changes nothing about its sequence, the share indexes or other rankings. If I make none, it costs me no time or memory.
13. Each value that a ranking gives me for a share is strictly above that share of the range's total, isn't one that I left out, and comes once, with its true count, in the leaders' order. The comparison is exact, and the total is the one that comes with the leaders.
14. A ranking's answer for a share is the same whatever its budget.
15. I wait about as long for a share as for the leaders, if fewer values are above it than there are places, or the values without a place aren't above it even together. Otherwise the extra time follows the range's length or the number of distinct values that aren't left out, whichever is less.
16. Whatever my items are, and with any budget that memory can hold, making a sequence or a ranking returns.
17. The number of values that I left out never adds to my wait for a share.

## Other rules
- Items after the last whole block belong to no block, and have no entries in the table.
- If the budget can't hold one entry, the block size is one more than the number of items, and every query scans its range.
- An empty sequence has a block size of 1.
- The three rules above hold for a ranking too, except that one with no value left to rank has a block size of 1 and a table of 0 bytes, whatever its budget.
- A ranking with fewer than 1 place is refused, even if there's nothing to rank.
- With 5 million items and a budget of 1 GB, a ranking takes at most about ten times as long to make as a sequence with that budget, whatever its own sequence's budget is. That's for one place, if the items are distinct, evenly random among a million values or squares, and for ten if they're distinct. Other items or places may be slower, if README.md gives the worst time that was measured.

### Decided by the owner
These were open questions, here or in REVIEWS.md.
- **A budget covers only its table.** The items and their positions take the same memory whatever the budget is.
- **A budget beyond the machine's memory isn't refused.** The block size is still the smallest that fits it, and the program stops if memory runs out.
- **A mode doesn't have to read the ragged ends.** The spec's "checks only that winner and the items in the ragged ends" limits what can win, and isn't a list of what has to be read. A query starts from the table's winner, and skips the ends' items that can't catch it. Where a short list of the values that stand out nearby names those that might, and they're no more than the ends' items, it counts them, without first looking whether they're in an end. It scans a whole range when that's quicker. The lists don't grow with the budget, and aren't counted in it.
- **The end of a range isn't inside it,** as with a slice.
- **A share is declared once for each index,** and a sequence can have any number of indexes.
- **Shares are equal only if they're written alike,** so `Share(1, 2)` isn't `Share(2, 4)`, though they find the same values.
- **With more values above a share than places, a ranking gives them all.** Rule 11 is about the leaders, and rule 15 about shares. Very many rare values may make such a call slow.
- **A ranking may keep a few bytes for each value that isn't left out,** outside its budget.
- **Making a sequence may be slow when values come in shuffled rounds,** if the budget is large.
