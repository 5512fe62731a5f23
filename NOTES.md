# Notes

## Open questions about the spec
None.

## Rules that must always hold
1. **Answers match a tally.** A mode and its count are what I'd get by tallying the range. So are a ranking's leaders, their counts, their order and the total, without the values that I left out, whatever the budget. A tie goes to the value that appeared first in the whole sequence, even if another comes first in my range, and even for the last place.
2. **A table fits its budget.** A sequence's table, or a ranking's, never takes more bytes than its own budget, and its block size is the smallest that fits.
3. **A share is exact.** I'm given every value that's strictly above my share and no other, each once, with its true count. A ranking's share is of the total that comes with its leaders. It gives no value that I left out, keeps the leaders' order, and gives the same answer whatever its budget and however few its places are.
4. **A range that isn't inside the sequence is refused,** and is never trimmed to fit.
5. **My wait follows the block size.**
   - At worst, the time for a mode follows the block size, whatever my range's length and values are.
   - At worst, the time for a ranking's leaders follows its own block size and slots, and not the sequence's budget. So a long range takes about as long as a short one with the same ragged ends.
   - A ranking's share takes about as long as its leaders, if fewer values are above it than there are places, or the values without a place aren't above it even together. Otherwise the extra time follows the range's length or the number of distinct values that aren't left out, whichever is less.
   - The number of values that I left out never adds to my wait for the leaders or for a share.
6. **A ranking stands apart.** It changes nothing about its sequence, the share indexes or other rankings. If I make none, it costs me no time or memory.
7. **Making a sequence or a ranking returns,** whatever my items are, with any budget that memory can hold.

## Other rules
- Items after the last whole block belong to no block, and have no entries in a table.
- If a budget can't hold one entry, the block size is one more than the number of items, and every query scans its range. So an empty sequence has a block size of 1.
- A ranking with no value left to rank has a block size of 1 and a table of 0 bytes, whatever its budget.
- With 5 million items and a budget of 1 GB, a ranking takes at most about ten times as long to make as a sequence with that budget, whatever its own sequence's budget is. That's for one place, if the items are distinct, evenly random among a million values or squares, and for ten if they're distinct. Other items or places may be slower, if README.md gives the worst time that was measured.
- Shares are equal only if they're written alike, so `Share(1, 2)` isn't `Share(2, 4)`, though they find the same values.
- The spec's "checks only that winner and the items in the ragged ends" limits what can be the mode, and isn't a list of what has to be read. A query may skip the ends' items that can't catch the winner, or scan the whole range when that's quicker. It may also count the values on a short list of those that stand out nearby, if they're no more than the ends' items. Those lists don't grow with the budget, and aren't counted in it.
