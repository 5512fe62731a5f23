# rangemode
A frozen sequence that finds the commonest value between any two positions, or every value above a given share. You give it a memory budget, and it turns that into speed. The items can be of any type that's a Map key and owns its data, such as numbers, Text (but not Str) and records of those.

Add it with `stet add PATH_TO_THIS_FOLDER my/rangemode`, and then:

```stet
import my/rangemode { Sequence, Share }

fn main() {
  chords = Sequence<Text>.new(["C", "G", "Am", "F", "G", "F", "F", "C"], budget_bytes: 1024)
  if chords.mode(0, 5) is some(mode) { Console.print("{mode.value} {mode.count}") }  // G 2

  frequent = chords.share_index(Share(1, 4))
  for counted in frequent.above(1, 8) {
    Console.print("{counted.value} {counted.count}")  // F 3, and then G 2
  }
}
```

| Call | What it does |
|-|-|
| `Sequence<T>.new(items, budget_bytes)` | Copies the items, and builds the largest table that fits the budget. Any budget works, even 0. |
| `sequence.mode(from, to)` | Returns the commonest value and its count, or none for an empty range. |
| `sequence.size()`, `sequence.get(position)` | Read the items back. |
| `sequence.block_size()`, `sequence.table_bytes()` | Say what the budget bought. |
| `Share(numerator, denominator)` | Makes an exact share from 0 to 1, or fails with `BadShare`. |
| `sequence.share_index(share)` | Builds the separate index for that share. If that's all you need, give the sequence a budget of 0. |
| `index.above(from, to)` | Returns every value that's strictly above the share of the range, with its count, commonest first. |

Positions start at 0, and a range includes `from` but not `to`. One that's backward or outside the sequence fails with `BadRange`. Ties go to the value that appeared first in the whole sequence. demo/main.stet is a longer example.

## Memory and time
The sequence is cut into blocks, and a table holds the winner of every span of whole blocks. `mode` checks that winner and the items in the two ragged ends, so its time follows the block size, and not the range's length. Four times the budget halves the block size.

- **The budget covers the table alone.** An entry takes one byte for up to 256 distinct values, two for up to 65,536, and so on. The table grows to fill the budget until blocks are one item long, so don't give more than you can spare.
- **The items take memory beside that:** one copy of each distinct value, and 7 to 9 bytes an item for a sequence of a few million. Building needs some more for a while.
- **A share index** shares those items, and adds a few candidates for each of a set of overlapping windows. `above` counts fewer than 3 / share candidates, or scans a range that's shorter than 16 / share items. A share of 0 always scans.

These times are from one core, for random ranges of random items, with 4 to all distinct values and a share of 5%. To repeat them, run `stet build bench/main.stet -o tmp/bench && tmp/bench 1000000 1000000`.

| Items | Budget | `new` | `mode` | `share_index` | `above` |
|-|-|-|-|-|-|
| 1 million | 1 MB | 0.04 to 0.4 s | 7 to 11 µs | 0.04 s | up to 4 µs |
| 10 million | 4 MB | 0.3 to 8 s | 40 to 200 µs | 0.3 to 0.6 s | up to 7 µs |

At worst, `new` takes time in proportion to the items times the blocks. That happens when thousands of values take strict turns, which took 1.5 s and 56 s at those two sizes.

## What's proved
- The table has one entry for each span of whole blocks, and never takes more than the budget. With entries of that size, no smaller block size would fit. Counting the distinct values, which sets an entry's size, is only tested.
- `mode` and `above` refuse a range exactly when it's backward or outside the sequence, and `mode` returns none only for an empty one.
- `Share` accepts exactly the fractions from 0 to 1 that have a positive denominator, and the lowest count that's above a share is worked out with no rounding error.

These cover calls that return, and the generic ones are checked for items of Int.

## What's only tested
- `mode` gives the value and count of a full tally, with ties broken as above.
- `above` misses no value above the share, reports no other, and gives true counts in order.

Both are compared with a plain tally on every range of every short sequence of three values, on longer sequences of several shapes, on generated ones, and on some ranges of a million items. Indexes and arithmetic that aren't proved safe are checked at run time.
