# Reviews

## Independent review, 2027-01-07
No answer was wrong, and no valid call panicked. The public claims say what the spec does. All three bugs were in what the claims leave out, which is time, and use from another project.

### Bugs, all fixed
1. **No program that imported the package could be released.** The README's example, in a new project, should ship. `stet release` spent three minutes on the package's proofs, and then refused it.
2. **A scan's time could grow with the square of its range.** The items were 5 million numbers in order, and then the same ones in a golden-ratio shuffle. With a share of 0, `above` took 57 s for the first million of the shuffle, where a random order took 0.1 s. With a budget of 0, a `mode` took 13 s.
3. **`mode` got slower with the range's length, whatever the budget,** though the README says that its time follows the block size. With 5 million items and 1 GB, a long range of 700 nearly tied values took 13 µs, and a shorter one 2 µs. A range with no repeats slowed down too.

### Also tried
- 76,500 generated sequences of up to 6 million items, against a plain tally. Their sizes, periods, ranges, budgets and shares were mostly at or beside a power of two or a limit.
- Sizes beyond the tests': 2.2 billion items, and 24 million items with 2^24 distinct values and with one more.
- Thirteen types of item, among them optionals, lists, variants and `()`, and queries from several cores at once.
- The times of twelve shapes, at budgets of 1 KB, 8 MB and 1 GB.

### Decided by the owner
All three stay as the package behaves, and NOTES.md has them as rules.
- **Should the budget cover all of the memory?** No. It covers only the table, as the spec says. With a budget of 0, 5 million distinct Ints still added about 200 MB to the process, and 280 MB at the peak. Counting everything would mean refusing small budgets.
- **Should a budget beyond the machine's memory be refused?** No. A million items with `Size.largest()` stop the program, which runs out of memory. That follows from the spec's smallest block size. A floor on the block size would break that rule.
- **Should `Share(1, 2)` equal `Share(2, 4)`?** No, so a caller who keeps indexes by share may build one twice. Reducing the fraction would change the numerator and denominator that they read back.

## Second independent review, of rankings and their shares, 2027-01-07
No answer was wrong, and no valid call panicked. There's one bug, in the time that a ranking takes to build. Times are from an optimized importer, on four cores.

### Bugs, all fixed
1. **A ranking with few places and a large budget takes minutes to build, where seconds would do.** The items are 5 million Ints, the call is `ranking(1, 1_000_000_000, left_out)`, and the sequence is given the same budget.

   | The item at position p | Left out | `Sequence.new` | `ranking` |
   |-|-|-|-|
   | `p` | nothing | 1.4 s | 127 s |
   | Evenly random, below a million | nothing | 3.1 s | 120 s |
   | Skewed like sales, as `below(below(below(200_000) + 1) + 1)` | nothing | 1.2 s | 107 s |
   | `if p % 10 == 0 { -1 } else { p * p % 400_009 }` | -1 | 0.6 s | 66 s |

   It should take a few seconds. With one place and nothing left out, a ranking's table has the same blocks (194 items), size and winners as the sequence's, which is built 40 to 90 times as fast. For the last row, a sequence of just the items that aren't left out takes 2.9 s. The second row also takes 74 s with three places, and 37 s with one place at 100 MB. The first takes 40 s with ten places. README.md does say that a larger budget or fewer places is slower, but its figures for that are 3 s and 8 s.

### Also tried
- 911,000 generated sequences of up to 4 million items, in twelve shapes, against a plain tally. Each had three rankings, with 1 to the largest Int of places, budgets from 0 up, and none, some, nearly all or all of the values left out. That checked `standings`, both kinds of `above`, `mode` and a ranking's block size, often at a block's edge.
- Shares of 0 and 1, and at and just under the last place's count, with denominators near the largest Int. In 3.6 million calls, more values were above the share than there were places.
- Rankings of eleven types of item, of an empty sequence, and that outlive their sequence. Ranges and places at the ends of Int. Building and querying from several cores at once.
- The times of eleven shapes, with 1 to a billion places and budgets of 8 MB to 1 GB, and of one at 50 million items.
- Each thing that README.md calls proved, against its claims and the item types that they're proved for. All hold.

### Decided by the owner
Yes for very many rare errors, and no for values that are left out, which no longer add to the time.
- **Is it all right for an alert to be up to 1,000 times slower than the leaders, just when many errors pass the share?** This was the open question in NOTES.md, and it keeps to rule 15, but it can cost far more than README.md's 100 µs. These have 5 million items, ten places, 8 MB, a share of 5% and ranges of 4 million. With 15 common errors among 500,000 that occur once, `above` took 2.2 ms and `standings` 55 µs. Values that are left out count too: with 15 errors and 4.5 million other values, all left out, they took 11 ms and 11 µs. A caller can avoid it by asking for at least 1 / share places.

## Third independent review, of building a sequence, 2027-01-08
This one looked at sequences whose character changes partway, at small and middling budgets, and at importers in other languages. There's one bug, a panic. No call that returned gave a wrong answer. Times are from an optimized importer.

### Bugs, all fixed
1. **`Sequence.new` panics on ordinary logs, in which one value floods a stretch and many values share another.** The items are `List.filled_by(size, p => …)`, after `var rng = random.new(1)`, and the call is `Sequence<Int>.new(items, budget)`.

   | The log | Size | The item at position p | Budgets that panic | The mode of it all |
   |-|-|-|-|-|
   | One error floods the start | 200,000 | `if p < 70_000 { -1 } else { rng.below(20_000) }` | 1,024 and 4,096 | -1, 70,000 times |
   | Nine tenths "ok", with one outage | 5 million | `if p % 10 == 0 or 2_500_000 <= p < 2_550_000 { rng.below(20_000) } else { -1 }` | 16,384, 65,536 and 1,000,000 | -1, 4,455,000 times |
   | The same, twice as long | 10 million | `if p % 10 == 0 or 5_000_000 <= p < 5_100_000 { rng.below(20_000) } else { -1 }` | 8,000,000 | -1, 8,910,000 times |

   It should return a sequence, since README.md says that any such items will do and that no budget is too small. With a budget of 0 it does, and gives those modes. With the budgets above, the program exits with 101, and prints `stopped: Where at deps/my.rangemode/src/tiles.stet:385 (not a valid Size)`. Two of those budgets, 1,024 and 8,000,000, are README.md's own.

   A caller can't tell which budgets are safe: the first row works at 100 and at 16,384, and the second at 4,096 and at 8,000,000. The first row panics in a release, under `stet run` and on one core. Text items panic too, as do 5 million sales with one burst of a best seller, or with a product that's launched partway. README.md names this gap, under "That calls return", but says that the plainer code is for sequences of over 5 million items. These logs show that short ones use it.

### Also tried
- 2,000 generated sequences, each of two to six unlike stretches of up to 1.5 million items, with budgets of 1 byte to 30 MB. 49 of them panicked as above, and none in any other way. For the rest, `mode`, `standings` and both kinds of `above` matched a plain tally.
- An importer built as a library for JavaScript, for WebAssembly and for Python. All three gave the same answers for 300 sequences of up to 300,000 items, with denominators of the largest Int.
- The times of `new`, `mode` and share indexes down to 1 in 100,000, for 5 million items at 8 MB, 100 MB and 1 GB. The shapes included request ids that each occur a fixed number of times, shuffled rounds, late devices, drifting values, long runs, and Ints whose low 32 bits are 0.

### Decided by the owner
Yes, and README.md gives the times.
- **Is it all right for `new` to be 20 times slower when devices report in a changing order?** With 5 million items and 1 GB, rounds of 10,000 devices that are shuffled each time take 30 s on four cores and 119 s on one. Devices in turn that are each up to 1,000 positions late also take 30 s on four, and 10,000 evenly random values take 1.4 s. README.md warns that near ties are slower, but calls evenly random items the slowest case, at about 1 s for 8 MB. At that budget, shuffled rounds of 200,000 take 3.4 s.
