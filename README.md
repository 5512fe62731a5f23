# rangemode
A frozen sequence that finds the commonest value between any two positions, every value above a given share, or the leading few. You give it a memory budget, and it turns that into speed. The items can be of any type that's a Map key and owns its data, such as numbers, Text (but not Str) and records of those.

Add it with `stet add PATH_TO_THIS_FOLDER my/rangemode`, and then:

```stet
import my/rangemode { Sequence, Share }

fn main() {
  chords = Sequence<Text>.new(["C", "G", "Am", "F", "G", "F", "F", "C"], budget_bytes: 1024)
  if chords.mode(0, 5) is some(mode) { Console.print("{mode.value} {mode.count}") }  // G 2

  frequent = chords.share_index(Share(1, 4))
  for counted in frequent.above(1, 8) {
    Console.print("{counted.value} {counted.count}")  // F 3, and then G 2
  }
}
```

| Call | What it does |
|-|-|
| `Sequence<T>.new(items, budget_bytes)` | Copies the items, and builds the largest table that fits the budget. No budget is too small, even 0. |
| `sequence.mode(from, to)` | Returns the commonest value and its count, or none for an empty range. |
| `sequence.size()`, `sequence.get(position)` | Read the items back. |
| `sequence.block_size()`, `sequence.table_bytes()` | Say what the budget bought. |
| `Share(numerator, denominator)` | Makes an exact share from 0 to 1, or fails with `BadShare`. |
| `sequence.share_index(share)` | Builds the separate index for that share. If that's all you need, give the sequence a budget of 0. |
| `index.above(from, to)` | Returns every value that's strictly above the share of the range, with its count, commonest first. |
| `sequence.ranking(places, budget_bytes, left_out)` | Builds a separate index, with its own table and budget, of all the values but those in the list. Fewer than 1 place fails with `BadPlaces`, and spare places cost nothing. |
| `ranking.standings(from, to)` | Returns the range's `leaders` with their counts, commonest first, and the `total` of its items that aren't left out. |
| `ranking.above(from, to, share)` | Returns the same `total`, and as its `leaders` every value that isn't left out and is strictly above that share of it, however few the places are. |
| `ranking.block_size()`, `ranking.table_bytes()` | Say what the ranking's budget bought. |

Positions start at 0, and a range includes `from` but not `to`. One that's backward or outside the sequence fails with `BadRange`. Ties go to the value that appeared first in the whole sequence. demo/main.stet is a longer example.

## Memory and time
The sequence is cut into blocks, and a table holds the winner of every span of whole blocks. Only that winner or an item in the two ragged ends can be the mode, so at worst `mode`'s time follows the block size, and not the range's length. Four times the budget halves the block size.

Usually `mode` can rule out the ends without reading them: when a few values stand out from the rest, or when values take strict turns. It then takes well under a microsecond, and a larger budget adds little. The budget matters when many values are nearly tied, as evenly random ones are.

- **The budget covers the table alone.** An entry takes one byte for up to 256 distinct values, two for up to 65,536, and so on. The table grows to fill the budget until blocks are one item long, so don't give more than you can spare. A huge budget doesn't mean "no limit": a million items could take 500 GB, and the program stops if memory runs out.
- **The items take memory beside that:** one copy of each distinct value and about 10 bytes more, and 3.5 to 6 bytes an item for a sequence of a few million. Building needs some more for a while.
- **A share index** shares those items, and adds a few candidates for each of a set of overlapping windows. `above` counts fewer than 3 / share candidates, or scans a range that's shorter than 128 or 10 / share items. A share of 0, or of less than about 5 in a billion, always scans.
- **`new`, `share_index` and `ranking` use several cores** if they're idle, and give the same answers on any number. A query uses one.

These times are for 5 million items, a budget of 8 MB and ranges of every scale of length, on four cores. On one, building takes two to three times as long. To repeat them, run `stet build bench/load.stet -o tmp/load && tmp/load`.

| Items | `new` | Indexes for 10% and 1% | `mode` | `above` 10% | `above` 1% | Peak memory added |
|-|-|-|-|-|-|-|
| A log of 20,000 error names, with bursts | 80 ms | 25 ms | 0.3 µs | 0.25 µs | 1.1 µs | 44 MB |
| Sales of 200,000 products, whose best sellers change | 140 ms | 25 ms | 0.3 µs | 0.1 µs | 0.8 µs | 55 MB |
| Readings from 5,000 devices in turn | 80 ms | 1 ms | 0.35 µs | 0.02 µs | 0.1 µs | 37 MB |

Near ties are slower. At that size, `new` takes 0.3 s and `mode` 11 µs if the devices miss one turn in a hundred. Evenly random items with hundreds of thousands of values or more take about 1 s and 40 µs. `stet build bench/main.stet -o tmp/bench && tmp/bench 5000000 8000000` times those and other shapes.

`new` takes longer still when devices report in rounds that are each shuffled afresh. The first row here is the slowest that was measured, and other items may be slower. A smaller budget shortens the wait. To repeat that row, run `stet build bench/building.stet -o tmp/building && tmp/building shuffled_rounds 10000 1000000000`.

| 5 million items | Budget | `new` |
|-|-|-|
| Shuffled rounds of 10,000 devices | 1 GB | 28 s |
| The same | 100 MB | 4.3 s |
| The same | 8 MB | 0.6 s |
| 10,000 evenly random values | 1 GB | 1.4 s |
| Shuffled rounds of 200,000 devices | 8 MB | 3.2 s |
| A million evenly random values | 8 MB | 0.8 s |

## Ranking a log's errors
In a log that's nine tenths "ok", the mode is always "ok". A ranking leaves it out, and finds the ten commonest errors between any two points:

```stet
import my/rangemode { Sequence }

fn main() {
  lines: List<Text> = List.filled_by(5_000_000, position => {
    if position % 10 == 0 { "e{position / 10 % 20_000}" } else { "ok" }
  })

  log = Sequence<Text>.new(lines, budget_bytes: 0)
  errors = log.ranking(places: 10, budget_bytes: 8_000_000, left_out: ["ok"])
  standings = errors.standings(1_000_005, 4_000_035)
  Console.print("{standings.total} errors")  // 300003 errors
  for leader in standings.leaders {
    Console.print("{leader.value} {leader.count}")  // e1 16, e2 16, e3 16, e0 15, e4 15 and so on
  }
}
```

There's a leader for each place, or for each of the range's values that isn't left out if that's fewer. Items that are left out keep their positions. The list may be empty, repeat a value or name one that never occurs. A sequence can have any number of rankings, which share its items and can outlive it.

- **Its budget covers its table alone.** Each span of whole blocks has an entry, with a slot for each place, or for each distinct value that isn't left out if that's fewer. A slot has as many bytes as an entry of the sequence's table. If no entry fits, queries scan. Here the blocks have 5,593 items, and the table takes 7,983,420 bytes.
- **Beside that,** it keeps a byte for each distinct value, up to 6 more for each that isn't left out in a sequence of a few million, and 8 for each block. For a while, building needs about 40 bytes for each value that's ranked in each block. Each core needs 16 for each distinct value, and with many near ties about 24 more for each ranked value in each block.
- **`standings`** counts one entry's values and those in the ragged ends. So its time follows the ranking's block size and slots, and not the range's length, the list's, or the sequence's budget.

These times are for rankings like that one, on four cores. On one, building takes up to four times as long. To repeat them, run `stet build bench/ranking.stet -o tmp/ranking && tmp/ranking errors_in_turn skewed_errors even all_distinct`.

| 5 million items | `ranking` | A range of 100 | Of 20,000 | Of 4 million | Of 4 million, with a budget of 0 |
|-|-|-|-|-|-|
| The log above | 90 ms | 1 µs | 16 µs | 16 µs | 2.6 ms |
| The same, with errors that come at random | 40 ms | 1 µs | 24 µs | 23 µs | 7.5 ms |
| 20,000 evenly random values, and no "ok" | 0.3 s | 4 µs | 145 µs | 145 µs | 16 ms |
| No value twice | 0.3 s | 9 µs | 180 µs | 180 µs | 250 ms |

Building takes longer with a larger budget, and the sequence's own budget makes no difference. These times are for 1 GB. `tmp/building shuffled_rounds 200 1000000000 2` repeats the slowest that was measured.

| 5 million items | 1 place | 2 places | 10 places |
|-|-|-|-|
| A million evenly random values | 0.5 s | 0.6 s | 0.5 s |
| Squares modulo 400,009 | 0.7 s | 1.6 s | 1 s |
| No value twice | 1.1 s | 5 s | 2 s |
| Shuffled rounds of 10,000 devices | 6 s | 7 s | 22 s |
| Shuffled rounds of 200 devices | 35 s | 43 s | 18 s |

Usually few values come near a place, and the time follows the table's size. Values that stay nearly tied and come back every few blocks, as in turns or rounds, have to be tried for every span. The time then grows with the number of spans times the distinct values in a block, so a smaller budget shortens it. With 2 places, the last row takes 4.5 s at 100 MB, and 0.4 s at 8 MB.

## Alerting on a share of the errors
A share index's share is of all the items, "ok" included. To find the errors that make up more than 5% of the errors, ask a ranking:

```stet
import my/rangemode { Sequence, Share }

fn main() {
  lines: List<Text> = List.filled_by(5_000_000, position => {
    if position % 100 == 0 { return "disk" }
    if position % 10 == 0 { "e{position / 10 % 20_000}" } else { "ok" }
  })

  log = Sequence<Text>.new(lines, budget_bytes: 0)
  errors = log.ranking(places: 10, budget_bytes: 8_000_000, left_out: ["ok"])
  alerts = errors.above(1_000_005, 4_000_035, Share(5, 100))
  for alert in alerts.leaders {
    Console.print("{alert.value}: {alert.count} of {alerts.total}")  // disk: 30000 of 300003
  }
}
```

Each call can have its own share, and the values come in the leaders' order. The places and the budget change only the time, so you may get more values than there are places.

- **It takes about as long as `standings`,** 17 µs here, if fewer values are above the share than there are places, or those without a place aren't above it even together. That's always so with at least 1 / share places, such as 20 for 5%.
- **Otherwise** it also tries each distinct value that isn't left out, or scans the range if that's shorter. The number that are left out doesn't matter. With ten places, and 15 of about 20,000 errors above 5%, a range of 4 million takes 12 µs, where `standings` takes 6 µs. With 500,000 rare errors beside those 15, it takes 300 µs, where `standings` takes 30 µs.

To repeat those times, run `tmp/ranking failing_disk many_alerts rare_errors`.

## What's proved
These hold for any items, budget, share, places, list and range. The claims are in rangemode.stet, and are about the items as you gave them.
- `mode` gives the value and count of a full tally, and a tie goes to the value that appeared first in the whole sequence. It returns none only for an empty range.
- A share index's `above` misses no value that's above the share, and reports no other. Each comes once, with its true count, commonest first. Ties go as they do for `mode`.
- A sequence's table has one entry for each span of whole blocks, and never takes more than the budget. An entry has the fewest bytes that the number of distinct values allows, and no smaller block size would fit.
- `standings` gives the leaders, counts, order and total of a full tally without the values that are left out. No leader has a count of 0. Any other value in the range was left out, or else every place went to a value that's commoner or wins the tie.
- A ranking's `above` gives exactly the values that aren't left out and are strictly above the share of the true total, and that total. Each comes once, with its true count, in the leaders' order. So its answer is the same for any budget and places.
- A ranking's table has the entries and slots that are described above, and never takes more than its budget. No smaller block size would fit.
- `ranking` is refused exactly when it's given fewer than 1 place.
- `mode`, `standings` and both kinds of `above` refuse a range exactly when it's backward or outside the sequence.
- `size` and `get` give back the items.
- `Share` accepts exactly the fractions from 0 to 1 that have a positive denominator.

The proofs go through the code that runs, from the packed bytes up. That includes building the tables and the indexes, and each way that a query rules values out without reading them. No answer is checked at run time.

Where the proofs stop:
- They cover calls that return. They don't say how long a call takes, or that it can't panic or run forever. The only memory that they cover is the tables'.
- They're for items of Int and of Text, which proved.stet names. Other types run the same generic code. To prove a rule for your own type, claim it of a function that calls the package, as slow/importer_claims.sh does for a record. That takes a few minutes the first time. A program without such a claim doesn't wait for these proofs.
- They assume the standard library's claims, and that parallel work has a plain loop's result.

## What's only tested
- **That calls return.** Indexes and arithmetic that aren't proved safe are checked at run time, so a slip there would panic, and not give a wrong answer. The tests go up to 10 million items, so only the proofs and tests of single parts cover the wider numbers that longer sequences use. There's also plainer code for high counts among many rivals, and for values that crowd a scan's hash table, and short sequences can reach both. The first is tested on logs with floods and outages and on generated ones, and the second on made-up crowds.
- **That the answers are the same on any number of cores.** test/cores.sh runs on one, two, three and all of the machine's, up to 16.
- **That time follows the block size.** test/times.sh checks that `mode` is about as quick for a long range as for a short one with the same ends, and that a scan keeps up with a plain tally when values come in patterned orders. It checks the same of `standings`, and that leaving out a million values doesn't slow it down. On logs of errors, it checks that a ranking's `above` keeps up with `standings` when the leaders settle it, and otherwise is about as quick for 80 blocks as for one, and with millions of values left out as with one.
- **That a ranking is quick to make.** test/builds.sh checks that with 1, 3 and 10 places, seven shapes take at most ten times as long as a sequence of evenly random items. slow/large_rankings.sh holds four rankings of 1 GB to ten times a sequence of their own items, and checks some of their answers.
- **That a long range has few candidates,** for a share of a quarter. The other figures for time and memory were measured by hand.

The answers are also compared with a plain tally, which checks the claims' wording and the optimized build. That's done on every range of every short sequence of three values, on longer and generated sequences, on 300 of mixed shapes with up to several hundred thousand items, on 60 in which a value floods some stretches, and, for `mode` and a share index, on some ranges of a million items. test/ranking.sh checks a few answers for the two examples' logs of 5 million. test/margins.sh plants values that are one occurrence above a share or ahead of a tie, in ranges of every scale up to a million items, and up to tens of thousands of them at once.
