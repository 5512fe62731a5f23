# rangemode
Which error, product or chord came up most between these two points? This package answers that for any range of a sequence that doesn't change. It also finds every value above a given share of a range, or the leading few. You give it a memory budget, and it turns that into speed.

## Find the commonest value
Add the package with `stet add PATH_TO_THIS_FOLDER my/rangemode`. Make a sequence of your items once, and then ask it about any ranges:

```stet
import my/rangemode { Sequence, Share }

fn main() {
  chords = Sequence<Text>.new(["C", "G", "Am", "F", "G", "F", "F", "C"], budget_bytes: 1024)
  if chords.mode(0, 5) is some(mode) { Console.print("{mode.value} {mode.count}") }  // G 2

  frequent = chords.share_index(Share(1, 4))
  for counted in frequent.above(1, 8) {
    Console.print("{counted.value} {counted.count}")  // F 3, and then G 2
  }
}
```

`mode` gives a range's commonest value and its count, or none if the range is empty. A share index gives every value that's strictly above its share of a range, commonest first. Each index has one share, and a sequence can have any number of indexes.

- The items can be of any type that's a Map key and owns its data, such as numbers, Text (but not Str) and records of those. The sequence copies them, and `size` and `get` read them back.
- Positions start at 0, and a range includes `from` but not `to`. A range that's backward or outside the sequence fails with `BadRange`.
- A tie goes to the value that appeared first in the whole sequence.
- A share is an exact fraction from 0 to 1, and any other fails with `BadShare`.
- The budget changes only the speed, and no budget is too small. If you never call `mode`, give the sequence 0.

demo/main.stet is a longer example, and rangemode.stet documents each call.

## Rank the leading few
In a log that's nine tenths "ok", the mode is always "ok". A ranking leaves out the values that you list, and finds the commonest of the rest:

```stet
import my/rangemode { Sequence }

fn main() {
  lines: List<Text> = List.filled_by(5_000_000, position => {
    if position % 10 == 0 { "e{position / 10 % 20_000}" } else { "ok" }
  })

  log = Sequence<Text>.new(lines, budget_bytes: 0)
  errors = log.ranking(places: 10, budget_bytes: 8_000_000, left_out: ["ok"])
  standings = errors.standings(1_000_005, 4_000_035)
  Console.print("{standings.total} errors")  // 300003 errors
  for leader in standings.leaders {
    Console.print("{leader.value} {leader.count}")  // e1 16, e2 16, e3 16, e0 15, and e4 to e9 15
  }
}
```

You get a leader for each place, or fewer if the range has fewer values to rank. The total is the number of the range's items that aren't left out. Items that are left out keep their positions, and the list may be empty, repeat a value or name one that never occurs. Fewer than 1 place fails with `BadPlaces`.

A sequence can have any number of rankings, each with its own budget. Rankings and share indexes use the sequence's items without copying them, and can outlive it.

A ranking also finds the values above a share of its total, such as the errors that make up more than 5% of the errors:

```stet
import my/rangemode { Sequence, Share }

fn main() {
  lines: List<Text> = List.filled_by(5_000_000, position => {
    if position % 100 == 0 { return "disk" }
    if position % 10 == 0 { "e{position / 10 % 20_000}" } else { "ok" }
  })

  log = Sequence<Text>.new(lines, budget_bytes: 0)
  errors = log.ranking(places: 10, budget_bytes: 8_000_000, left_out: ["ok"])
  alerts = errors.above(1_000_005, 4_000_035, Share(5, 100))
  for alert in alerts.leaders {
    Console.print("{alert.value}: {alert.count} of {alerts.total}")  // disk: 30000 of 300003
  }
}
```

Each call can have its own share. You get every value that's above it, even if there are more of them than places.

## What's proved
These hold for any items, budget, share, places, list and range. The claims are in rangemode.stet.
- `mode` gives the value and count of a full tally, and a tie goes to the value that appeared first. It returns none only for an empty range.
- `standings` gives the leaders, counts, order and total of a full tally without the values that are left out.
- Both kinds of `above` give exactly the values that are above the share, each once, with its true count, commonest first. A ranking's gives the true total too, and no value that's left out.
- A sequence's table, or a ranking's, never takes more than its budget, and no smaller block size would fit.
- A range, a share or a number of places is refused exactly when it's invalid, as described above.
- `size` and `get` give back the items.

The proofs go through the code that runs, and no answer is checked at run time. They stop in three places:
- They cover calls that return. They don't say how long a call takes, or that it can't panic or run forever. The only memory that they cover is the tables'.
- They're for items of Int and of Text, which proved.stet names. Other types run the same generic code. To prove a rule for your own type, claim it of a function that calls the package, as slow/importer_claims.sh does. That takes a few minutes the first time, and a program without such a claim doesn't wait.
- They assume the standard library's claims, and that parallel work has a plain loop's result.

## What's only tested
- **Calls return.** A slip in an index or a sum would panic, and not give a wrong answer. The tests go up to 10 million items, and include logs with floods and outages. Only tests of single parts reach the wider numbers that longer sequences use.
- **The optimized build is right on any number of cores.** Its answers are compared with a plain tally on hundreds of long sequences, and some of those are run on one, two, three and all of the cores.
- **Other types of item work,** such as records and optionals.
- **A query's time follows the block size,** and not the range's length or the number of values that are left out.
- **A ranking is quick to make** for seven shapes of items, where it takes at most ten times as long as a sequence of random ones.

The figures below were measured by hand.

## Memory and its limits
The items are cut into blocks, and a table has an entry for every span of whole blocks. A query counts just that entry's values and those in the range's two ragged ends, so at worst its time follows the block size. Four times the budget halves the block size, and `block_size` and `table_bytes` say what a budget bought.

- **A table grows to fill its budget,** until its blocks are one item long, so don't give more than you can spare. A huge budget isn't refused: a million items could take 500 GB, and the program stops if memory runs out.
- **A budget covers the table alone.** A sequence's entry takes one byte for up to 256 distinct values, two for up to 65,536, and so on. A ranking's takes that for each place, or for each value that it ranks if those are fewer.
- **The items take memory beside that.** There's one copy of each distinct value and about 10 bytes more, and 3.5 to 6 bytes an item for a sequence of a few million. A share index adds a few candidates for each stretch of the items. A ranking adds up to 7 bytes for each distinct value, and 8 for each block.
- **Building needs more for a while.** A ranking needs about 40 bytes for each ranked value in each block. Each core needs 16 for each distinct value, and with many near ties about 24 more for each ranked value in each block.

## Times, and the slow cases
These times are for 5 million items and a budget of 8 MB, unless they say otherwise, on four cores. Building uses the cores that are idle, and takes two to four times as long on one. A query uses one core.

| Items | `new` | `mode` | `above` 1% | Peak memory added |
|-|-|-|-|-|
| A log of 20,000 error names, with bursts | 80 ms | 0.3 µs | 1.1 µs | 44 MB |
| Sales of 200,000 products | 140 ms | 0.3 µs | 0.8 µs | 55 MB |
| Readings from 5,000 devices in turn | 80 ms | 0.35 µs | 0.1 µs | 37 MB |

The ranking of errors above takes 90 ms to make, and 16 µs for the standings of a long range. Its alerts take about as long. These cases are slower.

**Near ties slow a query.** `mode` takes 11 µs if the devices miss one turn in a hundred, and 40 µs for evenly random items with hundreds of thousands of values. With nothing left out, `standings` takes 145 µs for 20,000 evenly random values, and 180 µs if no value comes twice. A larger budget shortens those.

**With no table, a query scans its range.** With a budget of 0, the standings of 4 million items take 2.6 ms for the log of errors, and 250 ms if no value comes twice. A share index always scans if its share is 0, or less than about 5 in a billion. Otherwise it counts fewer than 3 / share candidates, or scans a range that's shorter than 128 or 10 / share items.

**An alert is slower if values above the share fill every place,** and the rest together are above it too. It then tries each value that isn't left out, or scans the range if that's shorter. With ten places and 15 errors above 5%, it takes 12 µs among 20,000 errors, and 300 µs among 500,000, where `standings` takes 6 µs and 30 µs. To avoid that, ask for at least 1 / share places.

**Building is slow if the budget is large and values stay nearly tied,** as when devices report in rounds that are each shuffled afresh. A smaller budget shortens the wait. The times in bold are the slowest that were measured, and other items may be slower.

| Items | Budget | `new` |
|-|-|-|
| Shuffled rounds of 10,000 devices | 1 GB | **28 s** |
| The same | 100 MB | 4.3 s |
| The same | 8 MB | 0.6 s |
| Shuffled rounds of 200,000 devices | 8 MB | 3.2 s |
| 10,000 evenly random values | 1 GB | 1.4 s |
| A million evenly random values | 8 MB | 0.8 s |

| Items | `ranking` at 1 GB, with 1 place | 2 places | 10 places |
|-|-|-|-|
| A million evenly random values | 0.5 s | 0.6 s | 0.5 s |
| Squares modulo 400,009 | 0.7 s | 1.6 s | 1 s |
| No value twice | 1.1 s | 5 s | 2 s |
| Shuffled rounds of 10,000 devices | 6 s | 7 s | 22 s |
| Shuffled rounds of 200 devices | 35 s | **43 s** | 18 s |

A ranking's slow builds grow with the number of spans times the distinct values in a block. The slowest takes 4.5 s at 100 MB, and 0.4 s at 8 MB.

AGENTS.md is the guide for programmers, and says how to repeat these times.
