// Times the package on three lifelike sequences: a log of errors, a shop's sales, and readings from
// devices that report in turn. It prints the times in milliseconds. An argument picks one sequence
// by its name.

import rangemode { Sequence, Share }
import ../tests/support/logs
import ../tests/support/ranges { ranges_of_every_scale }

const budget_bytes = 8_000_000
const range_count = 200_000
const shortest_range = 32

type Stopwatch { since: MonotonicTime, total: Duration = 0s, laps: Text = "" }

fn Stopwatch.lap(edit self, name: Str) {
  now = Clock.monotonic()
  @laps.add("{name} {(now - @since).ms()}, ")
  @total += now - @since
  @since = now
}

fn measure<T: Key + Copy + Owned>(name: Str, items: [T]) {
  ranges = ranges_of_every_scale(items.size, range_count, shortest_range, seed: 3)
  var watch = Stopwatch { since: Clock.monotonic() }
  sequence = Sequence<T>.new(items, budget_bytes)
  watch.lap("new")
  indexes = [10, 1].map(percent => sequence.share_index(Share(percent, 100)))
  watch.lap("indexes")

  // The counts are added up and printed, so that no query can be left out.
  var counted = 0
  for (from, to) in ranges { counted += sequence.mode(from, to)?.count else 0 }
  watch.lap("mode")
  for index in indexes {
    for (from, to) in ranges { counted += index.above(from, to).sum(each => each.count) }
    watch.lap("above {index.share().numerator}%")
  }

  Console.print("{name}: {watch.laps}in all {watch.total.ms()}, {counted} items counted")
}

fn is_chosen(name: Str) -> Bool { Env.args().all(argument => argument == name) }

fn main() {
  if is_chosen("log") { measure<Text>("log", logs.error_log()) }
  if is_chosen("sales") { measure<Int>("sales", logs.sales()) }
  if is_chosen("readings") { measure<Int>("readings", logs.readings()) }
}
