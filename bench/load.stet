// Times the package on three lifelike sequences: a log of errors, a shop's sales, and readings from
// devices that report in turn. It prints the times in milliseconds, and a checksum of the answers,
// so that two builds can be compared. An argument picks one sequence by its name.

import rangemode { Counted, Sequence, Share }
import ../tests/support/logs
import ../tests/support/ranges { ranges_of_every_scale }

const budget_bytes = 8_000_000
const range_count = 200_000
const shortest_range = 32

type Stopwatch { since: MonotonicTime, total: Duration = 0s, laps: Text = "" }

fn Stopwatch.lap(edit self, name: Str) {
  now = Clock.monotonic()
  @laps.add("{name} {(now - @since).ms()}, ")
  @total += now - @since
  @since = now
}

fn mixed(checksum: u64, value: Int, count: Int) -> u64 {
  (checksum *% 31 +% u64(value)) *% 31 +% u64(count)
}

fn text_digest(name: Str) -> Int { name.size * 256 + name[name.size - 1] }

fn measure<T: Key + Copy + Owned>(name: Str, items: [T], digest: fn(T) -> Int) {
  ranges = ranges_of_every_scale(items.size, range_count, shortest_range, seed: 3)
  var watch = Stopwatch { since: Clock.monotonic() }, checksum: u64 = 0
  sequence = Sequence<T>.new(items, budget_bytes)
  watch.lap("new")
  indexes = [10, 1].map(percent => sequence.share_index(Share(percent, 100)))
  watch.lap("indexes")

  for (from, to) in ranges {
    Counted { value, count } = sequence.mode(from, to) else panic("no range is empty")
    checksum = mixed(checksum, digest(value), count)
  }

  watch.lap("mode")
  for index in indexes {
    for (from, to) in ranges {
      for counted in index.above(from, to) {
        checksum = mixed(checksum, digest(counted.value), counted.count)
      }
    }

    watch.lap("above {index.share().numerator}%")
  }

  Console.print("{name}: {watch.laps}in all {watch.total.ms()}, answers {checksum.hex(16)}")
}

fn is_chosen(name: Str) -> Bool { Env.args().all(argument => argument == name) }

fn main() {
  if is_chosen("log") {
    measure<Text>("log", logs.error_log(), name => text_digest(name))
  }

  if is_chosen("sales") { measure<Int>("sales", logs.sales(), number => number) }
  if is_chosen("readings") { measure<Int>("readings", logs.readings(), number => number) }
}
