// Checks that queries take about as long as README.md says. test/times.sh runs an optimized build
// of it. Each time is compared with another from the same run, so the machine's speed doesn't
// matter.

import rangemode { Sequence, Share }

const value_count = 1_200_000
const golden_ratio: u64 = 0x9e37_79b9_7f4a_7c15

data TooSlow { query: Text, time: Duration, limit: Duration }

// The best of several runs, since other programs may be running too. The work returns a count, so
// that it can't be left out.
fn best_time<E>(work: fn() -> Int fails E) -> Duration fails E {
  var best = 1h
  for _ in 0..5 {
    start = Clock.monotonic()
    if work() <= 0 { panic("no range is empty") }
    best = min(best, Clock.monotonic() - start)
  }

  best
}

fn check_time(query: Str, time: Duration, limit: Duration) {
  Console.print("{query}: {time} of {limit}")
  if time > limit { fail TooSlow { query, time, limit } }
}

fn plain_tally(items: [Int]) -> List<(Int, Int)> {
  var counts = Map<Int, Int>()
  for item in items { counts.increment(item) }
  counts.map((value, count) => (-count, value)).sorted()
}

// Every value comes once in order, and then twice in the order of a golden-ratio shuffle. With no
// table and a share of 0, the queries have to scan.
fn check_scans() {
  values = List.filled_by(value_count, value => value)
  shuffled = values.sorted_by(value => u64(value) *% golden_ratio)
  items = values + List.filled_by(value_count, nth => shuffled[nth / 2])
  sequence = Sequence<Int>.new(items, 0)
  index = sequence.share_index(Share(0, 1))
  (from, to) = (value_count, value_count + 120_000)
  limit = best_time(() => plain_tally(items[from..to]).size) * 50
  check_time("mode", best_time(() => sequence.mode(from, to)?.count else 0), limit)
  check_time("above", best_time(() => index.above(from, to).size), limit)
}

fn main() { check_scans() }
