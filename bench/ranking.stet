// Times a ranking of 5 million items that has 10 places, 8 MB and "ok" left out, and prints its
// answer for one range. Arguments pick logs by their names, and the default is `errors_in_turn`.

import random
import rangemode { Sequence }

const item_count = 5_000_000
const budget_bytes = 8_000_000
const range_count = 2000

// The first two are nine tenths "ok", with 20,000 errors. The others have no "ok" at all.
type Shape = errors_in_turn | skewed_errors | even | taking_turns | all_distinct

fn make_log(shape: Shape) -> List<Text> {
  var rng = random.new(1)
  List.filled_by(item_count, position => match shape {
    :errors_in_turn => if position % 10 == 0 { "e{position / 10 % 20_000}" } else { "ok" }
    :skewed_errors => if rng.chance(0.1) { "e{rng.below(rng.below(20_000) + 1)}" } else { "ok" }
    :even => "e{rng.below(20_000)}"
    :taking_turns => "e{position % 20_000}"
    :all_distinct => "e{position}"
  })
}

// Returns the mean time of a query, for random ranges of one length.
fn time_queries<E>(length: Size, count: Size, query: fn(Int, Int) -> Int fails E) -> Duration
    fails E {
  var rng = random.new(2), total = 0
  start = Clock.monotonic()
  for _ in 0..count {
    from = rng.below(item_count - length + 1)
    total += query(from, from + length)
  }

  if total <= 0 { panic("every log has errors") }
  (Clock.monotonic() - start) / count
}

fn measure(shape: Shape) {
  log = Sequence<Text>.new(make_log(shape), 0)
  start = Clock.monotonic()
  errors = log.ranking(10, budget_bytes, ["ok"])
  build_time = Clock.monotonic() - start
  times = [100, 20_000, 4_000_000].map(length => {
    time = time_queries(length, range_count, (from, to) => errors.standings(from, to).total)
    "{length} items {time}"
  })

  unindexed = log.ranking(10, 0, ["ok"])
  scan_time = time_queries(4_000_000, 10, (from, to) => unindexed.standings(from, to).total)
  Console.print(
    "{shape.name}: building {build_time}, {times.join(", ")}, with no table {scan_time}"
  )

  standings = errors.standings(1_000_005, 4_000_035)
  leaders = standings.leaders.map(leader => "{leader.value} {leader.count}")
  Console.print("  blocks of {errors.block_size()} in {errors.table_bytes()} bytes")
  Console.print("  {leaders.join(", ")} of {standings.total}")
}

fn main() -> u8 {
  if Env.args().is_empty() { measure(:errors_in_turn) }
  for argument in Env.args() {
    shape = Shape.all.first_where(shape => argument == shape.name) else {
      Log.line("there's no log called {argument}")
      return 2
    }

    measure(shape)
  }

  0
}
