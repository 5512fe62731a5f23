// Checks that a ranking with few places and a large budget takes at most ten times as long to make
// as a sequence with that budget. test/builds.sh runs an optimized build of it, and
// slow/large_rankings.sh passes `large`, for tables of a gigabyte.

import rangemode { Ranking, Sequence }
import ../support/answers { check, summary, table_of }
import ../support/shapes { Shape }
import ../support/timing { check_time, timed }

const item_count = 5_000_000
const gigabyte = 1_000_000_000

fn time_limit(items: [Int], budget: Size) -> Duration {
  (table_bytes, time) = timed(() => Sequence<Int>.new(items, budget).table_bytes())
  if table_bytes == 0 { panic("the budget holds a table") }
  time * 10
}

// Makes a ranking of a sequence that has no table of its own to help. It gets three tries, since
// other programs may be running too.
fn rank_in_time(
  name: Str,
  items: [Int],
  places: Int,
  budget: Size,
  left_out: [Int],
  yardstick: [Int],
) -> Ranking<Int> {
  sequence = Sequence<Int>.new(items, 0)
  var tries = 0
  loop {
    limit = time_limit(yardstick, budget)
    (ranking, time) = timed(() => sequence.ranking(places, budget, left_out))
    tries += 1
    if time > limit and tries < 3 { continue }
    check_time("{name} with {places.with_noun("place", "places")}", time, limit)
    return ranking
  }
}

fn rank_large(name: Str, items: [Int], places: Int, left_out: [Int]) -> Ranking<Int> {
  rank_in_time(name, items, places, gigabyte, left_out, items)
}

fn check_distinct(places: Int, expected_table: Str) {
  ranking = rank_large("distinct", Shape.distinct.items(item_count), places, [])
  check(table_of(ranking), expected_table)
  leaders = List.filled_by(places, place => "{1_000_005 + place} 1")
  check(summary(ranking.standings(1_000_005, 4_000_035)), "{leaders.join(", ")} of 3000030")
}

fn check_even() {
  ranking = rank_large("even", Shape.reported_even(1_000_000).items(item_count), 1, [])
  check(table_of(ranking), "blocks of 194 in 996409953 bytes")
  check(summary(ranking.standings(0, item_count)), "879358 18 of 5000000")
  check(summary(ranking.standings(1_000_005, 4_000_035)), "457729 15 of 3000030")
}

fn check_squares() {
  ranking = rank_large("squares", Shape.gapped_squares(400_009).items(item_count), 1, [-1])
  check(table_of(ranking), "blocks of 194 in 996409953 bytes")
  check(summary(ranking.standings(0, item_count)), "9 23 of 4500000")
  check(summary(ranking.standings(1_000_005, 4_000_035)), "300279 15 of 2700027")
}

// A sequence of some of these shapes takes next to no time, so each is held to one of evenly random
// items.
fn check_shapes() {
  size = 2_000_000
  shapes: List<Shape> = [
    :even(size / 5),
    :steeply_skewed(size / 25),
    :drifting(size / 10, 1000),
    :long_turns(size, 3),
    :taking_turns(size / 4),
    :distinct,
    :squares(200_003),
  ]

  yardstick = shapes[0].items(size)
  for shape in shapes {
    items = shape.items(size)
    for places in [1, 3, 10] {
      _ = rank_in_time("{shape}", items, places, 100_000_000, [0], yardstick)
    }
  }
}

fn main() {
  if not Env.args().any(argument => argument == "large") { return check_shapes() }
  check_distinct(10, "blocks of 613 in 997927380 bytes")
  check_distinct(1, "blocks of 194 in 996409953 bytes")
  check_even()
  check_squares()
}
