// Checks that a ranking with few places and a large budget takes at most ten times as long to make
// as a sequence with that budget. slow/large_rankings.sh runs an optimized build of it.

import rangemode { Ranking, Sequence }
import ../logs

const item_count = 5_000_000
const gigabyte = 1_000_000_000

data TooSlow { time: Duration, limit: Duration }
data Wrong { found: Text, expected: Text }

// Makes a ranking of a sequence that has no table of its own to help.
fn rank_in_time(
  name: Str,
  items: [Int],
  places: Int,
  budget: Size,
  left_out: [Int],
) -> Ranking<Int> {
  var start = Clock.monotonic()
  if Sequence<Int>.new(items, budget).table_bytes() == 0 { panic("the budget holds a table") }
  limit = (Clock.monotonic() - start) * 10

  sequence = Sequence<Int>.new(items, 0)
  start = Clock.monotonic()
  ranking = sequence.ranking(places, budget, left_out)
  time = Clock.monotonic() - start
  Console.print("{name} with {places.with_noun("place", "places")}: {time} of {limit}")
  if time > limit { fail TooSlow { time, limit } }
  ranking
}

fn check(found: Str, expected: Str) {
  if found != expected { fail Wrong { found, expected } }
}

fn table_of(ranking: Ranking<Int>) -> Text {
  "blocks of {ranking.block_size()} in {ranking.table_bytes()} bytes"
}

fn leaders_of(ranking: Ranking<Int>, from: Int, to: Int) -> Text {
  standings = ranking.standings(from, to)
  leaders = standings.leaders.map(leader => "{leader.value} {leader.count}")
  "{leaders.join(", ")} of {standings.total}"
}

fn check_distinct(places: Int, expected_table: Str) {
  ranking = rank_in_time("distinct", logs.distinct(item_count), places, gigabyte, [])
  check(table_of(ranking), expected_table)
  leaders = List.filled_by(places, place => "{1_000_005 + place} 1")
  check(leaders_of(ranking, 1_000_005, 4_000_035), "{leaders.join(", ")} of 3000030")
}

fn check_even() {
  ranking = rank_in_time("even", logs.even(item_count, 1_000_000), 1, gigabyte, [])
  check(table_of(ranking), "blocks of 194 in 996409953 bytes")
  check(leaders_of(ranking, 0, item_count), "879358 18 of 5000000")
  check(leaders_of(ranking, 1_000_005, 4_000_035), "457729 15 of 3000030")
}

fn check_squares() {
  ranking = rank_in_time("squares", logs.squares(item_count, 400_009), 1, gigabyte, [-1])
  check(table_of(ranking), "blocks of 194 in 996409953 bytes")
  check(leaders_of(ranking, 0, item_count), "9 23 of 4500000")
  check(leaders_of(ranking, 1_000_005, 4_000_035), "300279 15 of 2700027")
}

fn main() {
  check_distinct(10, "blocks of 613 in 997927380 bytes")
  check_distinct(1, "blocks of 194 in 996409953 bytes")
  check_even()
  check_squares()
}
