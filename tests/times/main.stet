// Checks that queries take about as long as README.md says. test/times.sh runs an optimized build
// of it. Each time is compared with another from the same run, so the machine's speed doesn't
// matter.

import random
import rangemode { Ranking, Sequence, Share }
import ../support/logs { item_count }
import ../support/shapes { Shape }
import ../support/timing { best_time, best_time_of_20, check_time }

const budget = 100_000
const golden_ratio: u64 = 0x9e37_79b9_7f4a_7c15

fn plain_tally(items: [Int]) -> List<(Int, Int)> {
  var counts = Map<Int, Int>()
  for item in items { counts.increment(item) }
  counts.map((value, count) => (-count, value)).sorted()
}

// Orders that have a pattern, of the kinds that defeat a simple hash.
type Order = by_product(u64) | by_remainder(Int) | by_low_bits

fn sort_key(order: Order, value: Int) -> u64 {
  match order {
    :by_product(multiplier) => u64(value) *% multiplier
    :by_remainder(divisor) => u64(value % divisor)
    :by_low_bits => u64(value).reverse_bits()
  }
}

// Every value comes once, and then some come twice more in this order. With no table and a share of
// 0, a query has to scan those, which should be about as quick as a plain tally.
fn check_scans(order: Order) {
  value_count = 1_200_000
  values = List.filled_by(value_count, value => value)
  ordered = values.sorted_by(value => sort_key(order, value))
  items = values + List.filled_by(value_count, nth => ordered[nth / 2])
  sequence = Sequence<Int>.new(items, 0)
  index = sequence.share_index(Share(0, 1))
  ranking = sequence.ranking(10, 0, [])
  for length in [2000, 30_000, 120_000, 500_000] {
    (from, to) = (value_count, value_count + length)
    limit = best_time(() => plain_tally(items[from..to]).size) * 50
    mode_time = best_time(() => sequence.mode(from, to)?.count else 0)
    check_time("mode of {length} {order}", mode_time, limit)
    check_time("above of {length} {order}", best_time(() => index.above(from, to).size), limit)
    standings_time = best_time(() => ranking.standings(from, to).total)
    check_time("standings of {length} {order}", standings_time, limit)
  }
}

// Times a query of range_count ranges that have this many whole blocks of a size, and this many
// items in each end.
fn time_ranges<E>(
  range_count: Int,
  size: Int,
  block_count: Int,
  end_size: Int,
  query: fn(Int, Int) -> Int fails E,
) -> Duration fails E {
  best_time(() => {
    var total = 0
    for nth in 0..range_count {
      first = 1 + nth % 10
      (from, to) = (first * size - end_size, (first + block_count) * size + end_size)
      total += query(from, to)
    }

    total
  })
}

fn time_modes(sequence: Sequence<Int>, block_count: Int) -> Duration {
  time_ranges(1000, sequence.block_size(), block_count, 2, (from, to) => {
    sequence.mode(from, to)?.count else 0
  })
}

fn shapes_for(value_count: Int) -> List<Shape> {
  [
    :even(value_count),
    :skewed(value_count),
    :taking_turns(value_count),
    :long_turns(value_count, 2),
    :drifting(value_count, 1),
  ]
}

// With the same ragged ends, a range of any length and shape should be about as quick as a short
// one of random items, whose ends have to be checked in full.
fn check_long_ranges() {
  limit = time_modes(Sequence<Int>.new(Shape.even(30_000).items(item_count), budget), 1) * 10
  for value_count in [5, 200, 700, 30_000, item_count] {
    for shape in shapes_for(value_count) {
      sequence = Sequence<Int>.new(shape.items(item_count), budget)
      for percent in [1, 10, 50, 90] {
        time = time_modes(sequence, item_count / sequence.block_size() * percent / 100)
        check_time("mode of {percent}% of {shape}", time, limit)
      }
    }
  }
}

fn time_standings(ranking: Ranking<Int>, block_count: Int, end_size: Int) -> Duration {
  time_ranges(200, ranking.block_size(), block_count, end_size, (from, to) => {
    ranking.standings(from, to).total
  })
}

// With the same ragged ends, a ranking should be about as quick for a long range as for one block.
// The sequence has no table of its own to help.
fn check_long_standings(shape: Shape) {
  ranking = Sequence<Int>.new(shape.items(item_count), 0).ranking(10, budget, [1])
  for end_size in [2, 500] {
    limit = time_standings(ranking, 1, end_size) * 5
    for percent in [10, 85] {
      time = time_standings(ranking, item_count / ranking.block_size() * percent / 100, end_size)
      query = "standings of {percent}% of {shape}, ends of {end_size}"
      check_time(query, time, limit)
    }
  }
}

// Leaving out a million values should make a ranking no slower than leaving out none.
fn check_long_list() {
  sequence = Sequence<Int>.new(Shape.even(2_000_000).items(item_count), 0)
  limit = time_standings(sequence.ranking(10, budget, []), 50, 2) * 5
  ranking = sequence.ranking(10, budget, List.filled_by(1_000_000, value => value))
  check_time("standings with a million values left out", time_standings(ranking, 50, 2), limit)
}

fn rank_errors(common_count: Int, per_thousand: Int) -> Ranking<Int> {
  Sequence<Int>.new(logs.common_errors(common_count, per_thousand), 0).ranking(10, budget, [0])
}

fn time_alerts(ranking: Ranking<Int>, block_count: Int, end_size: Int) -> Duration {
  share = Share(5, 100)
  time_ranges(200, ranking.block_size(), block_count, end_size, (from, to) => {
    ranking.above(from, to, share).total
  })
}

// A share should be about as quick as the leaders when they settle it. In the last log they're
// all above it, and the other errors are too few to be.
fn check_alerts() {
  for (common_count, per_thousand) in [(0, 60), (2, 60), (9, 60), (10, 97)] {
    ranking = rank_errors(common_count, per_thousand)
    for block_count in [1, 80] {
      limit = time_standings(ranking, block_count, 500) * 3
      query = "alerts of {block_count} blocks, {common_count} common errors"
      check_time(query, time_alerts(ranking, block_count, 500), limit)
    }
  }
}

// With more errors above the share than places, a long range should still be about as quick as one
// block.
fn check_many_alerts() {
  ranking = rank_errors(15, 60)
  limit = time_alerts(ranking, 1, 500) * 5
  check_time("more alerts than places", time_alerts(ranking, 80, 500), limit)
}

// With 4.5 million values left out and 15 ranked, a share should be about as quick as the leaders.
fn check_tagged() {
  items = logs.tagged()
  ranking = Sequence<Int>.new(items, 0).ranking(10, 8_000_000, items.filter(item => item < 0))
  (from, to) = (500_000, 4_500_000)
  limit = best_time_of_20(() => ranking.standings(from, to).total) * 3
  for denominator in [20, 15] {
    share = Share(1, denominator)
    time = best_time_of_20(() => ranking.above(from, to, share).total)
    check_time("1/{denominator} of a tagged log", time, limit)
  }
}

// Ranks just the errors of a log.
fn rank_among(rare_count: Int, other_count: Int) -> Ranking<Int> {
  items = logs.errors_among(rare_count, other_count)
  Sequence<Int>.new(items, 0).ranking(10, 8_000_000, items.filter(item => item < 0))
}

// For any range and share, the same errors should be about as quick to find among millions of
// values that are left out as among one.
fn check_left_out(rare_count: Int) {
  (among_one, among_many) = (rank_among(rare_count, 1), rank_among(rare_count, 100 * item_count))
  for length in [1000, 15_000, 40_000, 400_000, 4_000_000] {
    for share in [Share(0, 1), Share(1, 1000), Share(1, 20)] {
      (from, to) = (500_001, 500_001 + length)
      limit = best_time_of_20(() => among_one.above(from, to, share).total) * 4
      query = "{share.numerator}/{share.denominator} of {length}, {rare_count} rare errors"
      check_time(query, best_time_of_20(() => among_many.above(from, to, share).total), limit)
    }
  }
}

fn main() {
  check_long_ranges()
  check_long_list()
  check_alerts()
  check_many_alerts()
  for rare_count in [1, 20_000, item_count] { check_left_out(rare_count) }
  check_tagged()
  for value_count in [3, 700, item_count] {
    for shape in shapes_for(value_count) { check_long_standings(shape) }
  }

  var rng = random.new(1)
  for multiplier in [1, golden_ratio, 3 *% golden_ratio, ~golden_ratio, rng.next()] {
    check_scans(:by_product(multiplier))
  }

  for divisor in [16, 21, 987, 1024, 2 + rng.below(1000)] { check_scans(:by_remainder(divisor)) }
  check_scans(:by_low_bits)
}
