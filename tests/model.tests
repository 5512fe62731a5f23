// A slow, plain version of the package, written from the spec, and inputs to compare them on.

import random
import rangemode { Counted, Standings }

// Every value in from..to, commonest first, and then in the order of the whole sequence.
pub fn full_tally(items: [Int], from: Int, to: Int) -> List<Counted<Int>> {
  var counts = Map<Int, Int>()
  for item in items { counts[item] = 0 }
  for item in items[from..to] { counts[item] += 1 }
  counts
    .map((value, count) => Counted { value, count })
    .filter(counted => counted.count > 0)
    .sorted_by(counted => -counted.count)
}

pub fn tally_above(
  items: [Int],
  from: Int,
  to: Int,
  numerator: Int,
  denominator: Int,
) -> List<Counted<Int>> {
  full_tally(items, from, to)
    .filter(counted => counted.count * denominator > (to - from) * numerator)
}

pub fn tally_standings(
  items: [Int],
  from: Int,
  to: Int,
  places: Int,
  left_out: [Int],
) -> Standings<Int> {
  ranked = full_tally(items, from, to).filter(counted => not left_out.has(counted.value))
  Standings {
    leaders: copy ranked[..min(places, ranked.size)],
    total: items[from..to].count(item => not left_out.has(item)),
  }
}

// The share is of the items that aren't left out.
pub fn tally_above_total(
  items: [Int],
  from: Int,
  to: Int,
  numerator: Int,
  denominator: Int,
  left_out: [Int],
) -> Standings<Int> {
  total = items[from..to].count(item => not left_out.has(item))
  leaders = full_tally(items, from, to).filter(counted => {
    not left_out.has(counted.value)
      and i128(counted.count) * i128(denominator) > i128(total) * i128(numerator)
  })

  Standings { leaders, total }
}

// Counts the spans one at a time.
pub fn spans_of_whole_blocks(item_count: Int, block_size: Int) -> Int {
  var spans = 0
  for start in 0..item_count by block_size {
    for _ in start + block_size..=item_count by block_size { spans += 1 }
  }

  spans
}

// Every list of this size whose items are in 0..value_count.
pub fn every_list(size: Size, value_count: Int) -> List<List<Int>> {
  List.filled_by(value_count.pow(size), number => {
    List.filled_by(size, digit => number / value_count.pow(digit) % value_count)
  })
}

pub type Shape = even | skewed | taking_turns | missing_turns | changing_turns | runs | drifting

pub fn shaped_items(shape: Shape, size: Size, value_count: Int, seed: u64) -> List<Int> {
  var rng = random.new(seed), items = List<Int>(), turn = 0
  for position in 0..size {
    items.push(match shape {
      :even => rng.below(value_count)
      :skewed => rng.below(rng.below(value_count) + 1)
      :taking_turns => value_count - position % value_count
      :missing_turns => {
        turn += 1 + Int(rng.below(3 * value_count) == 0)
        turn % value_count
      }
      :changing_turns => if position < value_count {
        position * 7 % value_count
      } else {
        position % value_count
      }
      :runs => if position > 0 and rng.below(20) > 0 {
        items[position - 1]
      } else {
        rng.below(value_count)
      }
      :drifting => position * value_count / size + rng.below(4)
    })
  }

  items
}

// Ranges of every scale of length, so that short ones are as likely as long ones.
pub fn some_ranges(size: Size, count: Size, seed: u64) -> List<(Int, Int)> {
  var rng = random.new(seed), ranges: List<(Int, Int)> = [(0, size)]
  for _ in 0..count {
    length = rng.below((size >> rng.below(8)) + 1)
    from = rng.below(size - length + 1)
    ranges.push((from, from + length))
  }

  ranges
}
