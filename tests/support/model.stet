// A slow, plain version of the package, written from the spec. It must call nothing of the
// package's.

import rangemode { Counted, Standings }

// Every value in from..to, commonest first, and then in the order of the whole sequence.
pub fn full_tally(items: [Int], from: Int, to: Int) -> List<Counted<Int>> {
  var counts = Map<Int, Int>()
  for item in items { counts[item] = 0 }
  for item in items[from..to] { counts[item] += 1 }
  counts
    .map((value, count) => Counted { value, count })
    .filter(counted => counted.count > 0)
    .sorted_by(counted => -counted.count)
}

pub fn tally_above(
  items: [Int],
  from: Int,
  to: Int,
  numerator: Int,
  denominator: Int,
) -> List<Counted<Int>> {
  full_tally(items, from, to)
    .filter(counted => counted.count * denominator > (to - from) * numerator)
}

pub fn tally_standings(
  items: [Int],
  from: Int,
  to: Int,
  places: Int,
  left_out: [Int],
) -> Standings<Int> {
  ranked = full_tally(items, from, to).filter(counted => not left_out.has(counted.value))
  Standings {
    leaders: copy ranked[..min(places, ranked.size)],
    total: items[from..to].count(item => not left_out.has(item)),
  }
}

// The share is of the items that aren't left out.
pub fn tally_above_total(
  items: [Int],
  from: Int,
  to: Int,
  numerator: Int,
  denominator: Int,
  left_out: [Int],
) -> Standings<Int> {
  total = items[from..to].count(item => not left_out.has(item))
  leaders = full_tally(items, from, to).filter(counted => {
    not left_out.has(counted.value)
      and i128(counted.count) * i128(denominator) > i128(total) * i128(numerator)
  })

  Standings { leaders, total }
}

// Counts the spans one at a time.
pub fn spans_of_whole_blocks(item_count: Int, block_size: Int) -> Int {
  var spans = 0
  for start in 0..item_count by block_size {
    for _ in start + block_size..=item_count by block_size { spans += 1 }
  }

  spans
}
