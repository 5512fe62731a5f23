// Ranges to ask about, for all the tests and benchmarks.

import random

// The whole sequence, and then some ranges that are often short and may be empty.
pub fn some_ranges(size: Size, count: Size, seed: u64) -> List<(Int, Int)> {
  var rng = random.new(seed), ranges: List<(Int, Int)> = [(0, size)]
  for _ in 0..count {
    length = rng.below((size >> rng.below(8)) + 1)
    from = rng.below(size - length + 1)
    ranges.push((from, from + length))
  }

  ranges
}

// Each scale of length is as likely as any other, from `shortest` up to the whole sequence.
pub fn ranges_of_every_scale(
  size: Size,
  count: Size,
  shortest: Size,
  seed: u64,
) -> List<(Int, Int)> {
  var rng = random.new(seed)
  List.filled_by(count, _ => {
    scale = (F64(size) / F64(shortest)).pow(rng.float())
    length = (F64(shortest) * scale).to_int_clamped(shortest, size)
    from = rng.below(size - length + 1)
    (from, from + length)
  })
}

pub fn ranges_of_length(size: Size, count: Size, length: Size, seed: u64) -> List<(Int, Int)> {
  var rng = random.new(seed)
  List.filled_by(count, _ => {
    from = rng.below(size - length + 1)
    (from, from + length)
  })
}
