// Asks about many ranges of a million items of each shape, and compares the first few answers with
// a plain tally. test/large.sh runs an optimized build of it.

import rangemode { Sequence, Share }
import ../support/answers { Wrong }
import ../support/model { full_tally, tally_above }
import ../support/ranges { ranges_of_every_scale }
import ../support/shapes { Shape }

const size = 1_000_000
const range_count = 20_000

// A tally is slow, so the other ranges only show that their queries return.
const tallied_count = 20

fn check_shape(shape: Shape) {
  Console.print("{shape}")
  items = shape.items(size)
  sequence = Sequence<Int>.new(items, 100_000)
  index = sequence.share_index(Share(1, 20))
  for nth, (from, to) in ranges_of_every_scale(size, range_count, shortest: 1, seed: 2) {
    found = (sequence.mode(from, to) else panic("no range is empty"), index.above(from, to))
    if nth >= tallied_count { continue }
    expected = (full_tally(items, from, to)[0], tally_above(items, from, to, 1, 20))
    if found != expected {
      fail Wrong { found: "{found} in {from}..{to}", expected: "{expected}" }
    }
  }
}

fn main() {
  for values in [4, 200, 5000, size / 25 + 1, size] {
    shapes: List<Shape> = [
      :even(values),
      :steeply_skewed(values),
      :taking_turns(values),
      :missing_turns(values, 100),
    ]
    for shape in shapes { check_shape(shape) }
  }
}
