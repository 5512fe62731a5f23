// Times the package on made-up sequences, and checks some of its answers against a plain tally.
// The arguments are the number of items and the budget in bytes.

import rangemode { Counted, Sequence, Share }
import ../tests/support/ranges { ranges_of_every_scale }
import ../tests/support/shapes { Shape }
import ../tests/support/timing { timed }

const query_count = 20_000
const checked_count = 20

fn plain_tally(items: [Int], from: Int, to: Int) -> List<Counted<Int>> {
  var counts = Map<Int, Int>()
  for item in items { counts[item] = 0 }
  for item in items[from..to] { counts[item] += 1 }
  counts.map((value, count) => Counted { value, count }).sorted_by(counted => -counted.count)
}

// Prints one line of times, and returns whether the answers that were checked were right.
fn measure(shape: Shape, size: Size, budget: Size) -> Bool {
  items = shape.items(size)
  ranges = ranges_of_every_scale(size, query_count, shortest: 1, seed: 2)
  share = Share(1, 20)
  (sequence, build_time) = timed(() => Sequence<Int>.new(items, budget))
  (modes, mode_time) = timed(() => ranges.map(((from, to)) => sequence.mode(from, to)))
  (index, index_time) = timed(() => sequence.share_index(share))
  (aboves, above_time) = timed(() => ranges.map(((from, to)) => index.above(from, to)))
  Console.print(
    "{shape}, blocks of {sequence.block_size()}: "
      + "new {build_time}, mode {mode_time.micros() * 1000 / query_count} ns, "
      + "share_index {index_time}, above {above_time.micros() * 1000 / query_count} ns"
  )

  for at, (from, to) in ranges[..checked_count] {
    tally = plain_tally(items, from, to)
    above =
      tally.filter(counted => counted.count * share.denominator > (to - from) * share.numerator)
    if modes[at] != tally.first() or aboves[at] != above {
      Log.line("wrong answer for {from}..{to}")
      return false
    }
  }

  true
}

fn main() -> u8 {
  numbers = Env.args().map(argument => Size.of(try argument.to_int()))
  [some(size), some(budget)] = numbers else {
    Log.line("usage: bench ITEMS BUDGET_BYTES")
    return 2
  }

  if size == 0 {
    Log.line("there has to be at least one item")
    return 2
  }

  for values in [4, 200, 5000, size / 25 + 1, size] {
    shapes: List<Shape> = [
      :even(values),
      :steeply_skewed(values),
      :taking_turns(values),
      :missing_turns(values, 100),
    ]
    for shape in shapes {
      if not measure(shape, size, budget) { return 1 }
    }
  }

  0
}
