// Times the package on made-up sequences. The arguments are the number of items and the budget in
// bytes.

import rangemode { Sequence, Share }
import ../tests/support/ranges { ranges_of_every_scale }
import ../tests/support/shapes { Shape }
import ../tests/support/timing { timed }

const query_count = 20_000

// Prints one line of times.
fn measure(shape: Shape, size: Size, budget: Size) {
  items = shape.items(size)
  ranges = ranges_of_every_scale(size, query_count, shortest: 1, seed: 2)
  share = Share(1, 20)
  (sequence, build_time) = timed(() => Sequence<Int>.new(items, budget))
  (modes, mode_time) = timed(() => ranges.map(((from, to)) => sequence.mode(from, to)))
  (index, index_time) = timed(() => sequence.share_index(share))
  (aboves, above_time) = timed(() => ranges.map(((from, to)) => index.above(from, to)))

  // The answers are used, so that no query can be left out.
  found = modes.count(mode => mode is not none) + aboves.sum(above => above.size)
  Console.print(
    "{shape}, blocks of {sequence.block_size()}: "
      + "new {build_time}, mode {mode_time.micros() * 1000 / query_count} ns, "
      + "share_index {index_time}, above {above_time.micros() * 1000 / query_count} ns, "
      + "{found} values found"
  )
}

fn main() -> u8 {
  numbers = Env.args().map(argument => Size.of(try argument.to_int()))
  [some(size), some(budget)] = numbers else {
    Log.line("usage: bench ITEMS BUDGET_BYTES")
    return 2
  }

  if size == 0 {
    Log.line("there has to be at least one item")
    return 2
  }

  for values in [4, 200, 5000, size / 25 + 1, size] {
    shapes: List<Shape> = [
      :even(values),
      :steeply_skewed(values),
      :taking_turns(values),
      :missing_turns(values, 100),
    ]
    for shape in shapes { measure(shape, size, budget) }
  }

  0
}
