// Times the package on made-up sequences, and checks some of its answers against a plain tally.
// The arguments are the number of items and the budget in bytes.

import random
import rangemode { Counted, Sequence, Share }

const query_count = 20_000
const checked_count = 20

type Shape = even | skewed | taking_turns | missing_turns

fn make_items(shape: Shape, size: Size, value_count: Int) -> List<Int> {
  var rng = random.new(1), turn = 0
  List.filled_by(size, position => match shape {
    :even => rng.below(value_count)
    :skewed => rng.below(rng.below(rng.below(value_count) + 1) + 1)
    :taking_turns => position % value_count
    :missing_turns => {
      turn += if rng.below(100) == 0 { 2 } else { 1 }
      turn % value_count
    }
  })
}

// Each scale of length is as likely as any other.
fn make_ranges(size: Size) -> List<(Int, Int)> {
  var rng = random.new(2)
  List.filled_by(query_count, _ => {
    length = F64(size).pow(rng.float()).to_int_clamped(1, size)
    from = rng.below(size - length + 1)
    (from, from + length)
  })
}

fn plain_tally(items: [Int], from: Int, to: Int) -> List<Counted<Int>> {
  var counts = Map<Int, Int>()
  for item in items { counts[item] = 0 }
  for item in items[from..to] { counts[item] += 1 }
  counts.map((value, count) => Counted { value, count }).sorted_by(counted => -counted.count)
}

fn timed<R, E>(work: fn() -> R fails E) -> (R, Duration) fails E {
  start = Clock.monotonic()
  answer = work()
  (answer, Clock.monotonic() - start)
}

// Prints one line of times, and returns whether the answers that were checked were right.
fn measure(shape: Shape, size: Size, value_count: Int, budget: Size) -> Bool {
  items = make_items(shape, size, value_count)
  ranges = make_ranges(size)
  share = Share(1, 20)
  (sequence, build_time) = timed(() => Sequence<Int>.new(items, budget))
  (modes, mode_time) = timed(() => ranges.map(((from, to)) => sequence.mode(from, to)))
  (index, index_time) = timed(() => sequence.share_index(share))
  (aboves, above_time) = timed(() => ranges.map(((from, to)) => index.above(from, to)))
  Console.print(
    "{shape.name}, {value_count} values, blocks of {sequence.block_size()}: "
      + "new {build_time}, mode {mode_time.micros() * 1000 / query_count} ns, "
      + "share_index {index_time}, above {above_time.micros() * 1000 / query_count} ns"
  )

  for at, (from, to) in ranges[..checked_count] {
    tally = plain_tally(items, from, to)
    above =
      tally.filter(counted => counted.count * share.denominator > (to - from) * share.numerator)
    if modes[at] != tally.first() or aboves[at] != above {
      Log.line("wrong answer for {from}..{to}")
      return false
    }
  }

  true
}

fn main() -> u8 {
  numbers = Env.args().map(argument => Size.of(try argument.to_int()))
  [some(size), some(budget)] = numbers else {
    Log.line("usage: bench ITEMS BUDGET_BYTES")
    return 2
  }

  if size == 0 {
    Log.line("there has to be at least one item")
    return 2
  }

  for shape in Shape.all {
    for value_count in [4, 200, 5000, size / 25 + 1, size] {
      if not measure(shape, size, value_count, budget) { return 1 }
    }
  }

  0
}
