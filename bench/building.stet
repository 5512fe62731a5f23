// Times how long it takes to make a sequence of 5 million items with a budget, or a ranking if
// there's a number of places. The arguments are a shape, how many values it has, and those.

import random
import rangemode { Sequence }
import ../tests/logs

const item_count = 5_000_000

// `squares` takes its period in place of a number of values.
type Shape = even | skewed | taking_turns | shuffled_rounds | squares

fn make_items(shape: Shape, value_count: Int) -> List<Int> {
  var rng = random.new(1)
  match shape {
    :even => logs.even(item_count, value_count)
    :skewed => List.filled_by(item_count, _ => rng.below(rng.below(rng.below(value_count) + 1) + 1))
    :taking_turns => List.filled_by(item_count, position => position % value_count)
    :shuffled_rounds => {
      var order = logs.distinct(value_count)
      List.filled_by(item_count, position => {
        if position % value_count == 0 { rng.shuffle(edit order) }
        order[position % value_count]
      })
    }
    :squares => logs.squares(item_count, value_count)
  }
}

fn usage() -> u8 {
  Log.line("usage: building SHAPE VALUES BUDGET_BYTES [PLACES]")
  2
}

fn main() -> u8 {
  arguments = Env.args()
  [name, _, _, ..] = arguments else return usage()
  shape = Shape.all.first_where(shape => name == shape.name) else return usage()
  numbers = arguments[1..].map(argument => Size.of(try argument.to_int()))
  (value_count, budget, places) = match numbers {
    [some(values), some(bytes)] if values >= 1 => (values, bytes, 0)
    [some(values), some(bytes), some(count)] if values >= 1 and count >= 1 => (values, bytes, count)
    else => return usage()
  }

  items = make_items(shape, value_count)
  var start = Clock.monotonic()
  sequence = Sequence<Int>.new(items, if places == 0 { budget } else { 0 })
  var block_size = sequence.block_size()
  if places >= 1 {
    start = Clock.monotonic()
    block_size = sequence.ranking(places, budget, [-1]).block_size()
  }

  Console.print("{Clock.monotonic() - start}, with blocks of {block_size}")
  0
}
