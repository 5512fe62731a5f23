// Times how long it takes to make a sequence of 5 million items with a budget, or a ranking if
// there's a number of places. The arguments are a shape, how many values it has, and those.

import rangemode { Sequence }
import ../tests/support/shapes { Shape }
import ../tests/support/timing { timed }

const item_count = 5_000_000

// `gapped_squares` takes its period in place of a number of values.
fn shape_named(name: Str, value_count: Int) -> Shape? {
  match name {
    "reported_even" => :reported_even(value_count)
    "steeply_skewed" => :steeply_skewed(value_count)
    "taking_turns" => :taking_turns(value_count)
    "shuffled_rounds" => :shuffled_rounds(value_count)
    "gapped_squares" => :gapped_squares(value_count)
    else => none
  }
}

fn usage() -> u8 {
  Log.line("usage: building SHAPE VALUES BUDGET_BYTES [PLACES]")
  2
}

fn main() -> u8 {
  arguments = Env.args()
  [name, _, _, ..] = arguments else return usage()
  numbers = arguments[1..].map(argument => Size.of(try argument.to_int()))
  (value_count, budget, places) = match numbers {
    [some(values), some(bytes)] if values >= 1 => (values, bytes, 0)
    [some(values), some(bytes), some(count)] if values >= 1 and count >= 1 => (values, bytes, count)
    else => return usage()
  }

  shape = shape_named("{name}", value_count) else return usage()
  items = shape.items(item_count)
  (block_size, time) = if places == 0 {
    (sequence, sequence_time) = timed(() => Sequence<Int>.new(items, budget))
    (sequence.block_size(), sequence_time)
  } else {
    sequence = Sequence<Int>.new(items, 0)
    (ranking, ranking_time) = timed(() => sequence.ranking(places, budget, [-1]))
    (ranking.block_size(), ranking_time)
  }

  Console.print("{time}, with blocks of {block_size}")
  0
}
