// Made-up items of each shape, for all the tests and benchmarks. Expected answers and README.md's
// times rest on these, so add a shape and don't change one.

import random

// A shape's first number is how many values it draws from, unless its comment says otherwise.
pub type Shape =
  | even(Int)
  // The same, but from the generator that users' reports use, which ignores the seed.
  | reported_even(Int)
  // Low values are commoner. It takes two nested draws, or three to be steep.
  | skewed(Int)
  | steeply_skewed(Int)
  // Each scale of value is as likely as any other.
  | long_tail(Int)
  | distinct
  | taking_turns(Int)
  | falling_turns(Int)
  // The first round's order is unlike the rest, so the ids have nothing to do with the turns.
  | changing_turns(Int)
  // About one turn in the second number is missed.
  | missing_turns(Int, Int)
  // Each turn is as many items as the second number.
  | long_turns(Int, Int)
  | shuffled_rounds(Int)
  // A value repeats about 20 times.
  | runs(Int)
  // The values rise by the first number from end to end, and are spread over the second.
  | drifting(Int, Int)
  // The values rise by one each time that the second number of items has passed, with a long tail
  // as wide as the third, and wrap around.
  | wandering(Int, Int, Int)
  // A short burst of a low value comes with the period that's the second number. The other values
  // start at the third.
  | regular_bursts(Int, Int, Int)
  // One value is about a third of the items, and changes about once in the second number of them.
  | random_bursts(Int, Int)
  // The number is a period, in which each value comes twice, so nearly all are nearly tied.
  | squares(Int)
  // The same, but every tenth item is -1.
  | gapped_squares(Int)

pub fn Shape.items(self, size: Size, seed: u64 = 1) -> List<Int> {
  var rng = random.new(seed), turn = 0
  match self {
    :even(values) => List.filled_by(size, _ => rng.below(values))
    :reported_even(values) => drawn(size, (_, draw) => draw % values)
    :skewed(values) => List.filled_by(size, _ => rng.below(rng.below(values) + 1))
    :steeply_skewed(values) => {
      List.filled_by(size, _ => rng.below(rng.below(rng.below(values) + 1) + 1))
    }
    :long_tail(values) => List.filled_by(size, _ => any_scale(edit rng, values) - 1)
    :distinct => List.filled_by(size, position => position)
    :taking_turns(values) => List.filled_by(size, position => position % values)
    :falling_turns(values) => List.filled_by(size, position => values - position % values)
    :changing_turns(values) => List.filled_by(size, position => {
      if position < values { position * 7 % values } else { position % values }
    })
    :missing_turns(values, rarity) => List.filled_by(size, _ => {
      turn += 1 + Int(rng.below(rarity) == 0)
      turn % values
    })
    :long_turns(values, length) => List.filled_by(size, position => position / length % values)
    :shuffled_rounds(values) => {
      var order = List.filled_by(values, value => value)
      List.filled_by(size, position => {
        if position % values == 0 { rng.shuffle(edit order) }
        order[position % values]
      })
    }
    :runs(values) => List.filled_by(size, position => {
      if position == 0 or rng.below(20) == 0 { turn = rng.below(values) }
      turn
    })
    :drifting(rise, spread) => {
      List.filled_by(size, position => position * rise / size + rng.below(spread))
    }
    :wandering(values, step, spread) => {
      List.filled_by(size, position => (position / step + any_scale(edit rng, spread)) % values)
    }
    :regular_bursts(values, period, lowest) => List.filled_by(size, position => {
      if position % period < position % 13 { position / period } else { lowest + rng.below(values) }
    })
    :random_bursts(values, rarity) => List.filled_by(size, _ => {
      if rng.below(rarity) == 0 { turn = rng.below(values) }
      if rng.chance(0.3) { turn } else { rng.below(values) }
    })
    :squares(period) => List.filled_by(size, position => position * position % period)
    :gapped_squares(period) => List.filled_by(size, position => {
      if position % 10 == 0 { -1 } else { position * position % period }
    })
  }
}

// A number from 1 to `most`, with each scale as likely as any other.
pub fn any_scale(edit rng: random.Rng, most: Int) -> Int {
  F64(most + 1).pow(rng.float()).to_int_clamped(1, most)
}

// Makes each item from its position and a draw, as users' reports do. Every position has a draw,
// even if it's not used.
pub fn drawn(size: Size, item_at: fn(Int, Int) -> Int) -> List<Int> {
  var draw = 1
  List.filled_by(size, position => {
    draw = draw * 48_271 % 2_147_483_647
    item_at(position, draw)
  })
}

// The shapes that each public call is compared with a plain tally on.
pub fn varied(value_count: Int) -> List<Shape> {
  [
    :even(value_count),
    :skewed(value_count),
    :falling_turns(value_count),
    :missing_turns(value_count, 3 * value_count),
    :changing_turns(value_count),
    :runs(value_count),
    :drifting(value_count, 4),
  ]
}

// Every list of this size whose items are in 0..value_count.
pub fn every_list(size: Size, value_count: Int) -> List<List<Int>> {
  List.filled_by(value_count.pow(size), number => {
    List.filled_by(size, digit => number / value_count.pow(digit) % value_count)
  })
}
