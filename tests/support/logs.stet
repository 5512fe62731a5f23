// Long logs that are lifelike, or that users have reported trouble with. Expected answers,
// checksums and README.md's times rest on these, so add a log and don't change one.

import random
import ./shapes { drawn }

// The size of each log that doesn't give its own.
pub const item_count = 5_000_000

// One value floods the start, and 20,000 others share the rest.
pub fn flood() -> List<Int> {
  drawn(200_000, (position, draw) => if position < 70_000 { -1 } else { draw % 20_000 })
}

// Nine tenths of the items are -1, apart from one stretch that has only errors.
pub fn outage(size: Size) -> List<Int> {
  drawn(size, (position, draw) => {
    is_error = position % 10 == 0 or size / 2 <= position < size / 2 + size / 100
    if is_error { draw % 20_000 } else { -1 }
  })
}

// Fifteen errors take turns in a tenth of the items, and each other item has a negative value of
// its own.
pub fn tagged() -> List<Int> {
  List.filled_by(item_count, position => if position % 10 == 0 {
    position / 10 % 15
  } else {
    -position
  })
}

// Nine tenths of the items are 0, and the rest are errors. Each common error makes up so many in a
// thousand of those, and the others are drawn from 20,000 rare ones.
pub fn common_errors(common_count: Int, per_thousand: Int) -> List<Int> {
  var rng = random.new(1)
  List.filled_by(item_count, position => {
    if position % 10 != 0 { return 0 }
    common = rng.below(1000) / per_thousand
    1 + if common < common_count { common } else { common_count + rng.below(20_000) }
  })
}

// Every tenth item is one of 15 common errors, or at times a rare one. The other items are drawn
// from other_count negative values.
pub fn errors_among(rare_count: Int, other_count: Int) -> List<Int> {
  var rng = random.new(1), other_rng = random.new(2)
  List.filled_by(item_count, position => {
    if position % 10 != 0 { return -1 - other_rng.below(other_count) }
    if rng.chance(0.9) { rng.below(15) } else { 15 + rng.below(rare_count) }
  })
}

// The first four are nine tenths "ok", with about 20,000 errors. In `many_alerts`, more of those
// are above 5% than there are places. So they are in `rare_errors`, which also has 500,000 errors
// that occur once. The others have no "ok" at all.
pub type TextLog =
  | errors_in_turn
  | skewed_errors
  | failing_disk
  | many_alerts
  | rare_errors
  | even
  | taking_turns
  | all_distinct

pub fn TextLog.lines(self) -> List<Text> {
  var rng = random.new(1)
  List.filled_by(item_count, position => match self {
    :skewed_errors => if rng.chance(0.1) { "e{rng.below(rng.below(20_000) + 1)}" } else { "ok" }
    :failing_disk if position % 100 == 0 => "disk"
    :many_alerts if position % 10 == 0 and rng.chance(0.9) => "e{rng.below(15)}"
    :errors_in_turn | :failing_disk | :many_alerts => {
      if position % 10 == 0 { "e{position / 10 % 20_000}" } else { "ok" }
    }
    :rare_errors if position % 10 == 0 => "rare {position}"
    :rare_errors => if position % 2 == 1 { "e{rng.below(15)}" } else { "ok" }
    :even => "e{rng.below(20_000)}"
    :taking_turns => "e{position % 20_000}"
    :all_distinct => "e{position}"
  })
}

// Draws numbers from 0, with the nth about 1 / n^exponent times as likely as the first.
type LongTail { totals: List<F64> }

fn LongTail.new(value_count: Size, exponent: F64) -> LongTail {
  var totals = List<F64>(), total = 0.0
  for nth in 1..=value_count {
    total += F64(nth).pow(-exponent)
    totals.push(total)
  }

  LongTail { totals: totals.map(so_far => so_far / total) }
}

fn LongTail.draw(self, edit rng: random.Rng) -> Int {
  chosen = rng.float()
  @totals.partition_point(total => total < chosen)
}

// About a tenth of the log is bursts, in which one name is most of the items.
pub fn error_log() -> List<Text> {
  kinds = ["timeout", "refused", "denied", "not_found", "overflow", "reset", "bad_input"]
  names: List<Text> = List.filled_by(20_000, number => "{kinds[number % kinds.size]}_{number}")
  tail = LongTail(names.size, 1.1)
  var rng = random.new(1), items = List<Text>(), bursting = 0, burst_end = 0
  for position in 0..item_count {
    if position >= burst_end and rng.below(8000) == 0 {
      bursting = rng.below(names.size)
      burst_end = position + (20 << rng.below(9))
    }

    is_burst = position < burst_end and rng.chance(0.7)
    items.push(names[if is_burst { bursting } else { tail.draw(edit rng) }])
  }

  items
}

// Every 50,000 sales, a fifth of the 100 best sellers give their places to other products.
pub fn sales() -> List<Int> {
  var rng = random.new(2), items = List<Int>()
  var products = List.filled_by(200_000, number => 1_000_000 + 37 * number)
  rng.shuffle(edit products)
  tail = LongTail(products.size, 0.95)
  for position in 0..item_count {
    if position % 50_000 == 0 {
      for _ in 0..20 { products.swap(rng.below(100), rng.below(products.size)) }
    }

    items.push(products[tail.draw(edit rng)])
  }

  items
}

// 5,000 devices report in turn.
pub fn readings() -> List<Int> {
  List.filled_by(item_count, position => 70_000 + position % 5000)
}
