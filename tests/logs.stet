// Long logs that users have reported trouble with.

// Makes each item from its position and a draw. Every position has a draw, even if it's not used.
fn drawn(size: Size, item_at: fn(Int, Int) -> Int) -> List<Int> {
  var draw = 1
  List.filled_by(size, position => {
    draw = draw * 48_271 % 2_147_483_647
    item_at(position, draw)
  })
}

// One value floods the start, and 20,000 others share the rest.
pub fn flood() -> List<Int> {
  drawn(200_000, (position, draw) => if position < 70_000 { -1 } else { draw % 20_000 })
}

// Nine tenths of the items are -1, apart from one stretch that has only errors.
pub fn outage(size: Size) -> List<Int> {
  drawn(size, (position, draw) => {
    is_error = position % 10 == 0 or size / 2 <= position < size / 2 + size / 100
    if is_error { draw % 20_000 } else { -1 }
  })
}

// Fifteen errors take turns in a tenth of the items, and each other item has a negative value of
// its own.
pub fn tagged() -> List<Int> {
  List.filled_by(5_000_000, position => if position % 10 == 0 {
    position / 10 % 15
  } else {
    -position
  })
}

pub fn distinct(size: Size) -> List<Int> { List.filled_by(size, position => position) }

pub fn even(size: Size, value_count: Int) -> List<Int> {
  drawn(size, (_, draw) => draw % value_count)
}

// Apart from -1, each value comes twice in a period, so nearly all of them are nearly tied.
pub fn squares(size: Size, period: Int) -> List<Int> {
  List.filled_by(size, position => if position % 10 == 0 {
    -1
  } else {
    position * position % period
  })
}
