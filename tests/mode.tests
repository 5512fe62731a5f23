import rangemode { BadRange, Counted, Sequence }
import ./support/model { full_tally, spans_of_whole_blocks }
import ./support/ranges { some_ranges }
import ./support/shapes { Shape, every_list, varied }

test "the commonest value comes with its count" {
  chords = Sequence<Text>.new(["C", "G", "Am", "F", "G", "F", "F", "C"], each(0, 3, 10, 1000))
  expect chords.mode(0, 8) == Counted<Text> { value: "F", count: 3 }
  expect chords.mode(0, 5) == Counted<Text> { value: "G", count: 2 }
  expect chords.mode(2, 3) == Counted<Text> { value: "Am", count: 1 }
}

test "a tie goes by the whole sequence, and not by the range or the value" {
  numbers = Sequence<Int>.new([9, 1, 1, 9, 9], each(0..16))
  expect numbers.mode(1, 5) == Counted { value: 9, count: 2 }
  expect numbers.mode(2, 4) == Counted { value: 9, count: 1 }
}

test "the mode may win no block" {
  numbers = Sequence<Int>.new([1, 1, 1, 0, 0, 2, 2, 2, 0, 0], 3)
  expect numbers.mode(0, 10) == Counted { value: 0, count: 4 }
}

test "an empty range has no mode" {
  expect Sequence<Int>.new([], each(0, 1000)).mode(0, 0) is none
  at = each(0..=2)
  expect Sequence<Int>.new([4, 5], 1000).mode(at, at) is none
}

test "a range that isn't inside the sequence is refused" {
  (from, to) = each((-1, 2), (0, 4), (2, 1), (4, 4), (-1, -1), (Int.min_value(), Int.max_value()))
  expect Sequence<Int>.new([4, 5, 6], 100).mode(from, to) fails BadRange { size: 3, .. }
}

expect "{BadRange { from: 2, to: 9, size: 3 }}" == "2..9 isn't a range within 0..3"

data Chord { root: Text, is_minor: Bool }

test "items can be records" {
  a_minor = Chord { root: "A", is_minor: true }
  song = Sequence<Chord>.new([Chord { root: "A", is_minor: false }, a_minor, a_minor], 100)
  expect song.mode(0, 3) == Counted { value: a_minor, count: 2 }
}

test "the items can be read back" (items: List<Text>, budget: u8) {
  sequence = Sequence<Text>.new(items, budget)
  expect sequence.size() == items.size
  for position in -1..=items.size { expect sequence.get(position) == items.get(position) }
}

test "every range of every short sequence matches a tally, at every block size" {
  for items in every_list(each(0..=6), 3) {
    for budget in [0, 1, 3, 6, 21] {
      sequence = Sequence<Int>.new(items, budget)
      for to in 0..=items.size {
        for from in 0..=to {
          expect sequence.mode(from, to) == full_tally(items, from, to).first()
        }
      }
    }
  }
}

test "longer sequences of each shape match a tally" {
  items = each(varied(each(2, 9, 60, 500))).items(700)
  sequences = [0, 10, 200, 5000].map(budget => Sequence<Int>.new(items, budget))
  for (from, to) in some_ranges(items.size, 60, 2) {
    tally = full_tally(items, from, to)
    for sequence in sequences { expect sequence.mode(from, to) == tally.first() }
  }
}

// The first items give the ids an order that has nothing to do with the turns that follow.
test "values that take turns for thousands of items match a tally" {
  values = each(8, 45, 400)
  shape: Shape = each(:changing_turns(values), :missing_turns(values, 3 * values))
  items = shape.items(6000, seed: 5)
  sequences = [0, 50, 3000, 40_000].map(budget => Sequence<Int>.new(items, budget))
  for (from, to) in some_ranges(items.size, 100, 6) {
    tally = full_tally(items, from, to)
    for sequence in sequences { expect sequence.mode(from, to) == tally.first() }
  }
}

test "sequences that are long enough for shortlists match a tally" {
  values = each(3, 20, 400)
  shape: Shape = each(:even(values), :skewed(values), :runs(values), :drifting(values, 4))
  items = shape.items(9000, seed: 7)
  sequences = [0, 3000].map(budget => Sequence<Int>.new(items, budget))
  for (from, to) in some_ranges(items.size, 60, 8) {
    tally = full_tally(items, from, to)
    for sequence in sequences { expect sequence.mode(from, to) == tally.first() }
  }
}

test "the block size is the smallest whose table fits" {
  (value_count, entry_bytes) = each((5, 1), (257, 2))
  items = Shape.falling_turns(value_count).items(300)
  for budget in [0, 1, 2, 3, 5, 6, 54, 55, 109, 110, 5000, 45_149, 45_150, Size.largest()] {
    sequence = Sequence<Int>.new(items, budget)
    size = sequence.block_size()
    expect sequence.table_bytes() == spans_of_whole_blocks(300, size) * entry_bytes
    expect sequence.table_bytes() <= budget
    expect size == 1 or spans_of_whole_blocks(300, size - 1) * entry_bytes > budget
  }
}

test "a generated sequence matches a tally" (items: List<Int>, budget: u8, seed: u64) {
  sequence = Sequence<Int>.new(items, budget)
  for (from, to) in some_ranges(items.size, 10, seed) {
    expect sequence.mode(from, to) == full_tally(items, from, to).first()
  }
}
