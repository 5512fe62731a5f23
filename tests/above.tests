import rangemode { BadRange, BadShare, Counted, Sequence, Share, ShareIndex }
import ./support/model { tally_above }
import ./support/ranges { some_ranges }
import ./support/shapes { every_list, varied }

fn index_of(items: [Int], numerator: Int, denominator: Int) -> ShareIndex<Int> {
  Sequence<Int>.new(items, 0).share_index(Share(numerator, denominator))
}

test "values come commonest first, and then in the order of the whole sequence" {
  expect index_of([9, 1, 1, 9, 9, 5, 5, 5, 7], 1, 5).above(1, 9) == [
    Counted { value: 5, count: 3 },
    Counted { value: 9, count: 2 },
    Counted { value: 1, count: 2 },
  ]
}

test "a value that's exactly at the share isn't above it" {
  index = index_of(List.filled(300, 1) + List.filled(700, 2), 7, 10)
  expect index.above(0, 1000).is_empty()
  expect index.above(1, 1000) == [Counted { value: 2, count: 700 }]
}

test "a share that's barely above 0 finds every value" {
  expect index_of([4, 5, 5], 1, Int.max_value()).above(0, 3)
    == [Counted { value: 5, count: 2 }, Counted { value: 4, count: 1 }]
}

test "an empty range has no values" {
  expect index_of([], 0, 1).above(0, 0).is_empty()
  expect index_of([4, 5], 0, 1).above(2, 2).is_empty()
}

test "a range that isn't inside the sequence is refused" {
  (from, to) = each((-1, 2), (0, 4), (2, 1), (4, 4), (Int.min_value(), Int.max_value()))
  expect index_of([4, 5, 6], 1, 2).above(from, to) fails BadRange { size: 3, .. }
}

test "an index knows its share" {
  expect index_of([1], 1, 4).share() == Share(1, 4)
  expect index_of([1], 5, 4) fails BadShare { .. }
}

test "every range of every short sequence matches a tally" {
  (numerator, denominator) = each((0, 1), (1, 4), (1, 3), (1, 2), (2, 3), (1, 1))
  for items in every_list(each(0..=5), 3) {
    index = index_of(items, numerator, denominator)
    for to in 0..=items.size {
      for from in 0..=to {
        expect index.above(from, to) == tally_above(items, from, to, numerator, denominator)
      }
    }
  }
}

test "longer sequences of each shape match a tally" {
  items = each(varied(each(2, 5, 30, 300))).items(700, seed: 3)
  for (numerator, denominator) in [(0, 1), (1, 30), (1, 5), (1, 2), (9, 10), (1, 1)] {
    index = index_of(items, numerator, denominator)
    for (from, to) in some_ranges(items.size, 30, 4) {
      expect index.above(from, to) == tally_above(items, from, to, numerator, denominator)
    }
  }
}

// The value is barely above half of the range, and occurs nowhere else. It's bunched at one end,
// split between both ends, or spread out, and the range lies across the windows in every way.
type Layout = front | back | both_ends | spread

test "a value that's barely above the share is never missed" {
  length = each(15, 16, 17, 31, 32, 33, 63, 64)
  size = each(128, 140)
  expect_bare_majority_found(length, each(Layout.all), size)
}

test "nor is it missed in a range that's long enough to have candidates" {
  length = each(128, 129, 255, 256)
  size = each(512, 530)  // The last window is full, or cut short.
  expect_bare_majority_found(length, each(Layout.all), size)
}

fn expect_bare_majority_found(length: Size, layout: Layout, size: Size) {
  count = length / 2 + 1
  for from in 0..=size - length {
    var items = List.filled_by(size, position => position)
    for nth in 0..count {
      offset = match layout {
        :front => nth
        :back => length - 1 - nth
        :both_ends => if nth % 2 == 0 { nth / 2 } else { length - 1 - nth / 2 }
        :spread => min(2 * nth, length - 1)
      }

      items[from + offset] = -1
    }

    expect index_of(items, 1, 2).above(from, from + length) == [Counted { value: -1, count }]
  }
}

type Percent = Int where 0 <= it <= 100

test "a generated sequence matches a tally" (items: List<Int>, percent: Percent, seed: u64) {
  index = index_of(items, percent, 100)
  for (from, to) in some_ranges(items.size, 10, seed) {
    expect index.above(from, to) == tally_above(items, from, to, percent, 100)
  }
}

test "thousands of values can be above a small share at once" {
  items = List.filled_by(72_000, position => position % 9000)
  expect index_of(items, 1, 10_000).above(0, 72_000)
    == List.filled_by(9000, value => Counted { value, count: 8 })
}

test "shares that are written differently aren't equal, but find the same values" {
  expect Share(1, 2) != Share(2, 4)
  (numerator, denominator) = each((1, 2), (2, 4))
  index = index_of([4, 4, 4, 9], numerator, denominator)
  expect index.share().numerator == numerator and index.share().denominator == denominator
  expect index.above(0, 4) == [Counted { value: 4, count: 3 }]
  expect index.above(2, 4).is_empty()
}
