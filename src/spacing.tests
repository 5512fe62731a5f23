import random

test "no two occurrences in a range are closer than its gap" {
  size = each(1, 1024, 1025, 5000)
  var rng = random.new(1), numbers = List.filled_by(size, position => position % 50)
  for _ in 0..each(0, 1, 4) { numbers[rng.below(size)] = rng.below(50) }
  spacing = Spacing(Packed.of(numbers, 50), 50)
  for _ in 0..200 {
    from = rng.below(size)
    to = from + 1 + rng.below(((size - from - 1) >> rng.below(6)) + 1)
    gap = spacing.gap_in(from, to)
    var latest = List.filled(50, -50)
    expect List
      .filled_by(to - from, n => n - replace(edit latest[numbers[from + n]], n))
      .all(apart => apart >= gap)
  }
}

test "a gap is found when it crosses from one core's part into the next" {
  var numbers = List.filled_by(140 * 1024, position => position % 50)
  ids = Packed.of(numbers, 50)
  expect ids.parts_for(50) == 2 and Spacing(ids, 50).gap_in(0, ids.size) == 50

  numbers[70 * 1024] = numbers[70 * 1024 - 3]
  spacing = Spacing(Packed.of(numbers, 50), 50)
  expect spacing.gap_in(0, ids.size) == 3 and spacing.gap_in(70 * 1024 - 5, 70 * 1024 + 5) == 3
  expect spacing.gap_in(0, 5000) == 50
}
