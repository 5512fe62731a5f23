import random

test "tallies are sorted by count and then by id, however many and however large" {
  (size, scale) = (each(0, 1, 2, 9, 128, 129), each(1, 1 << 24, 1 << 40))
  var rng = random.new(1)
  var tallies = List.filled_by(size, id => Tally { id: id * scale, count: rng.below(5) * scale })
  rng.shuffle(edit tallies)
  expected = tallies.sorted_by(tally => (-tally.count, tally.id))
  sort_best_first(edit tallies)
  expect tallies == expected
}
