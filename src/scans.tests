import random

fn plain_tallies(numbers: [Size]) -> List<Tally> {
  Set.of(numbers)
    .map(id => Tally { id, count: numbers.count(number => number == id) })
    .sorted_by(tally => (-tally.count, tally.id))
}

// The id counts give a slot for every id, a hashed table, and no room for a score.
test "a scan agrees with counting each id" {
  id_count = each(1, 2, 300, 1 << 20, 1 << 53, 1 << 56)
  var rng = random.new(1)
  pool = List.filled_by(each(3, 200), _ => rng.below(id_count))
  numbers: List<Size> = List.filled_by(400, _ => pool[rng.below(pool.size)])
  ids = Packed.of(numbers, id_count)
  for (from, to) in [(0, 400), (399, 400), (7, 9), (30, 90), (150, 399)] {
    tallies = plain_tallies(numbers[from..to])
    expect commonest(ids, id_count, from, to) == tallies[0]
    for needed in [1, 2, 3, 130, 401] {
      expect frequent(ids, id_count, from, to, needed) == tallies.filter(t => t.count >= needed)
    }
  }

  expect frequent(ids, id_count, 5, 5, 1).is_empty()
}

test "ids that crowd the table are still counted" {
  id_count = 1 << 16
  table = ScoreTable(16, 120)
  pool = List
    .filled_by(id_count, id => id)
    .filter(id => (u64(id) *% table.multiplier) >> (64 - table.slot_bits) == 0)

  // The last id to arrive has the longest search, and it's the commonest.
  crowd = each(longest_search - 1, longest_search, longest_search + 1, 100)
  numbers: List<Size> = List.filled_by(120, nth => pool[min(nth, crowd - 1)])
  ids = Packed.of(numbers, id_count)
  expect commonest(ids, id_count, 0, 120) == plain_tallies(numbers)[0]
  expect frequent(ids, id_count, 0, 120, 1) == plain_tallies(numbers)
}
