import random

fn expect_best_kept(tallies: [Tally], slots: Size) {
  var podium = Podium(slots)
  for tally in tallies { podium.offer(tally) }
  sorted = tallies.filter(tally => tally.count > 0).sorted_by(tally => (-tally.count, tally.id))
  expect podium.finish() == sorted.first_items(slots)
}

test "the best tallies are kept, in whatever order they come" {
  var rng = random.new(1)
  var tallies = List.filled_by(each(0, 1, 2, 7, 400), id => Tally { id, count: rng.below(6) })
  slots = each(1, 2, 3, 64, 65, 399, Size.largest())
  rng.shuffle(edit tallies)
  expect_best_kept(tallies, slots)

  tallies.sort_by(tally => (tally.count, -tally.id))
  expect_best_kept(tallies, slots)
  expect_best_kept(tallies.reversed(), slots)
}
