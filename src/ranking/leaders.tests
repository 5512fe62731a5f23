import ../occurrences { index_items }
import /tests/support/shapes { Shape }

test "each span's entry has the leaders that a tally finds" {
  (values, occurrences) = index_items(Shape.skewed(30).items(120))
  is_ranked = List.filled_by(values.size, id => id % 3 != 0)
  slots = each(1, 2, 7)
  leaders = Leaders(occurrences, is_ranked, slots, each(7, 100, 100_000))
  size = leaders.block_size
  for end in 1..=120 / size {
    for first in 0..end {
      tallies = occurrences.scan_frequent(first * size, end * size, 1)
      ids = tallies.map(tally => Int(tally.id)).filter(id => is_ranked[id]) + List.filled(slots, 0)
      expect leaders.ids_for(Span { first, end }) == ids[..slots]
    }
  }
}

// With 330 blocks, a part has enough rows for its runners to be narrowed.
test "each entry of a table with many rows has the leaders that a tally finds" {
  shape: Shape = each(
    :even(100),
    :steeply_skewed(200),
    :taking_turns(70),
    :regular_bursts(300, 47, 10),
    :distinct,
    :squares(151),
  )

  slots = each(1, 3)
  (values, occurrences) = index_items(shape.items(330))
  is_ranked = List.filled_by(values.size, id => id % 5 != 0)
  leaders = Leaders(occurrences, is_ranked, slots, 1_000_000)
  expect leaders.block_size == 1
  for end in 1..=330 {
    for first in end % 7..end by 7 {
      tallies = occurrences.scan_frequent(first, end, 1)
      ids = tallies.map(tally => Int(tally.id)).filter(id => is_ranked[id]) + List.filled(slots, 0)
      expect leaders.ids_for(Span { first, end }) == ids[..slots]
    }
  }
}

test "an entry has a slot for each leader, with as many bytes as the ids need" {
  (_, few) = index_items(List.filled_by(1000, position => position % 256))
  narrow = Leaders(few, List.filled(256, true), 3, 330)
  expect narrow.block_size == 67 and narrow.byte_count() == 315

  (_, many) = index_items(List.filled_by(1000, position => position % 257))
  wide = Leaders(many, List.filled(257, true), 3, 330)
  expect wide.block_size == 91 and wide.byte_count() == 330
}
