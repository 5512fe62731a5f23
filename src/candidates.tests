import ./occurrences { index_items }

// This is what keeps a query's time from growing with its range.
test "long ranges have a level, and its windows have few candidates" {
  period = each(1, 10, 20, 999)
  (_, occurrences) = index_items(List.filled_by(4096, position => position % period))
  levels = Candidates(occurrences, Share(1, 4)).levels
  expect levels.map(level => level.stride) == [32, 64, 128, 256, 512, 1024, 2048, 4096]
  for level in levels {
    for window in 0..level.window_count() { expect level.ids_for(window).size < 12 }
  }
}
