import ../occurrences { index_items }

test "with no id to rank there's no table, whatever the budget" {
  (_, occurrences) = index_items([4, 5, 4])
  ranks = Ranks(occurrences, [false, false], 2, each(0, 1000))
  expect ranks.block_size() == 1 and ranks.byte_count() == 0
}
