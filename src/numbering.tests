import ./packed { width_below }

fn expect_plain_numbering(items: [Int]) {
  var plain = Map<Int, Int>()
  (values, ids) = number_items(items)
  expect ids.size == items.size
  for position, item in items {
    expect ids.get(position) == plain.get_or_insert(item, plain.size)
  }

  expect values == plain.keys() and ids.width == width_below(values.size)
}

test "ids follow the order in which values first appear" (items: List<Int>) {
  expect_plain_numbering(items)
}

test "new values keep coming, wave after wave, and the ids outgrow their width" {
  (size, spread) = each((40_000, 100), (70_000, 1))
  expect_plain_numbering(List.filled_by(size, position => {
    if position % 50 == 0 { -(position % 7) } else { position / spread }
  }))
}
