import ./occurrences { index_items }

// Tallies the items, and breaks a tie by the order of values.
fn commonest(values: [Int], items: [Int]) -> Int? {
  values.min_by(value => -items.count(item => item == value))
}

fn expect_every_winner(items: [Int], budget: Size) {
  (values, occurrences) = index_items(items)
  winners = Winners(occurrences, budget)
  size = winners.block_size
  for end in 1..=items.size / size {
    for first in 0..end {
      winner = values[winners.id_for(Span { first, end })]
      expect winner == commonest(values, items[first * size..end * size])
    }
  }
}

type Digit = Int where 0 <= it < 4

test "each span's winner is the one that a tally finds" (items: List<Digit>, budget: u8) {
  expect_every_winner(items.map(item => Int(item)), budget)
}

test "values that take turns, so that most spans are tied" {
  period = each(1, 2, 3, 7, 20)
  expect_every_winner(List.filled_by(100, position => position % period), each(0, 1, 10, 100, 600))
}

test "an entry has as many bytes as the ids need" {
  (_, few) = index_items(List.filled_by(1000, position => position % 256))
  expect Winners(few, 110).block_size == 67 and Winners(few, 110).byte_count() == 105

  (_, many) = index_items(List.filled_by(1000, position => position % 257))
  expect Winners(many, 110).block_size == 91 and Winners(many, 110).byte_count() == 110
}
