import random
import ../occurrences { index_items }
import /tests/support/shapes { Shape }

// Tallies the items, and breaks a tie by the order of values.
fn commonest(values: [Int], items: [Int]) -> Int? {
  values.min_by(value => -items.count(item => item == value))
}

fn expect_every_winner(items: [Int], budget: Size) {
  (values, occurrences) = index_items(items)
  winners = Winners(occurrences, budget)
  size = winners.block_size
  for end in 1..=items.size / size {
    for first in 0..end {
      winner = values[winners.id_for(Span { first, end })]
      expect winner == commonest(values, items[first * size..end * size])
    }
  }
}

type Digit = Int where 0 <= it < 4

test "each span's winner is the one that a tally finds" (items: List<Digit>, budget: u8) {
  expect_every_winner(items.map(item => Int(item)), budget)
}

test "values that take turns, so that most spans are tied" {
  period = each(1, 2, 3, 7, 20)
  expect_every_winner(List.filled_by(100, position => position % period), each(0, 1, 10, 100, 600))
}

// Grows each span an item at a time.
fn expect_every_long_winner(items: [Int], budget: Size) {
  (values, occurrences) = index_items(items)
  winners = Winners(occurrences, budget)
  size = winners.block_size
  for first in 0..items.size / size {
    var counts = List.filled(values.size, 0), leader = 0
    for end in first + 1..=items.size / size {
      for position in (end - 1) * size..end * size {
        id = occurrences.id_at(position)
        counts[id] += 1
        if (counts[id], leader) > (counts[leader], id) { leader = id }
      }

      expect winners.id_for(Span { first, end }) == leader
    }
  }
}

test "spans across several groups of blocks" {
  (size, budget) = each((256, 1_000_000), (330, 1_000_000), (900, 60_000))
  shape: Shape = each(
    :even(40),
    :steeply_skewed(200),
    :taking_turns(150),
    :missing_turns(90, 20),
    :regular_bursts(500, 97, 100),
    :distinct,
  )

  expect_every_long_winner(shape.items(size), budget)
}

test "a span's winner may be in neither its first group nor its last" {
  distinct = List.filled_by(150, position => position + 1)
  expect_every_long_winner(distinct + [0, 0] + distinct.map(item => -item), 1_000_000)
}

test "a value may occur more than 255 times in a block" {
  var rng = random.new(2)
  expect_every_long_winner(List.filled_by(8000, _ => rng.below(2)), 55)
}

test "an entry has as many bytes as the ids need" {
  (_, few) = index_items(List.filled_by(1000, position => position % 256))
  expect Winners(few, 110).block_size == 67 and Winners(few, 110).byte_count() == 105

  (_, many) = index_items(List.filled_by(1000, position => position % 257))
  expect Winners(many, 110).block_size == 91 and Winners(many, 110).byte_count() == 110
}
