import random

test "ids follow the order in which values first appear" {
  (values, occurrences) = index_items("banana".bytes)
  expect values == "ban".bytes and occurrences.id_count() == 3
  expect List.filled_by(6, position => Int(occurrences.id_at(position))) == [0, 1, 2, 1, 2, 1]
}

type Digit = u8 where it < 4

// These tests tally every range, which takes cubic time.
type Digits = List<Digit> where it.size <= 40

test "every count matches a tally" (items: Digits) {
  (values, occurrences) = index_items(items)
  expect occurrences.size() == items.size
  for id, value in values {
    for to in 0..=items.size {
      for from in 0..=to {
        expect occurrences.count(id, from, to) == items[from..to].count(item => item == value)
      }
    }
  }
}

test "recounting gives each true count, or 0 for one that's too low" {
  var rng = random.new(1)
  items = List.filled_by(3000, _ => rng.below(rng.below(40) + 1))
  (values, occurrences) = index_items(items)
  (from, to) = each((0, 3000), (5, 6), (700, 1900), (2900, 3000))
  needed = each(0, 1, 30, 200)
  var tallies = List.filled_by(values.size, id => Tally { id, count: 7 })
  occurrences.recount(edit tallies, from, to, needed)
  for tally in tallies {
    count = items[from..to].count(item => item == values[tally.id])
    expect tally.count == count or (tally.count == 0 and count < needed)
  }
}

test "only the given ids that are frequent enough are kept, best first" {
  (_, occurrences) = index_items("abcdbccdda".bytes)
  var tallies: List<Tally> = [0, 1, 3].map(id => Tally { id, count: 0 })
  occurrences.keep_frequent(edit tallies, 1, 10, 2)
  expect tallies == [Tally { id: 3, count: 3 }, Tally { id: 1, count: 2 }]
}

// 0 is common, and 1 is bunched so that its buckets overflow. The rest are so rare that their marks
// aren't exact, and come in clusters, so that several share a mark.
test "counts are exact at every position, for common, bunched and rare values" {
  size = 140_000
  items = List.filled_by(size, position => {
    if position % 30_011 < 9 and position % 30_011 % 4 < 3 {
      2 + position / 60_000
    } else {
      Int(70_000 < position < 71_000 and position % 700 < 400 or position % 5003 == 0)
    }
  })

  (values, occurrences) = index_items(items)
  var counts = List.filled(values.size, 0)
  for position, item in items {
    if position % 30_011 < 20 or 69_900 < position < 71_100 or position % 997 == 0 {
      for id, count in counts {
        expect occurrences.count(id, 0, position) == count
        expect occurrences.count(id, position, size) == occurrences.total(id) - count
      }
    }

    counts[values.find(item) else panic("every item has a value")] += 1
  }

  for id, count in counts { expect occurrences.total(id) == count }
}

test "sizes on each side of a wider number" {
  size = each(255, 256, 257, 65_535, 65_536, 65_537)
  (_, same) = index_items(List.filled(size, 7))
  expect same.count(0, 0, size) == size and same.count(0, size - 1, size) == 1

  (_, distinct) = index_items(List.filled_by(size, position => position))
  expect distinct.id_at(size - 1) == size - 1 and distinct.count(size - 1, 0, size) == 1
}
