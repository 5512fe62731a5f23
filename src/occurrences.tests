test "ids follow the order in which values first appear" {
  (values, occurrences) = index_items("banana".bytes)
  expect values == "ban".bytes and occurrences.id_count() == 3
  expect List.filled_by(6, position => Int(occurrences.id_at(position))) == [0, 1, 2, 1, 2, 1]
}

type Digit = u8 where it < 4

// These tests tally every range, which takes cubic time.
type Digits = List<Digit> where it.size <= 40

test "every count matches a tally" (items: Digits) {
  (values, occurrences) = index_items(items)
  expect occurrences.size() == items.size
  for id, value in values {
    for to in 0..=items.size {
      for from in 0..=to {
        expect occurrences.count(id, from, to) == items[from..to].count(item => item == value)
      }
    }
  }
}

test "a count from a position is given only if it's large enough" (items: Digits) {
  (_, occurrences) = index_items(items)
  for to in 0..=items.size {
    for from in 0..to {
      of_first = items[from..to].count(item => item == items[from])
      expect occurrences.count_onward(from, to, 1) == of_first
      expect occurrences.count_onward(from, to, of_first) == of_first
      expect occurrences.count_onward(from, to, of_first + 1) is none

      of_last = items[from..to].count(item => item == items[to - 1])
      expect occurrences.count_backward(to - 1, from, 1) == of_last
      expect occurrences.count_backward(to - 1, from, of_last) == of_last
      expect occurrences.count_backward(to - 1, from, of_last + 1) is none
    }
  }
}

test "sizes on each side of a wider number" {
  size = each(255, 256, 257, 65_535, 65_536, 65_537)
  (_, same) = index_items(List.filled(size, 7))
  expect same.count(0, 0, size) == size and same.count(0, size - 1, size) == 1

  (_, distinct) = index_items(List.filled_by(size, position => position))
  expect distinct.id_at(size - 1) == size - 1 and distinct.count(size - 1, 0, size) == 1
}
