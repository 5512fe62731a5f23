// Items of other types and at the ends of their ranges, and lists that change after they're given.

import rangemode { Counted, Sequence, Share, Standings }

data Chord { root: Text, is_minor: Bool }

test "records can be ranked, left out and found above a share" {
  a = Chord { root: "A", is_minor: false }
  a_minor = Chord { root: "A", is_minor: true }
  c = Chord { root: "C", is_minor: false }
  budget = each(0, 1000)
  song = Sequence<Chord>.new([a, a_minor, c, c, a_minor, a, a, c], budget)
  ranking = song.ranking(1, budget, [a])
  expect ranking.standings(0, 8)
    == Standings { leaders: [Counted { value: c, count: 3 }], total: 5 }
  expect ranking.standings(2, 6)
    == Standings { leaders: [Counted { value: c, count: 2 }], total: 3 }
  expect ranking.above(0, 7, Share(1, 3)) == Standings {
    leaders: [Counted { value: a_minor, count: 2 }, Counted { value: c, count: 2 }],
    total: 4,
  }

  expect song.share_index(Share(1, 4)).above(0, 8)
    == [Counted { value: a, count: 3 }, Counted { value: c, count: 3 }]
}

test "none is a value like any other" {
  numbers = Sequence<Int?>.new([none, 0, none, 7, 7, none, 0], 100)
  expect numbers.mode(0, 7) == Counted<Int?> { value: none, count: 3 }
  expect numbers.ranking(2, 100, [none]).standings(0, 7) == Standings<Int?> {
    leaders: [Counted<Int?> { value: 0, count: 2 }, Counted<Int?> { value: 7, count: 2 }],
    total: 4,
  }
}

test "the highest and lowest Ints are values like any others" {
  (highest, lowest) = (Int.max_value(), Int.min_value())
  numbers = Sequence<Int>.new([highest, lowest, 0, lowest, highest, -1], 100)
  expect numbers.mode(1, 5) == Counted { value: lowest, count: 2 }
  expect numbers.mode(0, 6) == Counted { value: highest, count: 2 }
  expect numbers.ranking(2, 100, [highest]).standings(0, 6) == Standings {
    leaders: [Counted { value: lowest, count: 2 }, Counted { value: 0, count: 1 }],
    total: 4,
  }
}

test "changing my lists afterward changes no answer" {
  var items: List<Int> = [5, 6, 6, 7], left_out: List<Int> = [6]
  numbers = Sequence<Int>.new(items, 100)
  ranking = numbers.ranking(2, 100, left_out)
  items[1] = 5
  items.push(5)
  left_out[0] = 5
  expect items == [5, 5, 6, 7, 5] and left_out == [5]

  expect numbers.size() == 4 and numbers.mode(0, 4) == Counted { value: 6, count: 2 }
  expect ranking.standings(0, 4) == Standings {
    leaders: [Counted { value: 5, count: 1 }, Counted { value: 7, count: 1 }],
    total: 2,
  }
}
