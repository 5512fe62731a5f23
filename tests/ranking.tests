import rangemode { BadPlaces, BadRange, Counted, Ranking, Sequence, Share, Standings }
import ./support/answers { summary }
import ./support/model { spans_of_whole_blocks, tally_above_total, tally_standings }
import ./support/ranges { some_ranges }
import ./support/shapes { every_list, varied }

fn sequence_of(words: Str) -> Sequence<Text> {
  Sequence<Text>.new(words.words().map(word => Text(word)), 100)
}

fn short_log() -> Sequence<Text> { sequence_of("ok ok disk ok net net ok disk auth ok net ok") }

test "the leaders come commonest first, with the total of all that aren't left out" {
  ranking = short_log().ranking(2, each(0..=156), ["ok"])
  expect summary(ranking.standings(0, 12)) == "net 3, disk 2 of 6"
  expect summary(ranking.standings(5, 9)) == "disk 1, net 1 of 3"
  expect summary(ranking.standings(3, 6)) == "net 2 of 2"
}

test "a range that's empty or all left out has no leaders" {
  (from, to) = each((0, 2), (4, 4), (12, 12))
  expect short_log().ranking(2, each(0, 20, 156), ["ok"]).standings(from, to)
    == Standings<Text> { leaders: [], total: 0 }
}

test "a range that isn't inside the sequence is refused" {
  (from, to) = each((5, 4), (-1, 3), (0, 13), (13, 13), (Int.min_value(), Int.max_value()))
  left_out: List<Text> = each(["ok"], ["ok", "disk", "net", "auth"])
  expect short_log().ranking(2, 156, left_out).standings(from, to) fails BadRange { size: 12, .. }
}

test "fewer than 1 place is refused" {
  log = sequence_of(each("", "ok"))
  expect log.ranking(each(0, -1, Int.min_value()), 156, []) fails BadPlaces { .. }
}

expect "{BadPlaces { places: 0 }}" == "a ranking needs at least 1 place, not 0"

test "a ranking changes nothing about its sequence or its other indexes" {
  log = short_log()
  (index, first) = (log.share_index(Share(1, 3)), log.ranking(1, 20, ["net"]))
  expect summary(log.ranking(2, 156, ["ok"]).standings(0, 12)) == "net 3, disk 2 of 6"
  expect log.mode(0, 12) == Counted<Text> { value: "ok", count: 6 }
  expect index.above(0, 12) == [Counted<Text> { value: "ok", count: 6 }]
  expect log.block_size() == 1 and log.table_bytes() == 78
  expect summary(first.standings(0, 12)) == "ok 6 of 9"
}

test "a ranking says what its budget bought" {
  (budget, block_size, bytes) =
    each((156, 1, 156), (155, 2, 42), (20, 3, 20), (19, 4, 12), (1, 13, 0))
  ranking = short_log().ranking(2, budget, ["ok"])
  expect ranking.block_size() == block_size and ranking.table_bytes() == bytes
}

test "places may be spare, and the list may repeat a value or name one that never occurs" {
  places = each(1_000_000_000, Int.max_value())
  all = short_log().ranking(places, 30, [])
  expect all.block_size() == 4 and all.table_bytes() == 24
  expect summary(all.standings(0, 12)) == "ok 6, net 3, disk 2, auth 1 of 12"

  errors = short_log().ranking(places, 30, ["ok", "ok", "fan"])
  expect errors.block_size() == 3 and errors.table_bytes() == 30
  expect summary(errors.standings(0, 12)) == "net 3, disk 2, auth 1 of 6"
}

test "there may be no value left to rank" {
  log = sequence_of(each("ok ok disk ok net net ok disk auth ok net ok", ""))
  ranking = log.ranking(2, each(0, 1000), ["ok", "disk", "net", "auth"])
  expect ranking.block_size() == 1 and ranking.table_bytes() == 0
  expect ranking.standings(0, log.size()) == Standings<Text> { leaders: [], total: 0 }
}

test "a leader may lead no block, and a tie for the last place goes by the whole sequence" {
  ranking = sequence_of("a a b b x c c d d x e e f f x").ranking(2, each(0, 12, 1000), [])
  expect summary(ranking.standings(0, 15)) == "x 3, a 2 of 15"
  expect summary(ranking.standings(1, 15)) == "x 3, b 2 of 14"
  expect summary(ranking.standings(3, 14)) == "x 2, c 2 of 11"
}

test "many values may be left out" {
  numbers = Sequence<Int>.new(List.filled_by(600, position => position % 300), 0)
  ranking = numbers.ranking(3, 1000, List.filled_by(100, number => number))
  expect ranking.block_size() == 34 and ranking.table_bytes() == 918
  expect summary(ranking.standings(50, 450)) == "100 2, 101 2, 102 2 of 250"
}

fn ranking_of(items: [Int], places: Int, budget: Size, left_out: [Int]) -> Ranking<Int> {
  Sequence<Int>.new(items, 0).ranking(places, budget, left_out)
}

test "every range of every short sequence matches a tally, at every block size" {
  places = each(1, 2, 3)
  left_out: List<Int> = each([], [0], [2, 1])
  for items in every_list(each(0..=5), 3) {
    rankings = [0, 1, 3, 15].map(entries => ranking_of(items, places, entries * places, left_out))
    for to in 0..=items.size {
      for from in 0..=to {
        tally = tally_standings(items, from, to, places, left_out)
        for ranking in rankings { expect ranking.standings(from, to) == tally }
      }
    }
  }
}

test "longer sequences of each shape match a tally" {
  items = each(varied(each(2, 9, 60, 500))).items(700, seed: 9)
  places = each(1, 4, 100)
  left_out = [items[0], items[350], 3]
  rankings = [0, 200, 5000].map(budget => ranking_of(items, places, budget, left_out))
  for (from, to) in some_ranges(items.size, 30, 10) {
    tally = tally_standings(items, from, to, places, left_out)
    for ranking in rankings { expect ranking.standings(from, to) == tally }
  }
}

// A slot's bytes follow all the sequence's values, even those that are left out.
test "the block size is the smallest whose table fits" {
  (value_count, slot_bytes) = each((5, 1), (256, 1), (257, 2))
  (places, left_count) = each((1, 0), (3, 2), (1000, 2))
  entry_bytes = min(places, value_count - left_count) * slot_bytes
  items = List.filled_by(300, position => position % value_count)
  for entries in [1, 3, 55, 1000] {
    for budget in [entries * entry_bytes - 1, entries * entry_bytes] {
      ranking = ranking_of(items, places, budget, items[..left_count])
      size = ranking.block_size()
      expect ranking.table_bytes() == spans_of_whole_blocks(300, size) * entry_bytes
      expect ranking.table_bytes() <= budget
      expect spans_of_whole_blocks(300, size - 1) * entry_bytes > budget
    }
  }
}

test "both tables have wider entries once there are more than 65,536 values" {
  (value_count, sequence_table, ranking_table) =
    each((65_536, (2801, 600), (4118, 544)), (65_537, (3501, 570), (5001, 546)))
  numbers = Sequence<Int>.new(List.filled_by(70_000, position => position % value_count), 600)
  expect (numbers.block_size(), numbers.table_bytes()) == sequence_table

  ranking = numbers.ranking(2, 600, [0])
  expect (ranking.block_size(), ranking.table_bytes()) == ranking_table
  expect summary(ranking.standings(2, 70_000)) == "2 2, 3 2 of 69997"
}

type Digit = Int where 0 <= it <= 9
type Places = Int where it >= 1

test "a generated sequence matches a tally" (
  digits: List<Digit>,
  places: Places,
  budget: Size,
  left_out_digits: List<Digit>,
  seed: u64,
) {
  (items, left_out) = (digits.map(digit => Int(digit)), left_out_digits.map(digit => Int(digit)))
  ranking = ranking_of(items, places, budget, left_out)
  for (from, to) in some_ranges(items.size, 10, seed) {
    expect ranking.standings(from, to) == tally_standings(items, from, to, places, left_out)
  }
}

test "a share is of the total, and a value that's exactly at it isn't given" {
  ranking = short_log().ranking(3, each(0, 30, 1000), ["ok"])
  expect summary(ranking.above(0, 12, Share(1, 4))) == "net 3, disk 2 of 6"
  expect summary(ranking.above(0, 12, Share(1, 3))) == "net 3 of 6"
  expect ranking.above(0, 12, Share(1, 2)) == Standings<Text> { leaders: [], total: 6 }
  expect summary(ranking.above(5, 9, Share(1, 4))) == "disk 1, net 1, auth 1 of 3"
  expect ranking.above(5, 9, Share(1, 3)) == Standings<Text> { leaders: [], total: 3 }
  expect summary(ranking.above(3, 6, Share(0, 1))) == "net 2 of 2"
  expect summary(ranking.above(3, 6, Share(99, 100))) == "net 2 of 2"
  expect ranking.above(3, 6, Share(1, 1)) == Standings<Text> { leaders: [], total: 2 }
}

test "a range that's empty or all left out has nothing above a share" {
  (from, to) = each((0, 2), (4, 4))
  expect short_log().ranking(3, each(0, 30, 1000), ["ok"]).above(from, to, Share(1, 4))
    == Standings<Text> { leaders: [], total: 0 }
}

test "a share of a range that isn't inside the sequence is refused" {
  (from, to) = each((5, 4), (-1, 3), (0, 13), (Int.min_value(), Int.max_value()))
  ranking = short_log().ranking(3, each(0, 30, 1000), ["ok"])
  expect ranking.above(from, to, Share(1, 4)) fails BadRange { size: 12, .. }
}

test "a share is exact, however large its numbers are" {
  ranking = short_log().ranking(3, each(0, 30, 1000), ["ok"])
  under_half = Share(4_611_686_018_427_387_903, 9_223_372_036_854_775_807)
  over_half = Share(4_611_686_018_427_387_904, 9_223_372_036_854_775_807)
  expect summary(ranking.above(0, 12, under_half)) == "net 3 of 6"
  expect ranking.above(0, 12, over_half) == Standings<Text> { leaders: [], total: 6 }
}

test "with nothing left out, a ranking agrees with a share index" {
  (log, share) = (short_log(), Share(1, 5))
  above = log.ranking(3, 30, []).above(0, 12, share)
  expect summary(above) == "ok 6, net 3 of 12"
  expect above.leaders == log.share_index(share).above(0, 12)
}

test "with every value left out, none is above a share" {
  ranking = short_log().ranking(3, 30, ["ok", "disk", "net", "auth"])
  expect ranking.above(0, 12, Share(each(0, 1), 5)) == Standings<Text> { leaders: [], total: 0 }
}

test "a value above the share is given even if it has no place" {
  ranking = short_log().ranking(each(1, 2), each(0, 30, 1000), ["ok"])
  expect summary(ranking.above(0, 12, Share(1, 4))) == "net 3, disk 2 of 6"
  expect summary(ranking.above(0, 12, Share(0, 1))) == "net 3, disk 2, auth 1 of 6"
  expect summary(ranking.above(5, 9, Share(1, 4))) == "disk 1, net 1, auth 1 of 3"
  expect summary(ranking.above(2, 5, Share(1, 4))) == "disk 1, net 1 of 2"
}

test "shares of every range of every short sequence match a tally" {
  (numerator, denominator) = each((0, 1), (1, 4), (1, 3), (1, 2))
  share = Share(numerator, denominator)
  left_out: List<Int> = each([], [0])
  for items in every_list(each(0..=5), 3) {
    rankings = [(1, 0), (1, 3), (2, 30), (3, 3)].map(
      ((places, budget)) => ranking_of(items, places, budget, left_out)
    )
    for to in 0..=items.size {
      for from in 0..=to {
        tally = tally_above_total(items, from, to, numerator, denominator, left_out)
        for ranking in rankings { expect ranking.above(from, to, share) == tally }
      }
    }
  }
}

test "shares of longer sequences of each shape match a tally" {
  items = each(varied(each(2, 14, 60, 500))).items(700, seed: 11)
  places = each(1, 10)
  left_out = [items[0], items[350], 3]
  rankings = [0, 200, 5000].map(budget => ranking_of(items, places, budget, left_out))
  for (from, to) in some_ranges(items.size, 15, 12) {
    for percent in [0, 1, 5, 30] {
      tally = tally_above_total(items, from, to, percent, 100, left_out)
      for ranking in rankings { expect ranking.above(from, to, Share(percent, 100)) == tally }
    }
  }
}

type Numerator = Int where it >= 0
type Denominator = Int where it >= 1

test "a generated share of a generated sequence matches a tally" (
  digits: List<Digit>,
  places: Places,
  budget: Size,
  left_out_digits: List<Digit>,
  fraction: (Numerator, Denominator),
  seed: u64,
) {
  (items, left_out) = (digits.map(digit => Int(digit)), left_out_digits.map(digit => Int(digit)))
  (numerator, denominator) = (min(fraction.0, fraction.1), max(fraction.0, fraction.1))
  ranking = ranking_of(items, places, budget, left_out)
  for (from, to) in some_ranges(items.size, 10, seed) {
    expect ranking.above(from, to, Share(numerator, denominator))
      == tally_above_total(items, from, to, numerator, denominator, left_out)
  }
}
