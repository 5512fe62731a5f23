import random
import ../occurrences { index_items }

// Checks the window of this stride that starts at `from` against a count of its items.
fn expect_true_window(occurrences: Occurrences, shortlist: Shortlist, from: Size, stride: Size) {
  var counts = List.filled(occurrences.id_count(), 0)
  for position in from..min(from + 3 * stride, occurrences.size()) {
    counts[occurrences.id_at(position)] += 1
  }

  for nth in 0..shortlist.size {
    expect shortlist.count_at(nth) == replace(edit counts[shortlist.id_at(nth)], 0)
    expect shortlist.count_at(nth) >= shortlist.count_at(nth + 1)
  }

  expect counts.all(count => count <= shortlist.floor())
}

test "listed counts are true and in order, and no other value is above the floor" {
  var rng = random.new(1)
  (_, occurrences) = index_items(List.filled_by(each(512, 700), position => {
    position / 200 + rng.below(rng.below(30) + 1)
  }))

  (needed, room, may_rescan) = (each(1, 5), each(0, 3, 100), each(true, false))
  shortlists = Shortlists(occurrences, 2, _ => LevelPlan { needed, room, may_rescan })
  for level_number, level in shortlists.levels {
    stride = 4 << level_number
    for window in 0..occurrences.size().ceil_div(stride) {
      shortlist = level.shortlist(window)
      expect shortlist.size <= room
      expect_true_window(occurrences, shortlist, window * stride, stride)
    }
  }
}

test "the parts that different cores make fit together" {
  var rng = random.new(2)
  (_, occurrences) = index_items(List.filled_by(135_000, _ => rng.below(rng.below(20) + 1)))
  expect occurrences.part_count() == 2
  shortlists = Shortlists(occurrences, 7, _ => LevelPlan { needed: 9, room: 6, may_rescan: false })
  for level_number, level in shortlists.levels[..2] {
    stride = 128 << level_number
    for window in 0..occurrences.size().ceil_div(stride) {
      expect_true_window(occurrences, level.shortlist(window), window * stride, stride)
    }
  }
}
