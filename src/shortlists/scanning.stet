// Makes a level by sliding a window over the items.

part of shortlists

// A scanned level's stride is at most 2 to this power, so that a window's counts fit in a u32.
pub const highest_scanned_shift = 30

fn scan_level(
  occurrences: Occurrences,
  stride: Size,
  plan: LevelPlan,
  width: Width,
) -> List<LevelPart> {
  require stride <= 1 << highest_scanned_shift
  claim are_joined(result, width, Windows { ids: occurrences.ids, stride })
  claim every part in result { part.has_floors_within(occurrences, plan, 0) }

  window_count = occurrences.size().ceil_div(stride)
  part_count = min(occurrences.part_count(), window_count)
  parallel.filled_by(part_count, number => {
    (first, end) = (window_count * number / part_count, window_count * (number + 1) / part_count)
    scan_part(occurrences, stride, plan, width, first, end)
  })
}

// Makes the windows first..end of a scanned level.
fn scan_part(
  occurrences: Occurrences,
  stride: Size,
  plan: LevelPlan,
  width: Width,
  first: Size,
  end: Size,
) -> LevelPart {
  spec windows = Windows { ids: occurrences.ids, stride }
  require first <= end, first * stride <= occurrences.size()
  claim result.is_at(windows, first, end, width) and result.has_floors_within(occurrences, plan, 0)

  size = occurrences.size()
  var part = LevelPart(occurrences, stride, first, width), tallies = List<Tally>()
  var counts = List.filled(occurrences.id_count(), u32(0))

  // The ids whose counts are at least plan.needed.
  var listed = List.filled(min(strides_per_window * stride / plan.needed, counts.size) + 1, 0)
  var listed_count = 0, counted_to = first * stride
  for window in first..end {
    invariant part.is_at(windows, first, window, width)
      and part.has_floors_within(occurrences, plan, 0)

    (from, to) = (window * stride, min((window + strides_per_window) * stride, size))
    listed_count = count_entering(
      edit counts,
      edit listed,
      listed_count,
      occurrences,
      counted_to,
      to,
      plan.needed,
    )
    counted_to = to

    tallies.clear()
    for id in listed[..listed_count] { tallies.push(Tally { id, count: counts[id] }) }

    proof listed_are_tallies(windows, window, occurrences, counts, listed, tallies, plan.needed)
    spec (old_counts, unsorted) = (counts, tallies)
    part.add(edit tallies, 0, plan)

    count_leaving(edit counts, occurrences, from, min(from + stride, size))
    prove every id, count in counts {
      count < plan.needed or any tally in unsorted { tally.id == id }
    }

    listed_count = relist(edit listed, tallies, counts, plan.needed)
  }

  part
}

// Counts the items in from..to, and puts each id that reaches `needed` after the first listed_count
// in `listed`. Returns how many are listed then.
fn count_entering(
  edit counts: [u32],
  edit listed: [Int],
  listed_count: Size,
  occurrences: Occurrences,
  from: Size,
  to: Size,
  needed: Int,
) -> Size {
  proved require are_listed(listed, listed_count, counts, needed)
  claim are_listed(listed, result, counts, needed) and from <= to
  claim every id, count in counts {
    count == (old counts)[id] + times_in(occurrences.ids, id, from, to)
  }

  var next = listed_count
  occurrences.for_each(from, to, (position, id) => {
    invariant every each, count in counts {
      count == (old counts)[each] + times_in(occurrences.ids, each, from, position)
    }

    counts[id] += 1
    if counts[id] == needed {
      listed[next] = id
      next += 1
    }
  })

  next
}

// Takes the items in from..to off the counts.
inline fn count_leaving(edit counts: [u32], occurrences: Occurrences, from: Size, to: Size) {
  claim from <= to
  claim every id, count in counts {
    count == (old counts)[id] - times_in(occurrences.ids, id, from, to)
  }

  occurrences.for_each(from, to, (position, id) => {
    invariant every each, count in counts {
      count == (old counts)[each] - times_in(occurrences.ids, each, from, position)
    }

    counts[id] -= 1
  })
}

// Lists those of the tallies' ids that still have `needed`, and returns how many do.
inline fn relist(edit listed: [Int], tallies: [Tally], counts: [u32], needed: Int) -> Size {
  proved require have_different_ids(tallies)
  proved require every id, count in counts {
    count < needed or any tally in tallies { tally.id == id }
  }

  claim are_listed(listed, result, counts, needed)

  var listed_count = 0
  for nth, tally in tallies {
    invariant every place in 0..listed_count {
      any done in 0..nth { tallies[done].id == listed[place] }
    }

    listed[listed_count] = tally.id
    listed_count += Int(counts[tally.id] >= needed)
  }

  listed_count
}
