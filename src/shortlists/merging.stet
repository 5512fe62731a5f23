// Makes a level from the one below. Each window is two of that level's, end to end, so a value
// that neither half lists occurs at most as often as their floors together.

part of shortlists

// The windows that one core takes at a time.
const windows_per_part = 256

// A value's counts in the halves of a window that list it.
data Halves { left: Size? = none, right: Size? = none }

fn merge_level(
  occurrences: Occurrences,
  stride: Size,
  plan: LevelPlan,
  width: Width,
  below: Level,
) -> List<LevelPart> {
  proved require below.is_below(occurrences, stride)
  claim are_joined(result, width, Windows { ids: occurrences.ids, stride })
  claim every part in result {
    part.has_floors_within(occurrences, plan, 2 * below.highest_floor)
  }

  window_count = occurrences.size().ceil_div(stride)
  parallel.filled_by(window_count.ceil_div(windows_per_part), number => {
    (first, end) = (number * windows_per_part, min((number + 1) * windows_per_part, window_count))
    merge_part(occurrences, stride, plan, width, below, first, end)
  })
}

// Makes the windows first..end of a merged level.
fn merge_part(
  occurrences: Occurrences,
  stride: Size,
  plan: LevelPlan,
  width: Width,
  below: Level,
  first: Size,
  end: Size,
) -> LevelPart {
  spec windows = Windows { ids: occurrences.ids, stride }
  require first <= end, (end - 1) * stride <= occurrences.size()
  proved require below.is_below(occurrences, stride)
  claim result.is_at(windows, first, end, width)
  claim result.has_floors_within(occurrences, plan, 2 * below.highest_floor)

  size = occurrences.size()
  var part = LevelPart(occurrences, stride, first, width)
  var tallies = List<Tally>()
  var listed = Map<Size, Halves>()
  for window in first..end {
    (from, to) = (window * stride, min((window + strides_per_window) * stride, size))
    middle = min(from + strides_per_window * stride / 2, size)

    // The halves are two windows of the level below.
    prove from == windows.edge(window) == below.windows.edge(2 * window)
      and middle == below.windows.edge(2 * window + strides_per_window)
      and to == below.windows.edge(2 * window + 2 * strides_per_window)
    floors = list_halves(edit listed, below, 2 * window, from, middle, to)
    add_halves(edit tallies, listed, occurrences, from, middle, to)
    part.add(edit tallies, floors, plan)
  }

  part
}

// Replaces `listed` with the values that either half lists, and returns the most that any other can
// occur in from..to. The left half is a window of `below`. At the sequence's end, the right one may
// be empty.
inline fn list_halves(
  edit listed: Map<Size, Halves>,
  below: Level,
  left_window: Size,
  from: Size,
  middle: Size,
  to: Size,
) -> Size {
  spec ids = below.windows.ids
  proved require from == below.windows.edge(left_window) and from <= middle <= to
  proved require middle == below.windows.edge(left_window + strides_per_window)
  proved require to == below.windows.edge(left_window + 2 * strides_per_window)
  claim are_halves(listed, ids, from, middle, to) and result <= 2 * below.highest_floor
  claim every id: Size { listed.has(id) or times_in(ids, id, from, to) <= result }

  left = below.shortlist(left_window)
  proof unfold left.listing().is_exact(ids, from, middle)
  left_floor = left.floor()
  listed.clear()
  for nth in 0..left.size {
    invariant are_halves(listed, ids, from, middle, to)
    invariant every done in 0..nth { has_id(listed, left.listing().id(done)) }

    listed[left.id_at(nth)] = Halves { left: left.count_at(nth) }
  }

  prove every id: Size {
    listed.has(id) or times_in(ids, id, from, middle) <= left_floor
  }

  if middle == to { return left_floor }

  right = below.shortlist(left_window + strides_per_window)
  proof unfold right.listing().is_exact(ids, middle, to)
  for nth in 0..right.size {
    invariant are_halves(listed, ids, from, middle, to)
    invariant every id: Size {
      listed.has(id) or times_in(ids, id, from, middle) <= left_floor
    }

    invariant every done in 0..nth { has_id(listed, right.listing().id(done)) }

    listed.get_or_insert(right.id_at(nth), Halves {}).right = right.count_at(nth)
  }

  left_floor + right.floor()
}

// Replaces the tallies with those of the listed values in from..to.
inline fn add_halves(
  edit tallies: List<Tally>,
  listed: Map<Size, Halves>,
  occurrences: Occurrences,
  from: Size,
  middle: Size,
  to: Size,
) {
  proved require from <= middle <= to <= occurrences.size()
    and are_halves(listed, occurrences.ids, from, middle, to)
  claim have_different_ids(tallies)
  claim every tally in tallies { tally.count == times_in(occurrences.ids, tally.id, from, to) }
  claim every id: Size {
    not listed.has(id) or any tally in tallies { tally.id == id }
  }

  tallies.clear()
  for nth in 0..listed.size {
    invariant tallies.size == nth and every done, tally in tallies {
      tally.id == listed.key_at(done)
        and tally.count == times_in(occurrences.ids, tally.id, from, to)
    }

    (id, halves) = (listed.key_at(nth), listed.value_at(nth))
    in_left = halves.left else occurrences.count(id, from, middle)
    in_right = halves.right else occurrences.count(id, middle, to)
    tallies.push(Tally { id, count: in_left + in_right })
  }
}
