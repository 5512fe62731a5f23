part of shortlists

// The windows of one level.
spec data Windows { ids: Packed, stride: Int }

// Where a window starts, and where the third before it ends.
spec fn Windows.edge(self, window: Int) -> Int { min(window * @stride, @ids.size) }

spec fn Windows.has(self, window: Int, listing: Listing, highest_floor: Int) -> Bool {
  listing.is_exact(@ids, @edge(window), @edge(window + strides_per_window))
    and listing.floor() <= highest_floor
}

// These tallies are true of a window, and any id that has none occurs at most `floor` times in it.
spec fn Windows.are_tallies(self, window: Int, tallies: [Tally], floor: Int) -> Bool {
  (from, to) = (@edge(window), @edge(window + strides_per_window))
  0 <= from <= to
    and have_different_ids(tallies)
    and (every tally in tallies { tally.count == times_in(@ids, tally.id, from, to) })
    and every id: Size {
      times_in(@ids, id, from, to) <= floor or any tally in tallies { tally.id == id }
    }
}

// The numbers in start..end are a window's shortlist.
spec fn Windows.is_stored(
  self,
  window: Int,
  bytes: [u8],
  width: Int,
  start: Int,
  end: Int,
  highest_floor: Int,
) -> Bool {
  0 <= start
    and start + 2 * ((end - start) / 2) + 1 == end
    and end * width <= bytes.size
    and @has(window, Listing { bytes, width, start, size: (end - start) / 2 }, highest_floor)
}

spec fn are_level(
  starts: Packed,
  bytes: [u8],
  width: Int,
  count: Int,
  windows: Windows,
  highest_floor: Int,
) -> Bool {
  every window in 0..count {
    windows.is_stored(window, bytes, width, starts.at(window), starts.at(window + 1), highest_floor)
  }
}

spec fn start_of(ends: [Size], nth: Int) -> Int {
  if 0 < nth <= ends.size { ends[nth - 1] } else { 0 }
}

spec fn are_part(
  ends: [Size],
  bytes: [u8],
  width: Int,
  first: Int,
  windows: Windows,
  highest_floor: Int,
) -> Bool {
  every nth, end in ends {
    windows.is_stored(first + nth, bytes, width, start_of(ends, nth), end, highest_floor)
  }
}

spec fn LevelPart.end_window(self) -> Int { @first_window + @ends.size }

spec fn LevelPart.is_at(self, windows: Windows, first: Int, end: Int, width: Int) -> Bool {
  identical(@windows, windows)
    and @first_window == first
    and @end_window() == end
    and @width == width
}

// If there's room for every value, no floor is above what the plan or merging forces.
spec fn LevelPart.has_floors_within(
  self,
  occurrences: Occurrences,
  plan: LevelPlan,
  merged: Int,
) -> Bool {
  plan.room < occurrences.id_count() or @highest_floor <= max(plan.needed - 1, merged)
}

// Each part starts where the one before it ends.
spec fn are_joined(parts: [LevelPart], width: Int, windows: Windows) -> Bool {
  every nth, part in parts {
    part.is_at(
      windows,
      if nth == 0 { 0 } else { parts[nth - 1].end_window() },
      part.end_window(),
      width,
    )
  }
}

spec fn Level.is_below(self, occurrences: Occurrences, stride: Int) -> Bool {
  identical(@windows.ids, occurrences.ids) and stride == 2 * @windows.stride
}

// A stored window stays true if its bytes are copied to where `shift` more numbers come before it.
proof fn stored_moves(
  windows: Windows,
  window: Int,
  bytes: [u8],
  moved: [u8],
  width: Width,
  start: Int,
  end: Int,
  shift: Int,
  highest_floor: Int,
) {
  require windows.is_stored(window, bytes, width, start, end, highest_floor), shift >= 0
  require bytes.size + shift * width <= moved.size
  require every index in start + shift..end + shift {
    number_at(moved, width, index) == number_at(bytes, width, index - shift)
  }

  claim windows.is_stored(window, moved, width, start + shift, end + shift, highest_floor)

  size = (end - start) / 2
  listing_moves(
    Listing { bytes, width, start, size },
    Listing { bytes: moved, width, start: start + shift, size },
    windows.ids,
    windows.edge(window),
    windows.edge(window + strides_per_window),
  )
}

// `starts` is `before` with the ends of a part's first `count` windows filled in.
spec fn has_starts_of(starts: Packed, before: Packed, part: LevelPart, count: Int) -> Bool {
  every window in 0..starts.size {
    nth = window - part.first_window
    starts.at(window)
      == if 0 < nth <= count {
        before.at(part.first_window) + start_of(part.ends, nth)
      } else {
        before.at(window)
      }
  }
}

proof fn part_joins(
  old_starts: Packed,
  old_bytes: [u8],
  highest_floor: Int,
  part: LevelPart,
  starts: Packed,
  bytes: [u8],
) {
  spec shift = old_starts.at(part.first_window)
  spec width = part.width

  require are_level(old_starts, old_bytes, width, part.first_window, part.windows, highest_floor)
  require old_bytes.size == shift * width, bytes == old_bytes + part.bytes
  require has_starts_of(starts, old_starts, part, part.ends.size),
    part.end_window() < starts.size,
    starts.size == old_starts.size

  claim are_level(
    starts,
    bytes,
    width,
    part.end_window(),
    part.windows,
    max(highest_floor, part.highest_floor),
  )
  claim bytes.size == starts.at(part.end_window()) * width

  same_numbers(old_bytes, bytes, width, 0, shift)
  same_numbers(part.bytes, bytes, width, shift, start_of(part.ends, part.ends.size))

  prove every window in part.first_window..part.end_window() {
    part.windows.is_stored(
      window,
      bytes,
      width,
      starts.at(window),
      starts.at(window + 1),
      part.highest_floor,
    )
  } by {
    nth = window - part.first_window
    stored_moves(
      part.windows,
      window,
      part.bytes,
      bytes,
      width,
      start_of(part.ends, nth),
      part.ends[nth],
      shift,
      part.highest_floor,
    )
  }
}

spec fn are_stored(bytes: [u8], width: Int, start: Int, listed: [Tally], count: Int) -> Bool {
  count <= listed.size and every nth in 0..count {
    number_at(bytes, width, start + 2 * nth) == listed[nth].count
      and number_at(bytes, width, start + 2 * nth + 1) == listed[nth].id
  }
}

proof fn best_come_first(tallies: [Tally], floor: Int) {
  require are_best_first(tallies)
  decreases tallies.size
  claim every nth, tally in tallies {
    (tally.count > floor) == (nth < tallies.count(each => each.count > floor))
  }

  if tallies.size > 0 { best_come_first(tallies[..tallies.size - 1], floor) }
}

// There are only `room` ids, so any tally after that many has a count of 0.
proof fn room_for_all(windows: Windows, window: Int, tallies: [Tally], floor: Int, room: Size) {
  require windows.are_tallies(window, tallies, floor),
    are_best_first(tallies),
    are_below(windows.ids, room)
  claim tallies.size <= room or tallies[room].count == 0

  if tallies.size > room and tallies[room].count > 0 {
    pigeonhole_in_range(tallies[..room + 1], tally => tally.id, 0, room)
  }
}

proof fn window_joins(
  part: LevelPart,
  bytes: [u8],
  tallies: [Tally],
  size: Int,
  lowest_floor: Int,
  floor: Size,
) {
  spec start = start_of(part.ends, part.ends.size)
  spec end = start + 2 * size + 1
  spec width = part.width

  require part.windows.are_tallies(part.end_window(), tallies, lowest_floor),
    are_best_first(tallies),
    lowest_floor <= floor
  require 0 <= size <= tallies.size,
    end <= 1 << 56,
    every nth, tally in tallies { (tally.count > floor) == (nth < size) }
  require bytes.size == end * width,
    number_at(bytes, width, end - 1) == floor,
    are_stored(bytes, width, start, tallies[..size], size)
  require every index in 0..start {
    number_at(bytes, width, index) == number_at(part.bytes, width, index)
  }

  claim are_part(
    part.ends + [end],
    bytes,
    width,
    part.first_window,
    part.windows,
    max(part.highest_floor, floor),
  )

  prove every nth, each in part.ends {
    part.windows.is_stored(
      part.first_window + nth,
      bytes,
      width,
      start_of(part.ends, nth),
      each,
      part.highest_floor,
    )
  } by {
    stored_moves(
      part.windows,
      part.first_window + nth,
      part.bytes,
      bytes,
      width,
      start_of(part.ends, nth),
      each,
      0,
      part.highest_floor,
    )
  }

  listing = Listing { bytes, width, start, size }
  prove listing.floor() == floor
  prove every nth in 0..size {
    listing.count(nth) == tallies[nth].count and listing.id(nth) == tallies[nth].id
  }

  unfold listing.is_exact(
    part.windows.ids,
    part.windows.edge(part.end_window()),
    part.windows.edge(part.end_window() + strides_per_window),
  )
  prove part.windows.is_stored(part.end_window(), bytes, width, start, end, floor)
}

// Scanning

spec fn are_window_counts(counts: [u32], occurrences: Occurrences, from: Int, to: Int) -> Bool {
  counts.size == occurrences.id_count()
    and every id, count in counts { count == times_in(occurrences.ids, id, from, to) }
}

// The first `size` of `listed` are different ids that have `needed`.
spec fn are_some_listed(listed: [Int], size: Int, counts: [u32], needed: Int) -> Bool {
  0 <= size <= listed.size and every place in 0..size {
    0 <= listed[place] < counts.size
      and counts[listed[place]] >= needed
      and every earlier in 0..place { listed[earlier] != listed[place] }
  }
}

spec fn are_listed(listed: [Int], size: Int, counts: [u32], needed: Int) -> Bool {
  are_some_listed(listed, size, counts, needed) and every id, count in counts {
    count < needed or any place in 0..size { listed[place] == id }
  }
}

proof fn listed_are_tallies(
  windows: Windows,
  window: Int,
  occurrences: Occurrences,
  counts: [u32],
  listed: [Int],
  tallies: [Tally],
  needed: Int,
) {
  spec from = windows.edge(window)
  spec to = windows.edge(window + strides_per_window)

  require identical(windows.ids, occurrences.ids), 0 <= from <= to, needed >= 1
  require are_window_counts(counts, occurrences, from, to),
    are_listed(listed, tallies.size, counts, needed)
  require every nth, tally in tallies {
    tally.id == listed[nth] and tally.count == counts[listed[nth]]
  }

  claim windows.are_tallies(window, tallies, needed - 1)
  claim every id, count in counts {
    count < needed or any tally in tallies { tally.id == id }
  }

  prove every id, count in counts {
    count < needed or any tally in tallies { tally.id == id }
  }
}

// Merging

spec fn are_halves(
  listed: Map<Size, Halves>,
  ids: Packed,
  from: Int,
  middle: Int,
  to: Int,
) -> Bool {
  every id, halves in listed {
    (if halves.left is some(count) { count == times_in(ids, id, from, middle) })
      and (if halves.right is some(count) { count == times_in(ids, id, middle, to) })
  }
}

spec fn has_id(listed: Map<Size, Halves>, id: Int) -> Bool { 0 <= id <= 1 << 56 and listed.has(id) }
