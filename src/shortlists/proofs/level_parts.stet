// Why a window's shortlist stays true as it's packed into a part, and as the parts are joined.

part of shortlists

spec fn start_of(ends: [Size], nth: Int) -> Int {
  if 0 < nth <= ends.size { ends[nth - 1] } else { 0 }
}

spec fn are_part(
  ends: [Size],
  bytes: [u8],
  width: Int,
  first: Int,
  windows: Windows,
  highest_floor: Int,
) -> Bool {
  every nth, end in ends {
    windows.is_stored(first + nth, bytes, width, start_of(ends, nth), end, highest_floor)
  }
}

spec fn LevelPart.end_window(self) -> Int { @first_window + @ends.size }

spec fn LevelPart.is_at(self, windows: Windows, first: Int, end: Int, width: Int) -> Bool {
  identical(@windows, windows)
    and @first_window == first
    and @end_window() == end
    and @width == width
}

// If there's room for every value, no floor is above what the plan or merging forces.
spec fn LevelPart.has_floors_within(
  self,
  occurrences: Occurrences,
  plan: LevelPlan,
  merged: Int,
) -> Bool {
  plan.room < occurrences.id_count() or @highest_floor <= max(plan.needed - 1, merged)
}

// Each part starts where the one before it ends.
spec fn are_joined(parts: [LevelPart], width: Int, windows: Windows) -> Bool {
  every nth, part in parts {
    part.is_at(
      windows,
      if nth == 0 { 0 } else { parts[nth - 1].end_window() },
      part.end_window(),
      width,
    )
  }
}

// A stored window stays true if its bytes are copied to where `shift` more numbers come before it.
proof fn stored_moves(
  windows: Windows,
  window: Int,
  bytes: [u8],
  moved: [u8],
  width: Width,
  start: Int,
  end: Int,
  shift: Int,
  highest_floor: Int,
) {
  require windows.is_stored(window, bytes, width, start, end, highest_floor), shift >= 0
  require bytes.size + shift * width <= moved.size
  require every index in start + shift..end + shift {
    number_at(moved, width, index) == number_at(bytes, width, index - shift)
  }

  claim windows.is_stored(window, moved, width, start + shift, end + shift, highest_floor)

  size = (end - start) / 2
  listing_moves(
    Listing { bytes, width, start, size },
    Listing { bytes: moved, width, start: start + shift, size },
    windows.ids,
    windows.edge(window),
    windows.edge(window + strides_per_window),
  )
}

// `starts` is `before` with the ends of a part's first `count` windows filled in.
spec fn has_starts_of(starts: Packed, before: Packed, part: LevelPart, count: Int) -> Bool {
  every window in 0..starts.size {
    nth = window - part.first_window
    starts.at(window)
      == if 0 < nth <= count {
        before.at(part.first_window) + start_of(part.ends, nth)
      } else {
        before.at(window)
      }
  }
}

proof fn part_joins(
  old_starts: Packed,
  old_bytes: [u8],
  highest_floor: Int,
  part: LevelPart,
  starts: Packed,
  bytes: [u8],
) {
  spec shift = old_starts.at(part.first_window)
  spec width = part.width

  require are_level(old_starts, old_bytes, width, part.first_window, part.windows, highest_floor)
  require old_bytes.size == shift * width, bytes == old_bytes + part.bytes
  require has_starts_of(starts, old_starts, part, part.ends.size),
    part.end_window() < starts.size,
    starts.size == old_starts.size

  claim are_level(
    starts,
    bytes,
    width,
    part.end_window(),
    part.windows,
    max(highest_floor, part.highest_floor),
  )
  claim bytes.size == starts.at(part.end_window()) * width

  same_numbers(old_bytes, bytes, width, 0, shift)
  same_numbers(part.bytes, bytes, width, shift, start_of(part.ends, part.ends.size))

  prove every window in part.first_window..part.end_window() {
    part.windows.is_stored(
      window,
      bytes,
      width,
      starts.at(window),
      starts.at(window + 1),
      part.highest_floor,
    )
  } by {
    nth = window - part.first_window
    stored_moves(
      part.windows,
      window,
      part.bytes,
      bytes,
      width,
      start_of(part.ends, nth),
      part.ends[nth],
      shift,
      part.highest_floor,
    )
  }
}

spec fn are_stored(bytes: [u8], width: Int, start: Int, listed: [Tally], count: Int) -> Bool {
  count <= listed.size and every nth in 0..count {
    number_at(bytes, width, start + 2 * nth) == listed[nth].count
      and number_at(bytes, width, start + 2 * nth + 1) == listed[nth].id
  }
}

proof fn best_come_first(tallies: [Tally], floor: Int) {
  require are_best_first(tallies)
  decreases tallies.size
  claim every nth, tally in tallies {
    (tally.count > floor) == (nth < tallies.count(each => each.count > floor))
  }

  if tallies.size > 0 { best_come_first(tallies[..tallies.size - 1], floor) }
}

// There are only `room` ids, so any tally after that many has a count of 0.
proof fn room_for_all(windows: Windows, window: Int, tallies: [Tally], floor: Int, room: Size) {
  require windows.are_tallies(window, tallies, floor),
    are_best_first(tallies),
    are_below(windows.ids, room)
  claim tallies.size <= room or tallies[room].count == 0

  if tallies.size > room and tallies[room].count > 0 {
    pigeonhole_in_range(tallies[..room + 1], tally => tally.id, 0, room)
  }
}

proof fn window_joins(
  part: LevelPart,
  bytes: [u8],
  tallies: [Tally],
  size: Int,
  lowest_floor: Int,
  floor: Size,
) {
  spec start = start_of(part.ends, part.ends.size)
  spec end = start + 2 * size + 1
  spec width = part.width

  require part.windows.are_tallies(part.end_window(), tallies, lowest_floor),
    are_best_first(tallies),
    lowest_floor <= floor
  require 0 <= size <= tallies.size,
    end <= 1 << 56,
    every nth, tally in tallies { (tally.count > floor) == (nth < size) }
  require bytes.size == end * width,
    number_at(bytes, width, end - 1) == floor,
    are_stored(bytes, width, start, tallies[..size], size)
  require every index in 0..start {
    number_at(bytes, width, index) == number_at(part.bytes, width, index)
  }

  claim are_part(
    part.ends + [end],
    bytes,
    width,
    part.first_window,
    part.windows,
    max(part.highest_floor, floor),
  )

  prove every nth, each in part.ends {
    part.windows.is_stored(
      part.first_window + nth,
      bytes,
      width,
      start_of(part.ends, nth),
      each,
      part.highest_floor,
    )
  } by {
    stored_moves(
      part.windows,
      part.first_window + nth,
      part.bytes,
      bytes,
      width,
      start_of(part.ends, nth),
      each,
      0,
      part.highest_floor,
    )
  }

  listing = Listing { bytes, width, start, size }
  prove listing.floor() == floor
  prove every nth in 0..size {
    listing.count(nth) == tallies[nth].count and listing.id(nth) == tallies[nth].id
  }

  unfold listing.is_exact(
    part.windows.ids,
    part.windows.edge(part.end_window()),
    part.windows.edge(part.end_window() + strides_per_window),
  )
  prove part.windows.is_stored(part.end_window(), bytes, width, start, end, floor)
}
