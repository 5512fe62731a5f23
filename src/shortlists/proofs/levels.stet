// What the claims mean by a true level.

part of shortlists

// The windows of one level.
spec data Windows { ids: Packed, stride: Int }

// Where a window starts, and where the third before it ends.
spec fn Windows.edge(self, window: Int) -> Int { min(window * @stride, @ids.size) }

spec fn Windows.has(self, window: Int, listing: Listing, highest_floor: Int) -> Bool {
  listing.is_exact(@ids, @edge(window), @edge(window + strides_per_window))
    and listing.floor() <= highest_floor
}

// These tallies are true of a window, and any id that has none occurs at most `floor` times in it.
spec fn Windows.are_tallies(self, window: Int, tallies: [Tally], floor: Int) -> Bool {
  (from, to) = (@edge(window), @edge(window + strides_per_window))
  0 <= from <= to
    and have_different_ids(tallies)
    and (every tally in tallies { tally.count == times_in(@ids, tally.id, from, to) })
    and every id: Size {
      times_in(@ids, id, from, to) <= floor or any tally in tallies { tally.id == id }
    }
}

// The numbers in start..end are a window's shortlist.
spec fn Windows.is_stored(
  self,
  window: Int,
  bytes: [u8],
  width: Int,
  start: Int,
  end: Int,
  highest_floor: Int,
) -> Bool {
  0 <= start
    and start + 2 * ((end - start) / 2) + 1 == end
    and end * width <= bytes.size
    and @has(window, Listing { bytes, width, start, size: (end - start) / 2 }, highest_floor)
}

spec fn are_level(
  starts: Packed,
  bytes: [u8],
  width: Int,
  count: Int,
  windows: Windows,
  highest_floor: Int,
) -> Bool {
  every window in 0..count {
    windows.is_stored(window, bytes, width, starts.at(window), starts.at(window + 1), highest_floor)
  }
}
