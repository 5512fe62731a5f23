// Lists the commonest values in windows of every scale, so that a query can tell which few values
// could be common in its range.
//
// There are levels, whose strides double. A level serves the ranges that are at least one stride
// long and less than two. It has a window of three strides that starts at each multiple of the
// stride, so each of those ranges lies inside a window. No value occurs more often in the range
// than it does in that window.
//
// This file reads the shortlists. levels.stet makes them, by scanning.stet or merging.stet, and
// level_parts.stet packs them.

import parallel
import ../counts { are_below, times_in }
import ../occurrences { Occurrences }
import ../packed { Packed, Width, number_at, same_numbers, store, width_below }
import ../tally { Tally, are_best_first, have_different_ids, is_sorting_of, sort_best_first }
import ./listing { Listing, listing_moves }

part levels, level_parts, merging, scanning
part proofs/levels, proofs/level_parts, proofs/merging, proofs/scanning

const strides_per_window = 3

pub type Shortlists { first_shift: Size, levels: List<Level> }

// Every window of every level is true of these ids.
pub spec fn Shortlists.is_for(self, ids: Packed) -> Bool {
  every nth, level in @levels {
    identical(level.windows, Windows { ids, stride: 1 << (@first_shift + nth) })
  }
}

// No floor is above this in the level whose stride is 2^shift. It's 0 if there's no such level.
pub spec fn Shortlists.highest_floor(self, shift: Int) -> Int {
  if 0 <= shift - @first_shift < @levels.size {
    @levels[shift - @first_shift].highest_floor
  } else {
    0
  }
}

// A window's numbers are at starts[window]..starts[window + 1]. They're a count and an id for each
// listed value, best first, and then the window's floor.
type Level {
  starts: Packed,
  numbers: Packed,
  windows: ProofOnly<Windows>,
  highest_floor: ProofOnly<Int>,
}
  claim are_level(
    @starts,
    @numbers.all_bytes(),
    @numbers.width,
    @starts.size - 1,
    @windows,
    @highest_floor,
  )
  claim @highest_floor >= 0

// One window's values, best first. Any value that isn't listed occurs at most floor() times there.
pub type Shortlist { numbers: read Packed, start: Size, pub readonly size: Size }

pub spec fn Shortlist.listing(self) -> Listing {
  Listing { bytes: @numbers.all_bytes(), width: @numbers.width, start: @start, size: @size }
}

pub inline fn Shortlist.count_at(self, nth: Size) -> Size {
  claim result == @listing().count(nth)

  @numbers.get(@start + 2 * nth)
}

pub inline fn Shortlist.id_at(self, nth: Size) -> Size {
  claim result == @listing().id(nth)

  @numbers.get(@start + 2 * nth + 1)
}

pub inline fn Shortlist.floor(self) -> Size { @count_at(@size) }

// Returns the shortlist of a window that holds from..to, or none if the range is too short for one.
pub inline fn Shortlists.around(self, from: Size, to: Size) -> Shortlist? {
  claim if result is some(shortlist) {
    from < to
      and shortlist.listing().floor() <= @highest_floor((to - from).bit_width() - 1)
      and every ids: Packed {
        if @is_for(ids) and to <= ids.size { shortlist.listing().caps(ids, from, to) }
      }
  }

  shift = (to - from).bit_width() - 1
  if shift < @first_shift { return none }
  @levels[shift - @first_shift].shortlist(from >> shift)
}

inline fn Level.shortlist(self, window: Size) -> Shortlist {
  claim @windows.has(window, result.listing(), @highest_floor)

  (start, end) = @starts.get_two(window)
  Shortlist { numbers: @numbers, start, size: (end - start) / 2 }
}
