// What the claims mean by a true shortlist. None of it is ever built.

import ../counts { times_in }
import ../packed { Packed, number_at }

// Some packed numbers from `start` on: a count and an id for each of `size` values, and a floor.
pub spec data Listing { bytes: List<u8>, width: Int, start: Int, size: Int }

pub spec fn Listing.count(self, nth: Int) -> Int {
  opaque

  claim result >= 0

  number_at(@bytes, @width, @start + 2 * nth)
}

pub spec fn Listing.id(self, nth: Int) -> Int {
  opaque

  claim result >= 0

  number_at(@bytes, @width, @start + 2 * nth + 1)
}

pub spec fn Listing.floor(self) -> Int { @count(@size) }

// No id is listed twice, and the counts never rise, down to the floor.
pub spec fn Listing.is_in_order(self) -> Bool {
  @size >= 0 and every later in 0..@size {
    @count(later) > @floor() and every earlier in 0..later {
      @count(earlier) >= @count(later) and @id(earlier) != @id(later)
    }
  }
}

// Every id that's above the floor in from..to is listed.
pub spec fn Listing.misses_none(self, ids: Packed, from: Int, to: Int) -> Bool {
  every id: Size {
    times_in(ids, id, from, to) <= @floor() or any nth in 0..@size { @id(nth) == id }
  }
}

// This is the shortlist of from..to.
pub spec fn Listing.is_exact(self, ids: Packed, from: Int, to: Int) -> Bool {
  opaque
  @is_in_order()
    and @misses_none(ids, from, to)
    and every nth in 0..@size { times_in(ids, @id(nth), from, to) == @count(nth) }
}

// No id occurs in from..to more often than its listed count, or than the floor if it has none.
pub spec fn Listing.caps(self, ids: Packed, from: Int, to: Int) -> Bool {
  @is_in_order()
    and @misses_none(ids, from, to)
    and every nth in 0..@size { times_in(ids, @id(nth), from, to) <= @count(nth) }
}

// A listing stays true when its numbers are copied somewhere else.
pub proof fn listing_moves(listing: Listing, moved: Listing, ids: Packed, from: Int, to: Int) {
  require listing.is_exact(ids, from, to), moved.size == listing.size
  require every index in moved.start..=moved.start + 2 * moved.size {
    number_at(moved.bytes, moved.width, index)
      == number_at(listing.bytes, listing.width, index - moved.start + listing.start)
  }

  claim moved.is_exact(ids, from, to) and moved.floor() == listing.floor()

  prove every nth in 0..listing.size { moved.id(nth) == listing.id(nth) }
}
