// What the claims mean by a count and a mode, for a list of ids. None of it is ever built.

import ./packed { Packed }
import ./tally { Tally, are_best_first }

// How often an id occurs before a position.
pub spec fn times_before(ids: Packed, id: Int, end: Int) -> Int {
  decreases end
  claim 0 <= result <= max(end, 0)

  if end <= 0 { 0 } else { times_before(ids, id, end - 1) + Int(ids.at(end - 1) == id) }
}

pub spec fn times_in(ids: Packed, id: Int, from: Int, to: Int) -> Int {
  times_before(ids, id, to) - times_before(ids, id, from)
}

// No other id has a higher count, or the same count and a lower id.
pub spec fn is_winner(ids: Packed, winner: Int, from: Int, to: Int) -> Bool {
  every id: Size {
    times_in(ids, id, from, to) < times_in(ids, winner, from, to) + Int(id >= winner)
  }
}

pub spec fn is_mode(ids: Packed, tally: Tally, from: Int, to: Int) -> Bool {
  tally.count == times_in(ids, tally.id, from, to) and is_winner(ids, tally.id, from, to)
}

// These are the true tallies of all the ids that occur at least `needed` times, best first.
pub spec fn are_frequent(ids: Packed, tallies: [Tally], from: Int, to: Int, needed: Int) -> Bool {
  are_best_first(tallies)
    and (every tally in tallies { tally.count == times_in(ids, tally.id, from, to) >= needed })
    and every id: Size {
      times_in(ids, id, from, to) < needed or any tally in tallies { tally.id == id }
    }
}

pub spec fn are_below(ids: Packed, id_count: Int) -> Bool {
  every position in 0..ids.size { ids.at(position) < id_count }
}

pub proof fn counts_grow(ids: Packed, id: Int, from: Int, to: Int) {
  about times_before(ids, id, from), times_before(ids, id, to)
  claim if from <= to {
    0 <= times_before(ids, id, to) - times_before(ids, id, from) <= to - from
  }
}

// Where an id first occurs in from..to, or `to` if it doesn't.
pub spec fn first_in(ids: Packed, id: Int, from: Int, to: Int) -> Int {
  opaque

  require 0 <= from <= to
  decreases to - from
  claim from <= result <= to and times_in(ids, id, from, result) == 0
  claim result == to or ids.at(result) == id

  if from == to or ids.at(from) == id { from } else { first_in(ids, id, from + 1, to) }
}

// An id has a count in a range exactly when it's at one of the range's positions.
pub proof fn ids_in_range(ids: Packed, from: Int, to: Int) {
  require 0 <= from <= to
  claim every position in from..to { times_in(ids, ids.at(position), from, to) >= 1 }

  claim every id: Size {
    times_in(ids, id, from, to) == 0 or any position in from..to { ids.at(position) == id }
  }
}

// The counts before a position don't depend on what's there or later.
pub proof fn same_counts(ids: Packed, others: Packed, end: Int) {
  require every position in 0..end { ids.at(position) == others.at(position) }
  decreases end
  claim every id: Size { times_before(ids, id, end) == times_before(others, id, end) }

  if end > 0 { same_counts(ids, others, end - 1) }
}
