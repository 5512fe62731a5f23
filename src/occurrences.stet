// Where each value occurs in a sequence. Values are known here only by their ids, which are
// numbered from 0 in the order that the values first appear.

import parallel
import ./numbering { number_items }
import ./packed { Packed }
import ./positions { Positions }
import ./scans
import ./tally { Tally }

pub type Occurrences { ids: Packed, positions: Positions }

// Returns the distinct values, in the order of their ids, and where they occur.
pub fn index_items<T: Key + Copy>(items: [T]) -> (List<T>, Occurrences) {
  (values, ids) = number_items(items)
  positions = Positions(ids, totals_of(ids, values.size))
  (values, Occurrences { ids, positions })
}

fn totals_of(ids: Packed, id_count: Size) -> List<Size> {
  // Each part needs its own totals, which only pays if they're few beside its items.
  part_count = (ids.size / (4 * id_count + 65_536)).clamp(1, 4)
  var parts = parallel.filled_by(part_count, part => {
    var totals = List<Size>.filled(id_count, 0)
    ids.for_each(ids.size * part / part_count, ids.size * (part + 1) / part_count, (_, id) => {
      totals[id] += 1
    })

    totals
  })

  var totals = parts.remove(0)
  for part in parts {
    for id, total in part { totals[id] += total }
  }

  totals
}

pub fn Occurrences.size(self) -> Size { @ids.size }

pub fn Occurrences.id_count(self) -> Size { @positions.id_count() }

pub inline fn Occurrences.id_at(self, position: Int) -> Size { @ids.get(position) }

// Calls visit with each position in from..to and its id.
pub inline fn Occurrences.for_each(self, from: Size, to: Size, visit: fn(Size, Size)) {
  @ids.for_each(from, to, visit)
}

// How often an id occurs in the whole sequence.
pub fn Occurrences.total(self, id: Size) -> Size { @positions.total(id) }

// Counts an id in from..to.
pub inline fn Occurrences.count(self, id: Size, from: Size, to: Size) -> Size {
  @positions.count(@ids, id, from, to)
}

// If this is false, the id occurs fewer than `needed` times in from..to. It's quicker than `count`,
// and asking it about several ids before counting any of them makes their counts quicker too.
pub inline fn Occurrences.may_reach(self, id: Size, from: Size, to: Size, needed: Int) -> Bool {
  @positions.may_reach(id, from, to, needed)
}

// Returns the commonest id in from..to, by reading all of it.
pub fn Occurrences.scan_commonest(self, from: Size, to: Size) -> Tally {
  scans.commonest(@ids, @id_count(), from, to)
}

// Tallies the ids that occur at least `needed` times in from..to, best first, by reading all of it.
pub fn Occurrences.scan_frequent(self, from: Size, to: Size, needed: Int) -> List<Tally> {
  scans.frequent(@ids, @id_count(), from, to, needed)
}
