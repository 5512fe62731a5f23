// Where each value occurs in a sequence. Values are known here only by their ids, which are
// numbered from 0 in the order that the values first appear.

import ./numbering { number_items }
import ./packed { Packed, width_below }
import ./scans
import ./tally { Tally }

pub type Occurrences {
  ids: Packed,        // The id at each position.
  positions: Packed,  // Every position, sorted by id and then by position. Its indexes are "slots".
  slots: Packed,      // The slot that holds each position.
  starts: Packed,     // Each id's first slot, and then the number of slots.
}

// Returns the distinct values, in the order of their ids, and where they occur.
pub fn index_items<T: Key + Copy>(items: [T]) -> (List<T>, Occurrences) {
  (values, ids) = number_items(items)
  var counts = List.filled(values.size, 0)
  ids.for_each(0, ids.size, (_, id) => { counts[id] += 1 })
  (values, sort_positions(ids, counts))
}

// A counting sort, which leaves each id's positions in order.
fn sort_positions(take ids: Packed, counts: [Int]) -> Occurrences {
  var starts = Packed.zeros(counts.size + 1, width_below(ids.size + 1))
  for id, count in counts { starts.set(id + 1, starts.get(id) + count) }

  var positions = Packed.zeros(ids.size, width_below(ids.size)), next_slots = copy starts
  var slots = Packed.zeros(ids.size, width_below(ids.size))
  for position in 0..ids.size {
    id = ids.get(position)
    slot = next_slots.get(id)
    next_slots.set(id, slot + 1)
    positions.set(slot, position)
    slots.set(position, slot)
  }

  Occurrences { ids, positions, slots, starts }
}

pub fn Occurrences.size(self) -> Size { @ids.size }

pub fn Occurrences.id_count(self) -> Size { @starts.size - 1 }

pub inline fn Occurrences.id_at(self, position: Int) -> Size { @ids.get(position) }

// Calls visit with each position in from..to and its id.
pub inline fn Occurrences.for_each(self, from: Size, to: Size, visit: fn(Size, Size)) {
  @ids.for_each(from, to, visit)
}

// How often an id occurs in the whole sequence.
pub fn Occurrences.total(self, id: Size) -> Size { @starts.get(id + 1) - @starts.get(id) }

// Returns the commonest id in from..to, by reading all of it.
pub fn Occurrences.scan_commonest(self, from: Size, to: Size) -> Tally {
  scans.commonest(@ids, @id_count(), from, to)
}

// Tallies the ids that occur at least `needed` times in from..to, best first, by reading all of it.
pub fn Occurrences.scan_frequent(self, from: Size, to: Size, needed: Int) -> List<Tally> {
  scans.frequent(@ids, @id_count(), from, to, needed)
}

// Counts an id in from..to.
pub fn Occurrences.count(self, id: Size, from: Int, to: Int) -> Size {
  end = @starts.get(id + 1)
  first = @first_slot_from(from, @starts.get(id), end)
  @first_slot_from(to, first, end) - first
}

// Counts the value at this position in position..to, if it occurs there at least `needed` times.
// Finding that it doesn't takes one look at its positions.
pub inline fn Occurrences.count_onward(self, position: Int, to: Int, needed: Int) -> Size? {
  require position < to, needed >= 1

  first = @slots.get(position)
  limit = @starts.get(@id_at(position) + 1)
  var end = first + needed
  if end > limit or @positions.get(end - 1) >= to { return none }
  while end < limit and @positions.get(end) < to { end += 1 }
  end - first
}

// The same, for from..=position.
pub inline fn Occurrences.count_backward(self, position: Int, from: Int, needed: Int) -> Size? {
  require from <= position, needed >= 1

  end = @slots.get(position) + 1
  limit = @starts.get(@id_at(position))
  var first = end - needed
  if first < limit or @positions.get(first) < from { return none }
  while first > limit and @positions.get(first - 1) >= from { first -= 1 }
  end - first
}

// Searches the slots low..high, which belong to one id, for the first that holds this position or a
// later one. Returns high if there's none.
fn Occurrences.first_slot_from(self, position: Int, low: Int, high: Int) -> Int {
  var first = low, last = high
  while first < last {
    middle = first + (last - first) / 2
    if @positions.get(middle) < position { first = middle + 1 } else { last = middle }
  }

  first
}
