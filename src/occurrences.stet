// Where each value occurs in a sequence. Values are known here only by their ids, which are
// numbered from 0 in the order that the values first appear.

import parallel
import ./counts { are_below, are_frequent, is_mode, times_before, times_in }
import ./lowest { Lowest }
import ./numbering { are_in_order, is_id_of, number_items }
import ./packed { Packed }
import ./positions { Positions, is_recounted }
import ./scans
import ./spacing { Spacing, are_apart, cap_by_gap }
import ./tally { Tally, are_best_first, have_different_ids, sort_best_first }

pub type Occurrences {
  pub readonly ids: Packed,
  positions: Positions,
  spacing: Spacing,
  lowest: Lowest,
}
  claim @positions.is_for(@ids) and are_below(@ids, @positions.id_count())
  claim @spacing.is_for(@ids) and @lowest.is_for(@ids)

// Returns the distinct values, in the order of their ids, and where they occur.
pub fn index_items<T: Key + Copy>(items: [T]) -> (List<T>, Occurrences) {
  claim are_in_order(result.0, items, items.size) and result.1.size() == items.size
  claim result.1.id_count() == result.0.size
  claim every position, item in items { is_id_of(result.0, result.1.ids.at(position), item) }

  (values, ids) = number_items(items)
  positions = Positions(ids, totals_of(ids, values.size))
  (spacing, lowest) = (Spacing(ids, values.size), Lowest(ids, values.size))
  (values, Occurrences { ids, positions, spacing, lowest })
}

fn totals_of(ids: Packed, id_count: Size) -> List<Size> {
  claim result.size == id_count
    and every id, total in result { total == times_before(ids, id, ids.size) }

  part_count = ids.parts_for(id_count)
  var parts = parallel.filled_by(part_count, part => {
    (from, to) = (ids.size * part / part_count, ids.size * (part + 1) / part_count)
    counts_in(ids, id_count, from, to)
  })

  var totals = parts.remove(0)
  for nth, part in parts {
    spec done = ids.size * (nth + 1) / part_count

    invariant totals.size == id_count
      and every id in 0..id_count { totals[id] == times_before(ids, id, done) }

    for id, total in part { totals[id] += total }
  }

  totals
}

fn counts_in(ids: Packed, id_count: Size, from: Size, to: Size) -> List<Size> {
  claim result.size == id_count
    and every id, count in result { count == times_in(ids, id, from, to) }

  var counts = List<Size>.filled(id_count, 0)
  ids.for_each(from, to, (position, id) => {
    invariant counts.size == id_count
      and every each, count in counts { count == times_in(ids, each, from, position) }

    counts[id] += 1
  })

  counts
}

pub fn Occurrences.size(self) -> Size { @ids.size }

pub fn Occurrences.id_count(self) -> Size { @positions.id_count() }

// How many parts to cut the items into for several cores, if each needs a number for every id.
pub fn Occurrences.part_count(self) -> Size { @ids.parts_for(@id_count()) }

pub inline fn Occurrences.id_at(self, position: Int) -> Size { @ids.get(position) }

// Calls visit with each position in from..to and its id.
pub inline fn Occurrences.for_each(self, from: Size, to: Size, visit: fn(Int, Size)) {
  @ids.for_each(from, to, visit)
}

// How often an id occurs in the whole sequence.
pub fn Occurrences.total(self, id: Size) -> Size {
  claim result == times_in(@ids, id, 0, @size())

  @positions.total(id)
}

// Counts an id in from..to.
pub inline fn Occurrences.count(self, id: Size, from: Size, to: Size) -> Size {
  claim if from <= to <= @size() { result == times_in(@ids, id, from, to) }

  @positions.count(@ids, id, from, to)
}

// Replaces each tally's count with its id's count in from..to, or perhaps with 0 if that's below
// `needed`. It's quicker than counting each.
pub inline fn Occurrences.recount(self, edit tallies: [Tally], from: Size, to: Size, needed: Int) {
  claim every nth, tally in tallies { tally.id == (old tallies)[nth].id }
  claim every tally in tallies { is_recounted(tally, @ids, from, to, needed) }

  @positions.recount(@ids, edit tallies, from, to, needed)
}

// Counts the tallies' ids in from..to, keeps those that occur at least `needed` times, and sorts
// them best first.
pub inline fn Occurrences.keep_frequent(
  self,
  edit tallies: List<Tally>,
  from: Size,
  to: Size,
  needed: Int,
) {
  spec is_valid = from <= to <= @size() and needed >= 1 and have_different_ids(old tallies)
  claim if is_valid {
    are_best_first(tallies) and every tally in tallies {
      tally.count == times_in(@ids, tally.id, from, to) >= needed
        and any given in old tallies { given.id == tally.id }
    }
  }

  claim if is_valid {
    every given in old tallies {
      times_in(@ids, given.id, from, to) < needed or any tally in tallies { tally.id == given.id }
    }
  }

  @recount(edit tallies, from, to, needed)
  drop_rare(edit tallies, needed)
  sort_best_first(edit tallies)
}

// Drops the tallies that are below `needed`, with no branch that depends on them.
inline fn drop_rare(edit tallies: List<Tally>, needed: Int) {
  claim if have_different_ids(old tallies) { have_different_ids(tallies) }
  claim every tally in tallies { tally.count >= needed and (old tallies).has(tally) }
  claim every tally in old tallies { tally.count < needed or tallies.has(tally) }

  var kept = 0
  for nth in 0..tallies.size {
    tallies[kept] = tallies[nth]
    kept += Int(tallies[nth].count >= needed)
  }

  tallies.truncate(kept)
}

// Any two occurrences of a value in from..to are at least this far apart. The range can't be empty.
pub inline fn Occurrences.gap_in(self, from: Size, to: Size) -> Size {
  claim if to <= @size() { are_apart(@ids, result, from, to) }

  @spacing.gap_in(from, to)
}

// No value occurs more often than this in from..to. The range can't be empty.
pub inline fn Occurrences.cap_in(self, from: Size, to: Size) -> Size {
  claim if from < to <= @size() {
    every id: Size { times_in(@ids, id, from, to) <= result }
  }

  cap_by_gap(@gap_in(from, to), to - from)
}

// No value occurs more than `cap` times in any range that's at most this long.
pub spec fn Occurrences.is_cap(self, cap: Int, length: Int) -> Bool {
  every to in 0..=@size() {
    every from in max(to - length, 0)..to {
      every id: Size { times_in(@ids, id, from, to) <= cap }
    }
  }
}

// Returns such a cap. The sequence can't be empty.
pub fn Occurrences.cap_for(self, length: Size) -> Size {
  claim @is_cap(result, length)

  cap_by_gap(@gap_in(0, @size()), length)
}

// Returns the lowest id in from..to, or `limit` if that's lower.
pub fn Occurrences.lowest_id(self, from: Size, to: Size, limit: Size) -> Size {
  claim if to <= @size() { @ids.is_lowest(result, from, to, limit) }

  @lowest.id_in(@ids, from, to, limit)
}

// Returns the commonest id in from..to, by reading all of it.
pub fn Occurrences.scan_commonest(self, from: Size, to: Size) -> Tally {
  claim is_mode(@ids, result, from, to)

  scans.commonest(@ids, @id_count(), from, to)
}

// Tallies the ids that occur at least `needed` times in from..to, best first, by reading all of it.
pub fn Occurrences.scan_frequent(self, from: Size, to: Size, needed: Int) -> List<Tally> {
  claim are_frequent(@ids, result, from, to, needed)

  scans.frequent(@ids, @id_count(), from, to, needed)
}
