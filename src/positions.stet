// Each value's positions, in about two bytes apiece, kept so that counting a value in a range takes
// a few looks at memory however common it is.
//
// For each value, the sequence is cut into buckets whose length is a power of two, chosen so that a
// bucket has a handful of that value's occurrences. An occurrence is kept as its "mark", which says
// how far through its bucket it is, in 16 bits. That's exact unless the value is so rare that its
// buckets are longer than 2^16. A mark then stands for a few neighboring positions, and the rare
// count that starts or ends among those reads their ids.

import masks
import parallel
import ./packed { Packed, width_below }
import ./tally { Tally }

// On average, a bucket has from this many occurrences to twice as many.
const bucket_load = 12

// The marks that are compared at once.
const lanes = 32

// The ids whose marks are fetched together.
const batch_size = 32

pub type Positions {
  // For each id, its first bucket's number times 64, plus the log of its buckets' length.
  heads: Packed,
  starts: Packed,    // Each bucket's first slot, and then the number of slots.
  marks: List<u16>,  // In slots that are sorted by id and position, and followed by `lanes` spares.
}

// `totals` says how often each id occurs.
pub fn Positions.new(ids: Packed, totals: [Size]) -> Positions {
  // Each part of the build takes some of the ids, and can have its own core.
  part_count = ids.parts_for(0)
  var heads = List<Size>(), bucket_count = 0, slot_count = 0
  var first_ids = List<Size>(), first_slots = List<Int>()
  heads.reserve_exact(totals.size)
  for id, total in totals {
    if slot_count * part_count >= ids.size * first_ids.size {
      first_ids.push(id)
      first_slots.push(slot_count)
    }

    // There's a bucket for the position after the last, since a range can end there.
    shift = min(bucket_load * ids.size / total, ids.size).bit_width()
    heads.push(bucket_count * 64 + shift)
    bucket_count += (ids.size >> shift) + 1
    slot_count += total
  }

  first_ids.push(totals.size)
  first_slots.push(slot_count)
  var marks = List.filled(ids.size + lanes, u16(0))
  bucket_ends = parallel.map_parts(edit marks, first_slots, (part, edit part_marks) => {
    (first, end) = (first_ids[part], first_ids[part + 1])
    mark_part(edit part_marks, ids, first, heads[first..end], totals[first..end])
  })

  var starts = Packed.zeros(bucket_count + 1, width_below(ids.size + 1)), bucket = 0, start = 0
  for part, ends in bucket_ends {
    for end in ends {
      bucket += 1
      start = max(start, first_slots[part] + end)
      starts.set(bucket, start)
    }
  }

  Positions { heads: Packed.of(heads, 64 * bucket_count), starts, marks }
}

// Where a value's next occurrence goes.
data Cursor { head: Size, slot: Size }

// Fills in the marks of the ids from first_id on that have these heads and totals. Returns the slot
// after each of their buckets, counting from the first of these marks, or 0 for an empty bucket.
simd fn mark_part(
  edit marks: [u16],
  ids: Packed,
  first_id: Size,
  heads: [Size],
  totals: [Size],
) -> List<Size> {
  first_head = heads[0] & ~63
  last_head = heads[heads.size - 1] - first_head
  var ends = List<Size>.filled((last_head >> 6) + (ids.size >> (last_head & 63)) + 1, 0), slot = 0
  var cursors = List.filled_by(heads.size, nth => {
    slot += totals[nth]
    Cursor { head: heads[nth] - first_head, slot: slot - totals[nth] }
  })

  for from in 0..ids.size by 64 {
    // Picking this part's items by a mask takes no branch that depends on them.
    var picked = ids.mask_of_range(from, first_id, first_id + heads.size)
    while picked != 0 {
      position = from + masks.first_set_bit(picked)
      picked = masks.clear_first_set_bit(picked)
      edit cursor = cursors[ids.get(position) - first_id]
      marks[cursor.slot] = mark_of(cursor.head, position)
      cursor.slot += 1
      ends[bucket_of(cursor.head, position)] = cursor.slot
    }
  }

  ends
}

inline fn bucket_of(head: Size, position: Size) -> Int { (head >> 6) + (position >> (head & 63)) }

// How far through its bucket a position is, as a fraction of 2^64. The shift drops the bucket's
// bits.
inline fn fraction_of(head: Size, position: Size) -> u64 { u64(position) <<% (-head & 63) }

inline fn mark_of(head: Size, position: Size) -> u16 { u16(fraction_of(head, position) >> 48) }

pub fn Positions.id_count(self) -> Size { @heads.size }

// How often an id occurs in the whole sequence.
pub fn Positions.total(self, id: Size) -> Size {
  end = if id + 1 < @heads.size { @heads.get(id + 1) >> 6 } else { @starts.size - 1 }
  @starts.get(end) - @starts.get(@heads.get(id) >> 6)
}

// Where to look for a position among one id's marks. Its bucket has the slots first..end, and the
// answer is probably among the `lanes` slots from `guess` on.
data Search { first: Size = 0, end: Size = 0, guess: Size = 0 }

inline fn Positions.search_for(self, head: Size, position: Size) -> Search {
  (first, end) = @starts.get_two(bucket_of(head, position))
  middle = first + Int(u64(end - first).mul_high(fraction_of(head, position)))
  Search { first, end, guess: max(first, min(middle - lanes / 2, end - lanes)) }
}

// Counts an id in from..to. `ids` is what this was made from.
pub simd fn Positions.count(self, ids: Packed, id: Size, from: Size, to: Size) -> Size {
  head = @heads.get(id)
  (left, right) = (@search_for(head, from), @search_for(head, to))
  @slot_from(ids, id, head, to, right) - @slot_from(ids, id, head, from, left)
}

// Replaces each tally's count with its id's count in from..to, or with 0 if the buckets alone show
// that it's below `needed`. The ids' memory is fetched together, so this beats counting each.
pub simd fn Positions.recount(
  self,
  ids: Packed,
  edit tallies: [Tally],
  from: Size,
  to: Size,
  needed: Int,
) {
  var heads: [Size; batch_size] = [0; batch_size], pending = [Pending {}; batch_size]
  for start in 0..tallies.size by batch_size {
    edit batch = tallies[start..].first_items(batch_size)
    for nth, tally in batch {
      head = @heads.get(tally.id)
      heads[nth] = head
      for position in [from, to] { @starts.prefetch_at(bucket_of(head, position)) }
    }

    var pending_count = 0
    for nth, edit tally in batch {
      head = heads[nth]
      (left, right) = (@search_for(head, from), @search_for(head, to))
      tally.count = 0
      if right.end - left.first < needed { continue }
      @prefetch(left)
      @prefetch(right)
      pending[pending_count] = Pending { nth, head, left, right }
      pending_count += 1
    }

    for Pending { nth, head, left, right } in pending[..pending_count] {
      edit tally = batch[nth]
      tally.count =
        @slot_from(ids, tally.id, head, to, right) - @slot_from(ids, tally.id, head, from, left)
    }
  }
}

// A count whose marks are being fetched.
data Pending { nth: Size = 0, head: Size = 0, left: Search = Search {}, right: Search = Search {} }

inline fn Positions.prefetch(self, search: Search) {
  @marks.prefetch(search.guess)
  @marks.prefetch(search.guess + lanes - 1)
}

// Returns the id's first slot whose occurrence is at this position or later, or the one after its
// last.
inline fn Positions.slot_from(
  self,
  ids: Packed,
  id: Size,
  head: Size,
  position: Size,
  search: Search,
) -> Int {
  Search { first, end, guess } = search
  mark = mark_of(head, position)
  row = @marks[guess..guess + lanes]
  later = u64(masks.bitmask_x32(lane => row[lane] >= mark))
  var slot = min(guess + (later | (u64(1) << lanes)).trailing_zeros(), end)

  // The row may have missed if the answer is at its edge, and the bucket goes on beyond that edge.
  // Written with `and`, this would branch on an empty bucket, which nothing can predict.
  if min(slot - first, 1) > slot - guess or min(end - slot, 1) > guess + lanes - slot {
    slot = first + count_below(@marks[first..end], mark)
  }

  if (head & 63) > 16 and @marks[slot] == mark {
    slot += count_sharing_mark(ids, id, head, position)
  }

  slot
}

// Searches a crowded bucket. Each step reads several marks at once, since most of them are far
// apart and won't be in the cache.
fn count_below(marks: [u16], mark: u16) -> Size {
  var first = 0, size = marks.size
  while size > 8 {
    step = size / 8
    var passed = 0
    for nth in 1..8 { passed += Int(marks[first + nth * step] < mark) }
    first += passed * step
    size -= 7 * step
  }

  first + marks[first..first + size].count(other => other < mark)
}

// Counts the id among the positions just before this one that have the same mark.
fn count_sharing_mark(ids: Packed, id: Size, head: Size, position: Size) -> Size {
  var count = 0
  for earlier in position.round_down(1 << ((head & 63) - 16))..position {
    count += Int(ids.get(earlier) == id)
  }

  count
}
