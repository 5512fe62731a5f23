// Each value's positions, in about two bytes apiece, kept so that counting a value in a range takes
// a few looks at memory however common it is.
//
// For each value, the sequence is cut into buckets whose length is a power of two, chosen so that a
// bucket has a handful of that value's occurrences. An occurrence is kept as its "mark", which says
// how far through its bucket it is, in 16 bits. That's exact unless the value is so rare that its
// buckets are longer than 2^16. A mark then stands for a few neighboring positions, and the rare
// count that starts or ends among those reads their ids.

import masks
import parallel
import ./counts { are_below, first_in, times_before, times_in }
import ./packed { Packed, width_below }
import ./tally { Tally }

part proofs/positions

// On average, a bucket has from this many occurrences to twice as many.
const bucket_load = 12

// The marks that are compared at once.
const lanes = 32

// The ids whose marks are fetched together.
const batch_size = 32

pub type Positions {
  // For each id, its first bucket's number times 64, plus the log of its buckets' length.
  heads: Packed,
  starts: Packed,    // Each bucket's first slot, and then the number of slots.
  marks: List<u16>,  // In slots that are sorted by id and position, and followed by `lanes` spares.
}

// The layout is the one that proofs/positions.stet works out from these ids.
pub spec fn Positions.is_for(self, ids: Packed) -> Bool {
  opaque
  are_below(ids, @heads.size)
    and @starts.size == first_bucket(ids, @heads.size) + 1
    and (every id in 0..@heads.size { is_head(@heads.at(id), ids, id, 0) })
    and (every bucket in 0..@starts.size { is_start(ids, @heads.size, bucket, @starts.at(bucket)) })
    and every position in 0..ids.size { is_marked(@marks, ids, position, 0) }
}

// `totals` says how often each id occurs.
internal fn Positions.new(ids: Packed, totals: [Size]) -> Positions {
  proved require are_below(ids, totals.size)
  proved require every id, total in totals { total == times_before(ids, id, ids.size) }
  claim result.is_for(ids) and result.id_count() == totals.size

  // Each part of the build takes some of the ids, and can have its own core.
  part_count = ids.parts_for(0)
  var heads = List<Size>(), bucket_count = 0, slot_count = 0
  var first_ids = List<Size>(), first_slots = List<Int>()
  heads.reserve_exact(totals.size)
  for id, total in totals {
    invariant heads.size == id and every done in 0..id { is_head(heads[done], ids, done, 0) }
    invariant bucket_count == first_bucket(ids, id) and slot_count == first_slot(ids, id)
    invariant are_cuts(ids, first_ids, first_slots, id) and (first_ids.size == 0) == (id == 0)

    proof unfold shift_for(ids, id)
    if slot_count * part_count >= ids.size * first_ids.size {
      first_ids.push(id)
      first_slots.push(slot_count)
    }

    // There's a bucket for the position after the last, since a range can end there.
    shift = min(bucket_load * ids.size / total, ids.size).bit_width()
    heads.push(bucket_count * 64 + shift)
    bucket_count += (ids.size >> shift) + 1
    slot_count += total
  }

  first_ids.push(totals.size)
  first_slots.push(slot_count)
  var marks = List.filled(ids.size + lanes, u16(0))
  prove are_cuts(ids, first_ids, first_slots, totals.size + 1)
  bucket_ends = parallel.map_parts(edit marks, first_slots, (part, edit part_marks) => {
    invariant every position in 0..ids.size {
      ids.at(position) >= first_ids[part] or is_marked(marks, ids, position, 0)
    }

    (first, end) = (first_ids[part], first_ids[part + 1])
    mark_part(edit part_marks, ids, first, heads[first..end], totals[first..end])
  })

  var starts = Packed.zeros(bucket_count + 1, width_below(ids.size + 1)), bucket = 0, start = 0
  prove every part, ends in bucket_ends {
    are_ends(ends, ids, first_ids[part], first_ids[part + 1], ids.size)
  }

  for part, ends in bucket_ends {
    invariant starts.size == bucket_count + 1 and bucket == first_bucket(ids, first_ids[part])
    invariant start == starts.at(bucket)
    invariant every done in 0..=bucket { is_start(ids, totals.size, done, starts.at(done)) }

    for end in ends {
      bucket += 1
      start = max(start, first_slots[part] + end)
      starts.set(bucket, start)
    }
  }

  Positions { heads: Packed.of(heads, 64 * bucket_count), starts, marks }
}

// Where a value's next occurrence goes.
data Cursor { head: Size, slot: Size }

// Fills in the marks of the ids from first_id on that have these heads and totals. Returns the slot
// after each of their buckets, counting from the first of these marks, or 0 for an empty bucket.
simd fn mark_part(
  edit marks: [u16],
  ids: Packed,
  first_id: Size,
  heads: [Size],
  totals: [Size],
) -> List<Size> {
  spec end_id = first_id + heads.size
  spec base_slot = first_slot(ids, first_id)
  proved require every nth, head in heads { is_head(head, ids, first_id + nth, 0) }
  proved require every nth, total in totals { total == times_before(ids, first_id + nth, ids.size) }
  claim every position in 0..ids.size {
    if first_id <= ids.at(position) < end_id { is_marked(marks, ids, position, base_slot) }
  }

  claim are_ends(result, ids, first_id, end_id, ids.size)

  first_head = heads[0] & ~63
  last_head = heads[heads.size - 1] - first_head
  var ends = List<Size>.filled((last_head >> 6) + (ids.size >> (last_head & 63)) + 1, 0), slot = 0
  var cursors = List<Cursor>()
  cursors.reserve_exact(heads.size)
  for nth, head in heads {
    invariant cursors.size == nth and slot == first_slot(ids, first_id + nth) - base_slot
    invariant are_cursors(cursors, ids, first_id, 0)

    cursors.push(Cursor { head: head - first_head, slot })
    slot += totals[nth]
  }

  for row in 0..ids.size.ceil_div(64) {
    invariant has_marked(marks, ends, cursors, ids, first_id, min(64 * row, ids.size))

    from = 64 * row
    spec var done = from

    // Picking this part's items by a mask takes no branch that depends on them.
    var picked = ids.mask_of_range(from, first_id, first_id + heads.size)
    while picked != 0 {
      invariant cursors.size == heads.size and from <= done <= min(from + 64, ids.size)
      invariant every other in from..from + 64 {
        has_bit(picked, other - from)
          == (done <= other < ids.size and first_id <= ids.at(other) < end_id)
      }

      position = from + masks.first_set_bit(picked)
      proof skip_others(marks, ends, cursors, ids, first_id, done, position)
      picked = masks.clear_first_set_bit(picked)
      mark_next(edit marks, edit ends, edit cursors, ids, first_id, position)
      spec done = position + 1
    }

    proof skip_others(marks, ends, cursors, ids, first_id, done, min(from + 64, ids.size))
  }

  ends
}

inline fn mark_next(
  edit marks: [u16],
  edit ends: [Size],
  edit cursors: [Cursor],
  ids: Packed,
  first_id: Size,
  position: Size,
) {
  proved require has_marked(marks, ends, cursors, ids, first_id, position)
  claim has_marked(marks, ends, cursors, ids, first_id, position + 1)

  spec id = ids.at(position)
  edit cursor = cursors[ids.get(position) - first_id]
  prove cursor.slot == slot_at(ids, position) - first_slot(ids, first_id)
  prove bucket_of(cursor.head, position) == bucket_at(ids, position) - first_bucket(ids, first_id)
  prove mark_of(cursor.head, position) == mark_at(shift_for(ids, id), position)
  prove every other in 0..ids.size { are_ordered(ids, other, id, position) } by {
    order(ids, other, id, position)
  }

  marks[cursor.slot] = mark_of(cursor.head, position)
  cursor.slot += 1
  ends[bucket_of(cursor.head, position)] = cursor.slot
}

inline fn bucket_of(head: Size, position: Size) -> Int {
  claim result == head / 64 + (position >> (head % 64))

  (head >> 6) + (position >> (head & 63))
}

// How far through its bucket a position is, as a fraction of 2^64. The shift drops the bucket's
// bits.
inline fn fraction_of(head: Size, position: Size) -> u64 { u64(position) <<% (-head & 63) }

inline fn mark_of(head: Size, position: Size) -> u16 {
  claim result == mark_at(head % 64, position)

  u16(fraction_of(head, position) >> 48)
}

pub fn Positions.id_count(self) -> Size { @heads.size }

// How often an id occurs in the whole sequence.
pub fn Positions.total(self, id: Size) -> Size {
  claim every ids: Packed {
    if @is_for(ids) { result == times_before(ids, id, ids.size) }
  } by {
    first_start(ids, @heads.size, id, @starts.at(first_bucket(ids, id)))
    first_start(ids, @heads.size, id + 1, @starts.at(first_bucket(ids, id + 1)))
  }

  end = if id + 1 < @heads.size { @heads.get(id + 1) >> 6 } else { @starts.size - 1 }
  @starts.get(end) - @starts.get(@heads.get(id) >> 6)
}

// Where to look for a position among one id's marks. Its bucket has the slots first..end, and the
// answer is probably among the `lanes` slots from `guess` on.
data Search { first: Size = 0, end: Size = 0, guess: Size = 0 }

inline fn Positions.search_for(self, head: Size, position: Size) -> Search {
  claim @is_search(result, head, position)

  (first, end) = @starts.get_two(bucket_of(head, position))
  middle = first + Int(u64(end - first).mul_high(fraction_of(head, position)))
  Search { first, end, guess: max(first, min(middle - lanes / 2, end - lanes)) }
}

// Counts an id in from..to. `ids` is what this was made from.
internal simd fn Positions.count(self, ids: Packed, id: Size, from: Size, to: Size) -> Size {
  proved require @is_for(ids)
  claim if from <= to <= ids.size { result == times_in(ids, id, from, to) }

  head = @heads.get(id)
  (left, right) = (@search_for(head, from), @search_for(head, to))
  @slot_from(ids, id, head, to, right) - @slot_from(ids, id, head, from, left)
}

// The tally is true, or else it's 0 and the true count is below `needed`.
pub spec fn is_recounted(tally: Tally, ids: Packed, from: Int, to: Int, needed: Int) -> Bool {
  count = times_in(ids, tally.id, from, to)
  not from <= to <= ids.size or tally.count == count or (tally.count == 0 and count < needed)
}

// Replaces each tally's count with its id's count in from..to, or with 0 if the buckets alone show
// that it's below `needed`. The ids' memory is fetched together, so this beats counting each.
internal simd fn Positions.recount(
  self,
  ids: Packed,
  edit tallies: [Tally],
  from: Size,
  to: Size,
  needed: Int,
) {
  proved require @is_for(ids)
  claim every nth, tally in tallies { tally.id == (old tallies)[nth].id }
  claim every tally in tallies { is_recounted(tally, ids, from, to, needed) }

  var heads: [Size; batch_size] = [0; batch_size], pending = [Pending {}; batch_size]
  for start in 0..tallies.size by batch_size {
    @recount_batch(
      ids,
      edit tallies[start..].first_items(batch_size),
      from,
      to,
      needed,
      edit heads,
      edit pending,
    )
  }
}

// `heads` and `pending` are scratch space.
inline fn Positions.recount_batch(
  self,
  ids: Packed,
  edit batch: [Tally],
  from: Size,
  to: Size,
  needed: Int,
  edit heads: [Size; batch_size],
  edit pending: [Pending; batch_size],
) {
  proved require @is_for(ids) and batch.size <= batch_size
  claim every nth, tally in batch { tally.id == (old batch)[nth].id }
  claim every tally in batch { is_recounted(tally, ids, from, to, needed) }

  for nth, tally in batch {
    invariant every done in 0..nth {
      batch[done].id < @heads.size and heads[done] == @heads.at(batch[done].id)
    }

    head = @heads.get(tally.id)
    heads[nth] = head
    for position in [from, to] { @starts.prefetch_at(bucket_of(head, position)) }
  }

  var pending_count = 0
  for nth, edit tally in batch {
    invariant every each in 0..pending_count { @is_pending(pending[each], old batch, from, to) }
    invariant every done in 0..nth {
      is_recounted(batch[done], ids, from, to, needed)
        or any each in 0..pending_count { pending[each].nth == done }
    }

    head = heads[nth]
    (left, right) = (@search_for(head, from), @search_for(head, to))
    proof if from <= to <= ids.size {
      bucket_holds(self, ids, tally.id, from, left)
      bucket_holds(self, ids, tally.id, to, right)
    }

    tally.count = 0
    if right.end - left.first < needed { continue }
    @prefetch(left)
    @prefetch(right)
    pending[pending_count] = Pending { nth, head, left, right }
    pending_count += 1
  }

  for next in 0..pending_count {
    invariant every done in 0..batch.size {
      is_recounted(batch[done], ids, from, to, needed)
        or any each in next..pending_count { pending[each].nth == done }
    }

    Pending { nth, head, left, right } = pending[next]
    edit tally = batch[nth]
    tally.count =
      @slot_from(ids, tally.id, head, to, right) - @slot_from(ids, tally.id, head, from, left)
  }
}

// A count whose marks are being fetched.
data Pending { nth: Size = 0, head: Size = 0, left: Search = Search {}, right: Search = Search {} }

inline fn Positions.prefetch(self, search: Search) {
  @marks.prefetch(search.guess)
  @marks.prefetch(search.guess + lanes - 1)
}

// Returns the id's first slot whose occurrence is at this position or later, or the one after its
// last.
inline fn Positions.slot_from(
  self,
  ids: Packed,
  id: Size,
  head: Size,
  position: Size,
  search: Search,
) -> Int {
  proved require @is_for(ids) and id < @heads.size and head == @heads.at(id)
  proved require @is_search(search, head, position)
  claim if position <= ids.size { result == slot_for(ids, id, position) }

  spec cell = cell_start(head % 64, position)
  spec answer = slot_for(ids, id, cell)
  proof if position <= ids.size { bucket_splits(self, ids, id, position, search) }
  Search { first, end, guess } = search
  mark = mark_of(head, position)
  row = @marks[guess..guess + lanes]
  later = u64(masks.bitmask_x32(lane => row[lane] >= mark))
  var slot = min(guess + (later | (u64(1) << lanes)).trailing_zeros(), end)
  proof first_lane(later)

  // The row may have missed if the answer is at its edge, and the bucket goes on beyond that edge.
  // Written with `and`, this would branch on an empty bucket, which nothing can predict.
  if min(slot - first, 1) > slot - guess or min(end - slot, 1) > guess + lanes - slot {
    slot = first + count_below(@marks[first..end], mark, proof_only((answer - first).clamp(0, end)))
  }

  prove position > ids.size or slot == answer
  if (head & 63) > 16 and @marks[slot] == mark {
    slot += count_sharing_mark(ids, id, head, position)
  }

  slot
}

// Searches a crowded bucket. Each step reads several marks at once, since most of them are far
// apart and won't be in the cache.
fn count_below(marks: [u16], mark: u16, answer: ProofOnly<Int>) -> Size {
  claim if splits_at(marks, 0, answer, marks.size, mark) { result == answer }

  var first = 0, size = marks.size
  while size > 8 {
    invariant if splits_at(marks, 0, answer, marks.size, mark) { first <= answer <= first + size }

    step = size / 8
    var passed = 0
    for nth in 1..8 {
      invariant if splits_at(marks, 0, answer, marks.size, mark) {
        first + passed * step <= answer
          and (passed == nth - 1 or answer <= first + (passed + 1) * step)
      }

      passed += Int(marks[first + nth * step] < mark)
    }

    first += passed * step
    size -= 7 * step
  }

  first + marks[first..first + size].count(other => other < mark)
}

// Counts the id among the positions just before this one that have the same mark.
fn count_sharing_mark(ids: Packed, id: Size, head: Size, position: Size) -> Size {
  claim if head % 64 > 16 {
    result == times_in(ids, id, cell_start(head % 64, position), position)
  }

  var count = 0
  for earlier in position.round_down(1 << ((head & 63) - 16))..position {
    invariant head % 64 <= 16
      or count == times_in(ids, id, cell_start(head % 64, position), earlier)

    count += Int(ids.get(earlier) == id)
  }

  count
}
