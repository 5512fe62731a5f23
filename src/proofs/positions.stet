// Where each occurrence belongs, worked out from the ids alone. Slots and buckets are both in order
// of id and then of position, which is what lets a bucket's start stand for a count.

part of positions

// The log of the length of an id's buckets.
spec fn shift_for(ids: Packed, id: Int) -> Int {
  opaque

  claim 1 <= result <= 63

  total = times_before(ids, id, ids.size)
  if total == 0 {
    1
  } else {
    max(min(bucket_load * ids.size / total, ids.size).bit_width(), 1)
  }
}

spec fn first_bucket(ids: Packed, id: Int) -> Int {
  decreases id
  claim result >= 0

  if id <= 0 {
    0
  } else {
    first_bucket(ids, id - 1) + (ids.size >> shift_for(ids, id - 1)) + 1
  }
}

spec fn first_slot(ids: Packed, id: Int) -> Int {
  decreases id
  claim result >= 0

  if id <= 0 {
    0
  } else {
    first_slot(ids, id - 1) + times_before(ids, id - 1, ids.size)
  }
}

proof fn first_buckets_grow(ids: Packed, low: Int, high: Int) {
  about first_bucket(ids, low), first_bucket(ids, high)
  claim if 0 <= low <= high {
    first_bucket(ids, high) - first_bucket(ids, low) >= high - low
  }
}

proof fn first_slots_grow(ids: Packed, low: Int, high: Int) {
  about first_slot(ids, low), first_slot(ids, high)
  claim if low <= high { first_slot(ids, low) <= first_slot(ids, high) }
}

// The slot and the bucket that an id would have at a position.
spec fn slot_for(ids: Packed, id: Int, position: Int) -> Int {
  first_slot(ids, id) + times_before(ids, id, position)
}

spec fn bucket_for(ids: Packed, id: Int, position: Int) -> Int {
  first_bucket(ids, id) + (position >> shift_for(ids, id))
}

spec fn slot_at(ids: Packed, position: Int) -> Int { slot_for(ids, ids.at(position), position) }

spec fn bucket_at(ids: Packed, position: Int) -> Int { bucket_for(ids, ids.at(position), position) }

spec fn mark_at(shift: Int, position: Int) -> Int {
  opaque
  if 0 <= position <= 1 << 56 { (u64(position) <<% (-shift & 63)) >> 48 } else { 0 }
}

// The first position that has the same mark as this one.
spec fn cell_start(shift: Int, position: Int) -> Int {
  opaque

  claim position < 0 or 0 <= result <= position
  claim shift > 16 or result == position

  if shift > 16 and position >= 0 { position - position % (1 << (shift - 16)) } else { position }
}

spec fn is_head(head: Int, ids: Packed, id: Int, base_bucket: Int) -> Bool {
  head == 64 * (first_bucket(ids, id) - base_bucket) + shift_for(ids, id)
}

// The slots before `start` are just those of the earlier buckets.
spec fn is_start(ids: Packed, id_count: Int, bucket: Int, start: Int) -> Bool {
  0 <= start <= first_slot(ids, id_count) and every position in 0..ids.size {
    (slot_at(ids, position) < start) == (bucket_at(ids, position) < bucket)
  }
}

spec fn is_marked(marks: [u16], ids: Packed, position: Int, base_slot: Int) -> Bool {
  slot = slot_at(ids, position) - base_slot
  0 <= slot < marks.size and marks[slot] == mark_at(shift_for(ids, ids.at(position)), position)
}

// How the occurrence at `other` compares with an id at a position.
spec fn are_ordered(ids: Packed, other: Int, id: Int, position: Int) -> Bool {
  (slot, bucket) = (slot_for(ids, id, position), bucket_for(ids, id, position))
  if ids.at(other) < id {
    slot_at(ids, other) < first_slot(ids, id) and bucket_at(ids, other) < first_bucket(ids, id)
  } else if ids.at(other) > id {
    slot_at(ids, other) >= slot + Int(position < ids.size and ids.at(position) == id)
      and bucket_at(ids, other) > bucket
  } else if other < position {
    slot_at(ids, other) < slot and bucket_at(ids, other) <= bucket
  } else {
    slot_at(ids, other) >= slot + Int(other > position and ids.at(position) == id)
      and bucket_at(ids, other) >= bucket
  }
}

proof fn shifts_keep_order(a: Size, b: Size, shift: Int) {
  require 0 <= shift <= 63
  claim if a <= b { 0 <= a >> shift <= b >> shift } else { a >> shift >= b >> shift >= 0 }
}

proof fn order(ids: Packed, other: Int, id: Int, position: Int) {
  require 0 <= other < ids.size, 0 <= position <= ids.size, id >= 0
  claim are_ordered(ids, other, id, position)

  own = ids.at(other)
  prove times_before(ids, own, other + 1) == times_before(ids, own, other) + 1
  prove times_before(ids, id, position + 1)
    == times_before(ids, id, position) + Int(ids.at(position) == id)
  prove slot_at(ids, other) < first_slot(ids, own + 1)
  prove first_slot(ids, id + 1) == slot_for(ids, id, ids.size)
  shifts_keep_order(other, position, shift_for(ids, id))
  prove bucket_for(ids, id, position) < first_bucket(ids, id + 1)
}

// The position whose occurrence has this slot, among those before `end` of the last id.
spec fn position_in(ids: Packed, id_count: Int, slot: Int) -> Int {
  opaque

  decreases id_count
  claim if 0 <= slot < first_slot(ids, id_count) {
    0 <= result < ids.size and slot_at(ids, result) == slot
  }

  if id_count <= 0 { return 0 }
  first = first_slot(ids, id_count - 1)
  if slot < first {
    position_in(ids, id_count - 1, slot)
  } else {
    nth_position(ids, id_count - 1, slot - first, ids.size)
  }
}

spec fn nth_position(ids: Packed, id: Int, nth: Int, end: Int) -> Int {
  decreases end
  claim if 0 <= nth < times_before(ids, id, end) {
    0 <= result < end and ids.at(result) == id and times_before(ids, id, result) == nth
  }

  if end <= 0 or times_before(ids, id, end - 1) <= nth {
    end - 1
  } else {
    nth_position(ids, id, nth, end - 1)
  }
}

// The build

// Each part starts at an id, and at that id's first slot.
spec fn are_cuts(ids: Packed, first_ids: [Size], first_slots: [Int], id_limit: Int) -> Bool {
  first_slots.size == first_ids.size
    and (first_ids.size == 0 or first_ids[0] == 0)
    and every part, id in first_ids { id < id_limit and first_slots[part] == first_slot(ids, id) }
}

spec fn are_cursors(cursors: [Cursor], ids: Packed, first_id: Int, done: Int) -> Bool {
  every nth, cursor in cursors {
    is_head(cursor.head, ids, first_id + nth, first_bucket(ids, first_id))
      and cursor.slot == slot_for(ids, first_id + nth, done) - first_slot(ids, first_id)
  }
}

// Each of a part's buckets ends after its own occurrences so far, and before any later bucket's.
spec fn are_ends(ends: [Size], ids: Packed, first_id: Int, end_id: Int, done: Int) -> Bool {
  (base_bucket, base_slot) = (first_bucket(ids, first_id), first_slot(ids, first_id))
  ends.size == first_bucket(ids, end_id) - base_bucket and every nth, end in ends {
    base_slot + end <= first_slot(ids, end_id) and every position in 0..ids.size {
      if bucket_at(ids, position) > base_bucket + nth {
        slot_at(ids, position) >= base_slot + end
      } else {
        bucket_at(ids, position) < base_bucket + nth
          or position >= done
          or slot_at(ids, position) < base_slot + end
      }
    }
  }
}

// The state of a part's build, once the positions before `done` have been seen.
spec fn has_marked(
  marks: [u16],
  ends: [Size],
  cursors: [Cursor],
  ids: Packed,
  first_id: Int,
  done: Int,
) -> Bool {
  opaque
  end_id = first_id + cursors.size
  are_cursors(cursors, ids, first_id, done)
    and are_ends(ends, ids, first_id, end_id, done)
    and every position in 0..done {
      if first_id <= ids.at(position) < end_id {
        is_marked(marks, ids, position, first_slot(ids, first_id))
      }
    }
}

proof fn within_its_id(ids: Packed, position: Int) {
  about slot_at(ids, position)
  claim if 0 <= position < ids.size {
    slot_at(ids, position) < first_slot(ids, ids.at(position) + 1)
      and first_bucket(ids, ids.at(position))
        <= bucket_at(ids, position)
        < first_bucket(ids, ids.at(position) + 1)
  }
}

proof fn skip_others(
  marks: [u16],
  ends: [Size],
  cursors: [Cursor],
  ids: Packed,
  first_id: Size,
  from: Int,
  to: Int,
) {
  require 0 <= from <= to <= ids.size, has_marked(marks, ends, cursors, ids, first_id, from)
  require every position in from..to { not first_id <= ids.at(position) < first_id + cursors.size }
  claim has_marked(marks, ends, cursors, ids, first_id, to)
}

// The queries

proof fn first_start(ids: Packed, id_count: Int, id: Int, start: Int) {
  require 0 <= id <= id_count, is_start(ids, id_count, first_bucket(ids, id), start)
  claim start == first_slot(ids, id)

  slot = min(start, first_slot(ids, id))
  if slot < first_slot(ids, id_count) { order(ids, position_in(ids, id_count, slot), id, 0) }
}

spec fn Positions.is_search(self, search: Search, head: Int, position: Int) -> Bool {
  bucket = head / 64 + (position >> head.floor_mod(64))
  search.first == @starts.at(bucket)
    and search.end == @starts.at(bucket + 1)
    and search.guess >= search.first
}

spec fn Positions.is_pending(self, pending: Pending, batch: [Tally], from: Int, to: Int) -> Bool {
  pending.nth < batch.size
    and batch[pending.nth].id < @heads.size
    and pending.head == @heads.at(batch[pending.nth].id)
    and @is_search(pending.left, pending.head, from)
    and @is_search(pending.right, pending.head, to)
}

// Among first..end, the marks that are below `mark` are just those before `answer`.
spec fn splits_at(marks: [u16], first: Int, answer: Int, end: Int, mark: Int) -> Bool {
  0 <= first <= answer <= end and every slot in first..end {
    slot < marks.size and (marks[slot] < mark) == (slot < answer)
  }
}

proof fn marks_keep_order(shift: Int, position: Size, other: Size) {
  require 1 <= shift <= 63

  spec cell = cell_start(shift, position)
  claim cell >> shift == position >> shift
  claim if other >> shift == position >> shift {
    (mark_at(shift, other) < mark_at(shift, position)) == (other < cell)
  }

  claim if cell <= other <= position { mark_at(shift, other) == mark_at(shift, position) }
}

proof fn bucket_holds(positions: Positions, ids: Packed, id: Size, position: Size, search: Search) {
  require positions.is_for(ids), id < positions.heads.size, position <= ids.size
  require positions.is_search(search, positions.heads.at(id), position)
  claim search.first <= slot_for(ids, id, position) <= search.end
  claim positions.heads.at(id) % 64 == shift_for(ids, id)
  claim is_start(ids, positions.heads.size, bucket_for(ids, id, position), search.first)
  claim is_start(ids, positions.heads.size, bucket_for(ids, id, position) + 1, search.end)

  (id_count, slot, bucket) =
    (positions.heads.size, slot_for(ids, id, position), bucket_for(ids, id, position))
  prove 0 <= bucket < first_bucket(ids, id + 1)
  prove slot <= first_slot(ids, id + 1)
  prove is_start(ids, id_count, bucket, search.first)
    and is_start(ids, id_count, bucket + 1, search.end)
  if slot < search.first { order(ids, position_in(ids, id_count, slot), id, position) }
  if search.end < slot {
    order(ids, position_in(ids, id_count, search.end), id, position)
  }
}

proof fn bucket_splits(
  positions: Positions,
  ids: Packed,
  id: Size,
  position: Size,
  search: Search,
) {
  require positions.is_for(ids), id < positions.heads.size, position <= ids.size
  require positions.is_search(search, positions.heads.at(id), position)

  spec shift = shift_for(ids, id)
  spec cell = cell_start(shift, position)
  spec answer = slot_for(ids, id, cell)
  claim positions.heads.at(id) % 64 == shift
  claim splits_at(positions.marks, search.first, answer, search.end, mark_at(shift, position))
  claim if times_in(ids, id, cell, position) > 0 {
    answer < positions.marks.size and positions.marks[answer] == mark_at(shift, position)
  }

  marks_keep_order(shift, position, position)
  bucket_holds(positions, ids, id, cell, search)
  prove every other in 0..ids.size { is_marked(positions.marks, ids, other, 0) }

  prove every slot in search.first..search.end {
    slot < positions.marks.size
      and (positions.marks[slot] < mark_at(shift, position)) == (slot < answer)
  } by {
    other = position_in(ids, positions.heads.size, slot)
    order(ids, other, id, cell)
    marks_keep_order(shift, position, other)
  }

  marks_keep_order(shift, position, first_in(ids, id, cell, position))
}

proof fn first_lane(later: u64) {
  spec found = (later | (u64(1) << lanes)).trailing_zeros()
  claim found <= lanes and (found == lanes or (later >> found) & 1 == 1) by bits
  claim found == 0 or (later >> (found - 1)) & 1 == 0 by bits
}
