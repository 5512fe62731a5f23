// Each value's positions, in about two bytes apiece, kept so that counting a value in a range takes
// a few looks at memory however common it is.
//
// For each value, the sequence is cut into buckets whose length is a power of two, chosen so that a
// bucket has a handful of that value's occurrences. An occurrence is kept as its "mark", which says
// how far through its bucket it is, in 16 bits. That's exact unless the value is so rare that its
// buckets are longer than 2^16. A mark then stands for a few neighboring positions, and the rare
// count that starts or ends among those reads their ids.

import masks
import parallel
import ./packed { Packed, width_below }

// On average, a bucket has from this many occurrences to twice as many.
const bucket_load = 12

// The marks that are compared at once.
const lanes = 32

// Each part of the build takes some of the ids, and can have its own core.
const part_count = 4
const piece_size = 2048

pub type Positions {
  // For each id, its first bucket's number times 64, plus the log of its buckets' length.
  heads: Packed,
  starts: Packed,    // Each bucket's first slot, and then the number of slots.
  marks: List<u16>,  // In slots that are sorted by id and position, and followed by `lanes` spares.
}

// `totals` says how often each id occurs.
pub fn Positions.new(ids: Packed, totals: [Size]) -> Positions {
  var heads = List<Size>(), bucket_count = 0, slot_count = 0
  var first_ids = List<Size>(), first_slots = List<Int>()
  heads.reserve_exact(totals.size)
  for id, total in totals {
    if slot_count * part_count >= ids.size * first_ids.size {
      first_ids.push(id)
      first_slots.push(slot_count)
    }

    // There's a bucket for the position after the last, since a range can end there.
    shift = min(bucket_load * ids.size / total, ids.size).bit_width()
    heads.push(bucket_count * 64 + shift)
    bucket_count += (ids.size >> shift) + 1
    slot_count += total
  }

  first_ids.push(totals.size)
  first_slots.push(slot_count)
  var marks = List.filled(ids.size + lanes, u16(0))
  bucket_sizes = parallel.map_parts(edit marks, first_slots, (part, edit part_marks) => {
    (first, end) = (first_ids[part], first_ids[part + 1])
    mark_part(edit part_marks, ids, first, heads[first..end], totals[first..end])
  })

  var starts = Packed.zeros(bucket_count + 1, width_below(ids.size + 1)), bucket = 0, start = 0
  for sizes in bucket_sizes {
    for size in sizes {
      bucket += 1
      start += size
      starts.set(bucket, start)
    }
  }

  Positions { heads: Packed.of(heads, 64 * bucket_count), starts, marks }
}

// Where a value's next occurrence goes.
data Cursor { head: Size, slot: Size }

// Fills in the marks of the ids from first_id on that have these heads and totals. Returns how many
// occurrences each of their buckets has.
fn mark_part(
  edit marks: [u16],
  ids: Packed,
  first_id: Size,
  heads: [Size],
  totals: [Size],
) -> List<Size> {
  first_head = heads[0] & ~63
  last_head = heads[heads.size - 1] - first_head
  var sizes = List<Size>.filled((last_head >> 6) + (ids.size >> (last_head & 63)) + 1, 0), slot = 0
  var cursors = List.filled_by(heads.size, nth => {
    slot += totals[nth]
    Cursor { head: heads[nth] - first_head, slot: slot - totals[nth] }
  })

  var picked = [(0, 0); piece_size + 1]
  for from in 0..ids.size by piece_size {
    // Picking this part's items first takes no branch that depends on them.
    var picked_count = 0
    ids.for_each(from, min(from + piece_size, ids.size), (position, id) => {
      picked[picked_count] = (position, id - first_id)
      picked_count += Int(u64.wrap(id - first_id) < u64(heads.size))
    })

    for (position, nth) in picked[..picked_count] {
      edit cursor = cursors[nth]
      marks[cursor.slot] = mark_of(cursor.head, position)
      cursor.slot += 1
      sizes[bucket_of(cursor.head, position)] += 1
    }
  }

  sizes
}

inline fn bucket_of(head: Size, position: Size) -> Int { (head >> 6) + (position >> (head & 63)) }

// How far through its bucket a position is, in 65,536ths.
inline fn mark_of(head: Size, position: Size) -> u16 { u16((u64(position) <<% (-head & 63)) >> 48) }

pub fn Positions.id_count(self) -> Size { @heads.size }

// How often an id occurs in the whole sequence.
pub fn Positions.total(self, id: Size) -> Size {
  end = if id + 1 < @heads.size { @heads.get(id + 1) >> 6 } else { @starts.size - 1 }
  @starts.get(end) - @starts.get(@heads.get(id) >> 6)
}

// Where to look for a position among one id's marks. Its bucket has the slots first..end, and the
// answer is probably among the `lanes` slots from `guess` on.
data Search { first: Size, end: Size, guess: Size, mark: u16 }

inline fn Positions.search_for(self, head: Size, position: Size) -> Search {
  bucket = bucket_of(head, position)
  (first, end) = (@starts.get(bucket), @starts.get(bucket + 1))
  mark = mark_of(head, position)
  middle = first + Int(u64(end - first).mul_high(u64(mark) << 48))
  Search { first, end, guess: max(first, min(middle - lanes / 2, end - lanes)), mark }
}

// Returns false if the buckets alone show that the id occurs fewer than `needed` times in from..to.
// Otherwise it starts to fetch what `count` will read, so that several ids can be fetched at once.
pub inline fn Positions.may_reach(self, id: Size, from: Size, to: Size, needed: Int) -> Bool {
  head = @heads.get(id)
  (left, right) = (@search_for(head, from), @search_for(head, to))
  if right.end - left.first < needed { return false }
  for guess in [left.guess, right.guess] {
    @marks.prefetch(guess)
    @marks.prefetch(guess + lanes - 1)
  }

  true
}

// Counts an id in from..to. `ids` is what this was made from.
pub simd fn Positions.count(self, ids: Packed, id: Size, from: Size, to: Size) -> Size {
  @slot_from(ids, id, to) - @slot_from(ids, id, from)
}

// Returns the id's first slot whose occurrence is at this position or later, or the one after its
// last.
inline fn Positions.slot_from(self, ids: Packed, id: Size, position: Size) -> Size {
  head = @heads.get(id)
  Search { first, end, guess, mark } = @search_for(head, position)
  row = @marks[guess..guess + lanes]
  later = u64(masks.bitmask_x32(lane => row[lane] >= mark))
  var slot = guess + (later | (u64(1) << min(end - guess, lanes))).trailing_zeros()
  if ((slot > first) & (slot == guess)) | ((slot < end) & (slot == guess + lanes)) {
    slot = first + @marks[first..end].partition_point(other => other < mark)
  }

  if (@marks[slot] == mark) & ((head & 63) > 16) {
    for earlier in position - position % (1 << ((head & 63) - 16))..position {
      slot += Int(ids.get(earlier) == id)
    }
  }

  slot
}
