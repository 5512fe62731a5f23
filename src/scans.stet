// Tallies a range by reading all of it, which is the fastest way for a short one.
//
// The counts go in a hash table of scores. A score is a tally in one Int, with the count in the
// high bits and the id's complement in the low ones, so the higher score is the better tally.

import ./packed { Packed }
import ./tally { Tally, sort_best_first }

// A table that's mostly empty has few collisions, and each one is a mispredicted branch.
const slots_per_item = 4

// A table with more slots than this is slow to clear and to read.
const most_cached_slots = 16_384

// About how long a scan takes, in units of one item of a short scan.
pub fn cost(id_count: Size, length: Size) -> Int {
  if min(id_count, slots_per_item * length) > most_cached_slots { 4 * length } else { length }
}

// Returns the commonest id in from..to. Every id has to be below id_count.
pub fn commonest(ids: Packed, id_count: Size, from: Size, to: Size) -> Tally {
  require from < to <= ids.size

  id_bits = score_id_bits(id_count, to - from) else return unscored(ids, from, to, 1)[0]
  ids.prefetch(from, to)
  var table = Table(id_bits, to - from), best = 0
  ids.for_each(from, to, (_, id) => { best = max(best, table.scores[table.add(id)]) })
  tally_of(best, id_bits)
}

// Tallies the ids that occur at least `needed` times in from..to, best first.
pub fn frequent(ids: Packed, id_count: Size, from: Size, to: Size, needed: Int) -> List<Tally> {
  require from <= to <= ids.size, needed >= 1

  id_bits = score_id_bits(id_count, to - from) else return unscored(ids, from, to, needed)
  ids.prefetch(from, to)
  var table = Table(id_bits, to - from)
  var found = List.filled(min((to - from) / needed, id_count) + 1, 0), found_count = 0
  ids.for_each(from, to, (_, id) => {
    slot = table.add(id)
    found[found_count] = slot
    found_count += Int(table.scores[slot] >> id_bits == needed)
  })

  var tallies = found[..found_count].map(slot => tally_of(table.scores[slot], id_bits))
  sort_best_first(edit tallies)
  tallies
}

type IdBits = Int where 1 <= it < 63

// Returns the bits that a score needs for an id, or none if they'd leave too few for the count.
fn score_id_bits(id_count: Size, length: Size) -> IdBits? {
  id_bits = max(id_count - 1, 1).bit_width()
  if id_bits + length.bit_width() < 63 { id_bits } else { none }
}

inline fn tally_of(score: Int, id_bits: IdBits) -> Tally {
  Tally { id: ~score & ((1 << id_bits) - 1), count: score >> id_bits }
}

// An empty slot has a score of 0. An id's first slot is the top bits of its product with
// multiplier.
type Table { scores: List<Int>, id_bits: IdBits, slot_bits: IdBits, multiplier: u64 }

inline fn Table.new(id_bits: IdBits, length: Size) -> Table {
  slot_bits = min((slots_per_item * length + 1).bit_width(), id_bits)

  // If there's a slot for every id, it's used as it is, and nothing collides.
  multiplier: u64 = if slot_bits == id_bits {
    u64(1) << (64 - id_bits)
  } else {
    0x9e37_79b9_7f4a_7c15
  }

  Table { scores: List.filled(1 << slot_bits, 0), id_bits, slot_bits, multiplier }
}

// Counts one more of this id, and returns its slot.
inline fn Table.add(edit self, id: Size) -> Int {
  id_mask = (1 << @id_bits) - 1
  complement = id ^ id_mask
  var slot = Int((u64(id) *% @multiplier) >> (64 - @slot_bits))

  // A new id and a repeated one take the same path, since nothing could predict which comes next.
  while min((@scores[slot] ^ complement) & id_mask, @scores[slot]) != 0 {
    slot = (slot + 1) & (@scores.size - 1)
  }

  @scores[slot] = (@scores[slot] | complement) + (1 << @id_bits)
  slot
}

// Does the job of `frequent` for a range whose tallies are too large for scores.
fn unscored(ids: Packed, from: Size, to: Size, needed: Int) -> List<Tally> {
  var counts = Map<Size, Int>()
  for position in from..to { counts.increment(ids.get(position)) }
  counts
    .filter_map((id, count) => if count >= needed { Tally { id, count } } else { none })
    .sorted_by(tally => (-tally.count, tally.id))
}
