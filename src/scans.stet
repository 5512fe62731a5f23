// Tallies a range by reading all of it, which is the fastest way for a short one.
//
// The counts go in a hash table of scores. A score is a tally in one Int, with the count in the
// high bits and the id's complement in the low ones, so the higher score is the better tally.
//
// The hash is quick but fixed, so some sets of ids crowd one part of the table. Those are tallied
// in a Map instead.

import ./counts { are_below, are_frequent, is_mode, times_in }
import ./packed { Packed }
import ./tally { Tally, have_different_ids, sort_best_first }

part proofs/scans

// A table that's mostly empty has few collisions, and each one is a mispredicted branch.
const slots_per_item = 4

// A table with more slots than this is slow to clear and to read.
const most_cached_slots = 16_384

// The table is crowded if a search passes this many slots, which chance alone all but never causes.
const longest_search = 32

// About how long a scan takes, in units of one item of a short scan.
pub fn cost(id_count: Size, length: Size) -> Int {
  if min(id_count, slots_per_item * length) > most_cached_slots { 4 * length } else { length }
}

// Returns the commonest id in from..to. Every id has to be below id_count.
internal fn commonest(ids: Packed, id_count: Size, from: Size, to: Size) -> Tally {
  require from < to <= ids.size
  proved require are_below(ids, id_count)
  claim is_mode(ids, result, from, to)

  id_bits = score_id_bits(id_count, to - from) else return unscored(ids, from, to, 1)[0]
  ids.prefetch(from, to)
  var table = ScoreTable(id_bits, to - from), best = 0, is_crowded = false
  ids.for_each(from, to, (position, id) => {
    // The table has tallied the items so far, and `best` is its highest score.
    invariant table.id_bits == id_bits and (is_crowded or table.is_for(ids, from, position))
    invariant best >= 0 and every score in table.scores { score <= best }
    invariant best == 0 or table.scores.has(best)

    if is_crowded { return }
    prove position < to and id == ids.at(position) and id < id_count
    spec before = table
    slot = table.add(id) else {
      is_crowded = true
      return
    }

    proof adding_keeps_counts(before, table, ids, from, position, slot)
    best = max(best, table.scores[slot])
  })

  if is_crowded { return unscored(ids, from, to, 1)[0] }
  proof best_is_mode(table, ids, from, to, best)
  tally_in(best, id_bits)
}

// Tallies the ids that occur at least `needed` times in from..to, best first.
internal fn frequent(
  ids: Packed,
  id_count: Size,
  from: Size,
  to: Size,
  needed: Int,
) -> List<Tally> {
  require from <= to <= ids.size, needed >= 1
  proved require are_below(ids, id_count)
  claim are_frequent(ids, result, from, to, needed)

  id_bits = score_id_bits(id_count, to - from) else return unscored(ids, from, to, needed)
  ids.prefetch(from, to)
  var table = ScoreTable(id_bits, to - from), is_crowded = false
  var found = List.filled(min((to - from) / needed, id_count) + 1, 0), found_count = 0
  ids.for_each(from, to, (position, id) => {
    invariant table.id_bits == id_bits and (is_crowded or table.is_for(ids, from, position))

    if is_crowded { return }
    prove position < to and id == ids.at(position) and id < id_count
    spec (old_table, old_found, old_count) = (table, found, found_count)
    slot = table.add(id) else {
      is_crowded = true
      return
    }

    proof adding_keeps_counts(old_table, table, ids, from, position, slot)
    found[found_count] = slot
    found_count += Int(table.scores[slot] >> id_bits == needed)
    proof finds_next(old_table, old_found, old_count, table, found, found_count, slot, needed)
  })

  if is_crowded { return unscored(ids, from, to, needed) }
  var tallies = found[..found_count].map(slot => tally_in(table.scores[slot], id_bits))
  proof found_are_frequent(table, ids, from, to, found, found_count, needed, tallies)
  sort_best_first(edit tallies)
  tallies
}

type IdBits = Int where 1 <= it < 63

// Returns the bits that a score needs for an id, or none if they'd leave too few for the count.
fn score_id_bits(id_count: Size, length: Size) -> IdBits? {
  claim if result is some(bits) { id_count <= 1 << bits }

  id_bits = max(id_count - 1, 1).bit_width()
  if id_bits + length.bit_width() < 63 { id_bits } else { none }
}

inline fn tally_in(score: Int, id_bits: IdBits) -> Tally {
  claim result.id == id_in(score, id_bits) and result.count == count_in(score, id_bits)

  Tally { id: ~score & ((1 << id_bits) - 1), count: score >> id_bits }
}

// An empty slot has a score of 0. An id's first slot is the top bits of its product with
// multiplier.
type ScoreTable { scores: List<Int>, id_bits: IdBits, slot_bits: IdBits, multiplier: u64 }
  claim @scores.size == 1 << @slot_bits and every score in @scores { score >= 0 }

inline fn ScoreTable.new(id_bits: IdBits, length: Size) -> ScoreTable {
  claim result.id_bits == id_bits
  claim every score in result.scores { score == 0 }

  slot_bits = min((slots_per_item * length + 1).bit_width(), id_bits)

  // If there's a slot for every id, it's used as it is, and nothing collides.
  multiplier: u64 = if slot_bits == id_bits {
    u64(1) << (64 - id_bits)
  } else {
    0x9e37_79b9_7f4a_7c15
  }

  ScoreTable { scores: List.filled(1 << slot_bits, 0), id_bits, slot_bits, multiplier }
}

// Counts one more of this id, and returns its slot, or none if the table is too crowded there.
inline fn ScoreTable.add(edit self, id: Size) -> Int? {
  claim if result is some(added) and id < 1 << @id_bits {
    @is_raised(old self, added) and @has_added(old self, id, added)
  }

  claim result is not none or identical(self, old self)
  claim @id_bits == old @id_bits

  id_mask = (1 << @id_bits) - 1
  complement = id ^ id_mask
  var slot = Int((u64(id) *% @multiplier) >> (64 - @slot_bits)), passed = 0

  // A new id and a repeated one take the same path, since nothing could predict which comes next.
  prove slot == home_of(@multiplier, @slot_bits, id)

  while min((@scores[slot] ^ complement) & id_mask, @scores[slot]) != 0 {
    invariant id > id_mask or @leads_to(id, slot)

    passed += 1
    if passed >= longest_search { return none }
    proof { next_slot(slot, @slot_bits) }

    slot = (slot + 1) & (@scores.size - 1)
  }

  proof {
    if id <= id_mask { score_test(@scores[slot], @id_bits, id) }
    if id <= id_mask { score_step(@scores[slot], @id_bits, id) }
  }

  @scores[slot] = (@scores[slot] | complement) + (1 << @id_bits)
  slot
}

// Does the job of `frequent` for a range whose tallies are too large for scores, or whose ids crowd
// the table.
fn unscored(ids: Packed, from: Size, to: Size, needed: Int) -> List<Tally> {
  proved require from <= to and needed >= 1
  claim are_frequent(ids, result, from, to, needed)

  var counts = Map<Size, Int>()
  for position in from..to {
    invariant every id: Size { (counts.get(id) else 0) == times_in(ids, id, from, position) }

    counts.increment(ids.get(position))
  }

  var tallies =
    counts.filter_map((id, count) => if count >= needed { Tally { id, count } } else { none })
  prove have_different_ids(tallies)
  prove every tally in tallies {
    counts.get(tally.id) == some(tally.count) and tally.count >= needed
  }

  prove every id, count in counts {
    count < needed or any tally in tallies { tally.id == id }
  }

  sort_best_first(edit tallies)
  tallies
}
