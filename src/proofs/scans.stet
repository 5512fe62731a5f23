part of scans

spec fn id_in(score: Int, id_bits: IdBits) -> Int {
  opaque

  claim 0 <= result < 1 << id_bits

  ~score & ((1 << id_bits) - 1)
}

spec fn count_in(score: Int, id_bits: IdBits) -> Int {
  opaque

  claim score != 0 or result == 0

  score >> id_bits
}

spec fn home_of(multiplier: u64, slot_bits: IdBits, id: Int) -> Int {
  opaque
  if 0 <= id <= 1 << 56 { (u64(id) *% multiplier) >> (64 - slot_bits) } else { 0 }
}

// A search from the id's first slot to this one passes only slots that other ids have taken.
spec fn ScoreTable.leads_to(self, id: Int, slot: Int) -> Bool {
  home = home_of(@multiplier, @slot_bits, id)
  every other in 0..@scores.size {
    is_passed = if home <= slot { home <= other < slot } else { other >= home or other < slot }
    if is_passed {
      @scores[other] != 0 and id_in(@scores[other], @id_bits) != id
    }
  }
}

// The table has counted the items in from..to.
spec fn ScoreTable.is_for(self, ids: Packed, from: Int, to: Int) -> Bool {
  opaque
  (every slot, score in @scores {
    id = id_in(score, @id_bits)
    score == 0
      or (score > 0
        and count_in(score, @id_bits) == times_in(ids, id, from, to)
        and @leads_to(id, slot))
  })
    and every id: Size {
      times_in(ids, id, from, to) == 0
        or any score in @scores { score != 0 and id_in(score, @id_bits) == id }
    }
}

// One slot has counted one more, and the others are as they were.
spec fn ScoreTable.is_raised(self, before: ScoreTable, slot: Int) -> Bool {
  @id_bits == before.id_bits
    and @scores.size == before.scores.size
    and 0 <= slot < @scores.size
    and @scores[slot] > before.scores[slot] >= 0
    and count_in(@scores[slot], @id_bits) == count_in(before.scores[slot], @id_bits) + 1
    and every other in 0..@scores.size { other == slot or @scores[other] == before.scores[other] }
}

// The slot was the first on the id's search that was empty or its own, and now it's its own.
spec fn ScoreTable.has_added(self, before: ScoreTable, id: Int, slot: Int) -> Bool {
  @slot_bits == before.slot_bits
    and @multiplier == before.multiplier
    and 0 <= slot < @scores.size
    and before.leads_to(id, slot)
    and (before.scores[slot] == 0 or id_in(before.scores[slot], @id_bits) == id)
    and id_in(@scores[slot], @id_bits) == id
}

// The first `count` of `found` are the slots that have reached `needed`, once each.
spec fn ScoreTable.has_found(self, found: [Int], count: Int, needed: Int) -> Bool {
  0 <= count <= found.size
    and (every nth in 0..count {
      0 <= found[nth] < @scores.size
        and count_in(@scores[found[nth]], @id_bits) >= needed
        and every earlier in 0..nth { found[earlier] != found[nth] }
    })
    and every slot, score in @scores {
      count_in(score, @id_bits) < needed or any nth in 0..count { found[nth] == slot }
    }
}

proof fn next_slot(slot: Int, slot_bits: IdBits) {
  require 0 <= slot < 1 << slot_bits
  claim (slot + 1) & ((1 << slot_bits) - 1) == if slot + 1 == 1 << slot_bits { 0 } else { slot + 1 }
}

proof fn score_test(score: Int, id_bits: IdBits, id: Size) {
  require 0 <= score < 1 << 63, id < 1 << id_bits

  spec id_mask = (1 << id_bits) - 1
  claim (min((score ^ (id ^ id_mask)) & id_mask, score) == 0)
    == (score == 0 or id_in(score, id_bits) == id)
}

proof fn score_step(score: Int, id_bits: IdBits, id: Size) {
  require 0 <= score < 1 << 63, id < 1 << id_bits, score == 0 or id_in(score, id_bits) == id

  spec next = (score | (id ^ ((1 << id_bits) - 1))) + (1 << id_bits)
  claim next > score
    and id_in(next, id_bits) == id
    and count_in(next, id_bits) == count_in(score, id_bits) + 1
}

proof fn scores_keep_order(low: Int, high: Int, id_bits: IdBits) {
  require 0 <= low <= high < 1 << 63
  claim count_in(low, id_bits)
    < count_in(high, id_bits) + Int(id_in(low, id_bits) >= id_in(high, id_bits))
}

proof fn adding_keeps_counts(
  before: ScoreTable,
  table: ScoreTable,
  ids: Packed,
  from: Int,
  position: Int,
  slot: Int,
) {
  spec id = ids.at(position)

  require 0 <= from <= position,
    id <= 1 << 56,
    before.is_for(ids, from, position),
    table.is_raised(before, slot)
  require table.has_added(before, id, slot)

  claim table.is_for(ids, from, position + 1)
}

proof fn best_is_mode(table: ScoreTable, ids: Packed, from: Size, to: Size, best: Int) {
  require from < to, table.is_for(ids, from, to), ids.at(from) <= 1 << 56
  require best == 0 or table.scores.has(best), every score in table.scores { score <= best }
  claim best > 0
    and count_in(best, table.id_bits) == times_in(ids, id_in(best, table.id_bits), from, to)
  claim every id: Size {
    times_in(ids, id, from, to)
      < count_in(best, table.id_bits) + Int(id >= id_in(best, table.id_bits))
  }

  prove times_in(ids, ids.at(from), from, from + 1) == 1
  prove every score in table.scores {
    count_in(score, table.id_bits)
      < count_in(best, table.id_bits)
        + Int(id_in(score, table.id_bits) >= id_in(best, table.id_bits))
  } by {
    scores_keep_order(score, best, table.id_bits)
  }
}

proof fn finds_next(
  before: ScoreTable,
  old_found: [Int],
  old_count: Int,
  table: ScoreTable,
  found: [Int],
  count: Int,
  slot: Int,
  needed: Int,
) {
  require before.has_found(old_found, old_count, needed), table.is_raised(before, slot)
  require old_count < old_found.size, found == old_found.with_item_at(old_count, slot)
  require count == old_count + Int(table.scores[slot] >> table.id_bits == needed)
  claim table.has_found(found, count, needed)
}

proof fn found_are_frequent(
  table: ScoreTable,
  ids: Packed,
  from: Int,
  to: Int,
  found: [Int],
  count: Int,
  needed: Int,
  tallies: [Tally],
) {
  require needed >= 1,
    table.is_for(ids, from, to),
    table.has_found(found, count, needed),
    tallies.size == count
  require every nth, tally in tallies {
    tally.id == id_in(table.scores[found[nth]], table.id_bits)
      and tally.count == count_in(table.scores[found[nth]], table.id_bits)
  }

  claim have_different_ids(tallies)
  claim every tally in tallies { tally.count == times_in(ids, tally.id, from, to) >= needed }
  claim every id: Size {
    times_in(ids, id, from, to) < needed or any tally in tallies { tally.id == id }
  }
}
