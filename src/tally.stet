part proofs/tally

// A value's id, and how often it occurs in some range.
pub data Tally { id: Size, count: Size }

// Ids follow first appearance in the whole sequence, so a tie goes to the lower one.
pub fn Tally.beats(self, other: Tally) -> Bool {
  @count > other.count or (@count == other.count and @id < other.id)
}

// Returns the lowest count with which another id would beat this tally.
pub fn Tally.needed_by(self, rival: Size) -> Int {
  claim every count: Size { Tally { id: rival, count }.beats(self) == (count >= result) }

  if rival < @id { @count } else { @count + 1 }
}

pub spec fn have_different_ids(tallies: [Tally]) -> Bool {
  every later in 0..tallies.size {
    every earlier in 0..later { tallies[earlier].id != tallies[later].id }
  }
}

// The higher count comes first, and then the lower id.
pub spec fn are_best_first(tallies: [Tally]) -> Bool {
  every later in 0..tallies.size {
    every earlier in 0..later { tallies[earlier].beats(tallies[later]) }
  }
}

pub spec fn is_sorting_of(sorted: [Tally], tallies: [Tally]) -> Bool {
  are_best_first(sorted)
    and (every tally in sorted { tallies.has(tally) })
    and (every tally in tallies { sorted.has(tally) })
}

// Up to this many tallies are sorted by comparing every pair, which takes no branches.
const longest_pairwise_sort = 128

// Sorts tallies of different ids.
pub simd fn sort_best_first(edit tallies: [Tally]) {
  claim if have_different_ids(old tallies) { is_sorting_of(tallies, old tallies) }

  if tallies.size <= 1 { return }
  var bits = 0
  for nth, tally in tallies {
    invariant bits >= 0 and every done in tallies[..nth] { done.id <= bits and done.count <= bits }

    bits |= tally.id | tally.count
  }

  if tallies.size > longest_pairwise_sort or bits >= 1 << 31 {
    tallies.sort_with((a, b) => a.beats(b))
    return
  }

  // The better tally has the higher score, so a tally's place is the number of higher scores.
  id_mask = (1 << 31) - 1
  var scores = [0; longest_pairwise_sort]
  for nth, tally in tallies {
    invariant every done in 0..nth { scores[done] == score_of(tallies[done]) }

    scores[nth] = (tally.count << 31) | (tally.id ^ id_mask)
  }

  spec before = tallies
  for first in 0..tallies.size by 16 {
    var row = [0; 16], places = [0; 16]
    row.copy_from(scores[first..first + 16])
    for nth, other in scores[..tallies.size] {
      invariant every lane in 0..16 { places[lane] == higher_count(before, row[lane], nth) }

      for lane in 0..16 { places[lane] += Int(other > row[lane]) }
    }

    for lane in 0..min(tallies.size - first, 16) {
      invariant are_placed(tallies, before, first + lane)

      proof score_holds_tally(before[first + lane])
      prove row[lane] == score_of(before[first + lane])
      tallies[places[lane]] = Tally { id: ~row[lane] & id_mask, count: row[lane] >> 31 }
    }
  }

  proof if have_different_ids(before) { placing_sorts(tallies, before) }
}
