// A value's id, and how often it occurs in some range.
pub data Tally { id: Size, count: Size }

// Ids follow first appearance in the whole sequence, so a tie goes to the lower one.
pub fn Tally.beats(self, other: Tally) -> Bool {
  @count > other.count or (@count == other.count and @id < other.id)
}

// Returns the lowest count with which another id would beat this tally.
pub fn Tally.needed_by(self, rival: Size) -> Int {
  claim every count: Size { Tally { id: rival, count }.beats(self) == (count >= result) }

  if rival < @id { @count } else { @count + 1 }
}

// Up to this many tallies are sorted by comparing every pair, which takes no branches.
const most_ranked = 128

// Sorts tallies of different ids.
pub simd fn sort_best_first(edit tallies: [Tally]) {
  if tallies.size <= 1 { return }
  var bits = 0
  for tally in tallies { bits |= tally.id | tally.count }
  if tallies.size > most_ranked or bits >= 1 << 31 {
    tallies.sort_with((a, b) => a.beats(b))
    return
  }

  // The better tally has the higher score, so a tally's place is the number of higher scores.
  id_mask = (1 << 31) - 1
  var scores = [0; most_ranked]
  for nth, tally in tallies { scores[nth] = (tally.count << 31) | (tally.id ^ id_mask) }
  for first in 0..tallies.size by 16 {
    var row = [0; 16], places = [0; 16]
    row.copy_from(scores[first..first + 16])
    for other in scores[..tallies.size] {
      for lane in 0..16 { places[lane] += Int(other > row[lane]) }
    }

    for lane in 0..min(tallies.size - first, 16) {
      tallies[places[lane]] = Tally { id: ~row[lane] & id_mask, count: row[lane] >> 31 }
    }
  }
}
