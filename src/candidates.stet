// The index that finds every value above a share of a range.
//
// A window's candidates are the values that occur in it often enough to be above the share of the
// shortest range that it serves. There are fewer than 3 / share of them. A query counts those that
// occur in the window often enough for its own range.

import ./occurrences { Occurrences }
import ./share { Share }
import ./shortlists { Plan, Shortlists, highest_scanned_shift }
import ./tally { Tally, sort_best_first }

// Levels start at the first stride where a candidate needs this many occurrences. Below that, a
// window could have nearly as many candidates as a range has items, so the range is just scanned.
const lowest_indexed_count = 6

// Nor do they start below a stride of 2 to this power, since a shorter range is as quick to scan,
// and each lower level would double the index's size.
const lowest_indexed_shift = 7

pub type Candidates { pub readonly share: Share, shortlists: Shortlists }

pub fn Candidates.new(occurrences: Occurrences, share: Share) -> Candidates {
  var first_shift = lowest_indexed_shift
  while share.lowest_count_above(1 << first_shift) < lowest_indexed_count {
    first_shift += 1
    if first_shift > highest_scanned_shift {
      // The share is so near 0 that no range is worth indexing.
      first_shift = occurrences.size().bit_width()
      break
    }
  }

  // Two floors of the level below never add up to `needed`, so merging loses no candidate.
  shortlists = Shortlists(occurrences, first_shift, stride => {
    Plan {
      needed: share.lowest_count_above(stride),
      room: occurrences.id_count(),
      may_rescan: false,
    }
  })

  Candidates { share, shortlists }
}

// Returns the tallies of the values above the share of from..to, best first.
pub fn Candidates.above(self, occurrences: Occurrences, from: Size, to: Size) -> List<Tally> {
  require from <= to <= occurrences.size()

  needed = @share.lowest_count_above(to - from)
  shortlist = @shortlists.around(from, to) else {
    if from == to or (to - from - 1) / occurrences.gap_in(from, to) + 1 < needed { return [] }
    return occurrences.scan_frequent(from, to, needed)
  }

  var tallies = List<Tally>()
  if shortlist.count_at(0) < needed { return tallies }
  tallies.reserve(shortlist.size)
  for nth in 0..shortlist.size {
    if shortlist.count_at(nth) < needed { break }
    tallies.push(Tally { id: shortlist.id_at(nth), count: 0 })
  }

  occurrences.recount(edit tallies, from, to, needed)
  var kept = 0
  for nth in 0..tallies.size {
    tallies[kept] = tallies[nth]
    kept += Int(tallies[nth].count >= needed)
  }

  tallies.truncate(kept)
  sort_best_first(edit tallies)
  tallies
}
