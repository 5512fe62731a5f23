// The index that finds every value above a share of a range.
//
// A window's candidates are the values that occur in it often enough to be above the share of the
// shortest range that it serves. There are fewer than 3 / share of them. A query counts those that
// occur in the window often enough for its own range.

import ../counts { are_frequent }
import ../occurrences { Occurrences }
import ../packed { Packed }
import ../share { Share }
import ../shortlists/shortlists { LevelPlan, Shortlists, highest_scanned_shift }
import ../tally { Tally }

// Levels start at the first stride where a candidate needs this many occurrences. Below that, a
// window could have nearly as many candidates as a range has items, so the range is just scanned.
const lowest_indexed_count = 6

// Nor do they start below a stride of 2 to this power, since a shorter range is as quick to scan,
// and each lower level would double the index's size.
const lowest_indexed_shift = 7

pub type Candidates { pub readonly share: Share, shortlists: Shortlists }
  // No value that a window leaves out can be above the share of a range that it serves.
  claim every shift in 0..63 {
    is_within_share(@shortlists.highest_floor(shift), @share, 1 << shift)
  }

pub spec fn Candidates.is_for(self, ids: Packed) -> Bool { @shortlists.is_for(ids) }

spec fn is_within_share(count: Int, share: Share, length: Int) -> Bool {
  count * share.denominator <= length * share.numerator
}

pub fn Candidates.new(occurrences: Occurrences, share: Share) -> Candidates {
  claim result.is_for(occurrences.ids) and result.share == share

  var first_shift = lowest_indexed_shift
  while share.lowest_count_above(1 << first_shift) < lowest_indexed_count {
    first_shift += 1
    if first_shift > highest_scanned_shift {
      // The share is so near 0 that no range is worth indexing.
      first_shift = occurrences.size().bit_width()
      break
    }
  }

  // Two floors of the level below never add up to `needed`, so merging loses no candidate.
  shortlists = Shortlists(occurrences, first_shift, stride => {
    LevelPlan {
      needed: share.lowest_count_above(stride),
      room: occurrences.id_count(),
      may_rescan: false,
    }
  })

  proof floors_stay_within(shortlists, share, 63)
  Candidates { share, shortlists }
}

proof fn floors_stay_within(shortlists: Shortlists, share: Share, end: Int) {
  require shortlists.highest_floor(-1) == 0,
    every shift in 0..end {
      floor = shortlists.highest_floor(shift)
      is_within_share(floor, share, 1 << shift) or floor <= 2 * shortlists.highest_floor(shift - 1)
    }

  decreases end
  claim every shift in 0..end {
    is_within_share(shortlists.highest_floor(shift), share, 1 << shift)
  }

  if end > 0 { floors_stay_within(shortlists, share, end - 1) }
}

// Returns the tallies of the values above the share of from..to, best first.
pub fn Candidates.above(self, occurrences: Occurrences, from: Size, to: Size) -> List<Tally> {
  spec is_true = @is_for(occurrences.ids)
  require from <= to <= occurrences.size()
  claim if is_true {
    are_frequent(occurrences.ids, result, from, to, @share.lowest_count_above(to - from))
  }

  needed = @share.lowest_count_above(to - from)
  shortlist = @shortlists.around(from, to) else {
    if from == to or occurrences.cap_in(from, to) < needed { return [] }
    return occurrences.scan_frequent(from, to, needed)
  }

  spec listing = shortlist.listing()
  prove listing.floor() < needed and if is_true { listing.caps(occurrences.ids, from, to) }
  var tallies = List<Tally>()
  if shortlist.count_at(0) < needed { return tallies }
  tallies.reserve(shortlist.size)
  for nth in 0..shortlist.size {
    invariant tallies.size == nth and every done, tally in tallies { tally.id == listing.id(done) }

    if shortlist.count_at(nth) < needed { break }
    tallies.push(Tally { id: shortlist.id_at(nth), count: 0 })
  }

  // The listed values that were left out are too rare even in the whole window.
  prove not is_true or every nth in tallies.size..listing.size { listing.count(nth) < needed }

  occurrences.keep_frequent(edit tallies, from, to, needed)
  tallies
}
