// Lists the ids that a ranking doesn't leave out, so that it can try them all without looking at
// any other.

import ../counts { times_in }
import ../occurrences { Occurrences }
import ../packed { Packed }
import ../tally { Tally, have_different_ids }
import ./contest { Contest }

// The ids are in rising order. `totals` says how often each occurs in the whole sequence, which is
// quicker to read here than from among those of all the ids.
pub type Roster { ids: Packed, totals: Packed }

pub spec fn Roster.is_for(self, contest: Contest) -> Bool {
  opaque
  @totals.size == @ids.size
    and (every nth in 0..@ids.size {
      contest.has(@ids.at(nth))
        and @totals.at(nth) == times_in(contest.ids, @ids.at(nth), 0, contest.ids.size)
        and every earlier in 0..nth { @ids.at(earlier) < @ids.at(nth) }
    })
    and every id: Size {
      not contest.has(id) or any nth in 0..@ids.size { @ids.at(nth) == id }
    }
}

internal fn Roster.new(
  occurrences: Occurrences,
  is_ranked: [Bool],
  contest: ProofOnly<Contest>,
) -> Roster {
  proved require identical(contest.ids, occurrences.ids) and contest.is_ranked == is_ranked
  claim result.is_for(contest)

  var ids = List<Int>()
  for id, is_in in is_ranked {
    invariant every nth, done in ids {
      done < id and contest.has(done) and every earlier in 0..nth { ids[earlier] < done }
    }

    invariant every done in 0..id { not is_ranked[done] or ids.has(done) }

    if is_in { ids.push(id) }
  }

  totals = ids.map(id => Int(occurrences.total(id)))
  Roster {
    ids: Packed.of(ids, is_ranked.size),
    totals: Packed.of(totals, (totals.max() else 0) + 1),
  }
}

pub fn Roster.size(self) -> Size { @ids.size }

// Tallies the listed ids that occur at least `needed` times in from..to, best first.
internal fn Roster.frequent(
  self,
  occurrences: Occurrences,
  from: Size,
  to: Size,
  needed: Int,
  contest: ProofOnly<Contest>,
) -> List<Tally> {
  spec ids = occurrences.ids
  proved require from <= to <= occurrences.size() and needed >= 1 and identical(contest.ids, ids)
  claim if @is_for(contest) { contest.are_frequent(result, from, to, needed) }

  var tallies = List<Tally>()
  @totals.for_each(0, @size(), (nth, total) => {
    invariant every tally in tallies {
      any done in 0..nth { tally.id == @ids.at(done) }
    }

    invariant if @is_for(contest) { have_different_ids(tallies) }
    invariant every done in 0..nth {
      @totals.at(done) < needed or any tally in tallies { tally.id == @ids.at(done) }
    }

    if total >= needed { tallies.push(Tally { id: @ids.get(nth), count: 0 }) }
  })

  prove if @is_for(contest) {
    every id: Size {
      if contest.has(id) and times_in(ids, id, from, to) >= needed {
        any tally in tallies { tally.id == id }
      }
    }
  }

  occurrences.keep_frequent(edit tallies, from, to, needed)
  tallies
}
