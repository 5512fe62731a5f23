// The index that ranks the commonest values of a range, apart from some that are left out.
//
// A value that's in neither ragged end has all its occurrences in the whole blocks. If it isn't one
// of their leaders, they all beat it there, and so they do in the range too. So only those leaders
// and the items in the ends can get a place.

import ../blocks { RangeCut, cut_range, is_finest_table }
import ../counts { same_counts, times_before, times_in }
import ../occurrences { Occurrences }
import ../packed { Packed, width_below }
import ../scans
import ../share { Share }
import ../tally { Tally, have_different_ids }
import ./contest { Contest, leaders_extend, only_ranked_occur, others_have_the_rest }
import ./leaders { Leaders }
import ./podium { Podium }
import ./roster { Roster }

// If every id is left out, there's nothing to lead a range, and so no table of leaders.
pub type Ranks {
  pub readonly is_ranked: List<Bool>,  // For each id.
  roster: Roster,
  leaders: Leaders?,
}

pub spec fn Ranks.slots(self) -> Size { @leaders?.slots else 0 }

pub spec fn Ranks.contest(self, ids: Packed) -> Contest {
  Contest { ids, is_ranked: @is_ranked, slots: @slots() }
}

pub spec fn Ranks.is_for(self, ids: Packed) -> Bool {
  @roster.is_for(@contest(ids)) and match @leaders {
    some(leaders) => leaders.is_for(@contest(ids))
    none => every is_in in @is_ranked { not is_in }
  }
}

pub fn Ranks.new(
  occurrences: Occurrences,
  take is_ranked: List<Bool>,
  places: Int,
  budget: Size,
) -> Ranks {
  require places >= 1
  claim result.is_ranked == is_ranked and result.is_for(occurrences.ids)
  claim result.slots() == min(places, is_ranked.count(is_in => is_in))
  claim is_finest_table(
    result.block_size(),
    result.byte_count(),
    occurrences.size(),
    result.slots() * width_below(occurrences.id_count()),
    budget,
  )

  slots = min(places, is_ranked.count(is_in => is_in))
  leaders: Leaders? = if slots >= 1 { Leaders(occurrences, is_ranked, slots, budget) } else { none }
  contest: ProofOnly<Contest> = proof_only(Contest { ids: occurrences.ids, is_ranked, slots })
  roster = Roster(occurrences, is_ranked, contest)
  Ranks { is_ranked, roster, leaders }
}

// With no table, the entries take no bytes, so the smallest block size fits any budget.
pub fn Ranks.block_size(self) -> Int { @leaders?.block_size else 1 }

pub fn Ranks.byte_count(self) -> Size { @leaders?.byte_count() else 0 }

// Returns the leaders of from..to, best first, and how many of its items are ranked.
pub fn Ranks.standings(
  self,
  occurrences: Occurrences,
  from: Size,
  to: Size,
) -> (List<Tally>, Size) {
  spec ids = occurrences.ids
  spec contest = @contest(ids)
  require from <= to <= occurrences.size()
  claim if @is_for(ids) { contest.are_leaders(result.0, from, to) }
  claim if @is_for(ids) {
    result.1 == contest.total_before(to) - contest.total_before(from)
  }

  leaders = @leaders else return ([], 0)
  RangeCut { span, left_end, right_start } = cut_range(from, to, leaders.block_size)
  var entry = List<Int>(), total = 0
  if span is some(blocks) {
    total = leaders.total_for(blocks)
    entry = leaders.ids_for(blocks)
  }

  prove if @is_for(ids) { contest.is_entry(entry, left_end, right_start) }
  prove if @is_for(ids) {
    total == contest.total_before(right_start) - contest.total_before(left_end)
  }

  var rivals = Set.of(entry.filter(id => @is_ranked[id]))
  total += @add_rivals(edit rivals, occurrences, from, left_end)
  total += @add_rivals(edit rivals, occurrences, right_start, to)

  var tallies = rivals.keys().map(id => Tally { id, count: 0 })
  spec keys = rivals.keys()
  occurrences.recount(edit tallies, from, to, 1)
  prove every nth, tally in tallies { tally.id == keys[nth] }
  prove have_different_ids(tallies)
  prove every tally in tallies {
    contest.has(tally.id) and tally.count == times_in(ids, tally.id, from, to)
  }

  prove every id: Size {
    not rivals.has(id) or any tally in tallies { tally.id == id }
  }

  var podium = Podium(leaders.slots)
  for nth, tally in tallies {
    invariant podium.slots == leaders.slots and podium.offered == tallies[..nth]

    podium.offer(tally)
  }

  best = podium.finish()
  proof if @is_for(ids) {
    leaders_extend(contest, entry, left_end, right_start, tallies, best, from, to)
  }

  (best, total)
}

// Returns the tallies of all the ranked ids that are above a share of the ranked items in from..to,
// best first, and the number of those items.
pub fn Ranks.above(
  self,
  occurrences: Occurrences,
  from: Size,
  to: Size,
  share: Share,
) -> (List<Tally>, Size) {
  spec ids = occurrences.ids
  spec contest = @contest(ids)
  require from <= to <= occurrences.size()
  claim if @is_for(ids) {
    contest.are_frequent(result.0, from, to, share.lowest_count_above(result.1))
      and result.1 == contest.total_before(to) - contest.total_before(from)
  }

  (leaders, total) = @standings(occurrences, from, to)
  needed = share.lowest_count_above(total)

  // An id without a place is no commoner than any leader, and has at most the remaining items.
  proof if @is_for(ids) { others_have_the_rest(contest, leaders, from, to) }
  if leaders.any(leader => leader.count < needed)
      or total - leaders.sum(leader => leader.count) < needed {
    return (leaders.filter(leader => leader.count >= needed), total)
  }

  // The table can't name the others, so they're sought among the ranked ids or the items, whichever
  // are fewer.
  tallies = if @roster.size() < to - from {
    @roster.frequent(occurrences, from, to, needed, proof_only(contest))
  } else {
    @scan_frequent(occurrences, from, to, total, needed)
  }

  (tallies, total)
}

// Tallies the ranked ids that occur at least `needed` times in from..to, best first, by reading all
// of it. `total` of its items are ranked. The others are dropped first, since they could have far
// more values.
fn Ranks.scan_frequent(
  self,
  occurrences: Occurrences,
  from: Size,
  to: Size,
  total: Size,
  needed: Int,
) -> List<Tally> {
  spec ids = occurrences.ids
  spec contest = @contest(ids)
  proved require from < to <= occurrences.size() and needed >= 1
  claim if total == contest.total_before(to) - contest.total_before(from) {
    contest.are_frequent(result, from, to, needed)
  }

  // With nothing to drop, the items can be tallied where they are.
  if total == to - from {
    proof only_ranked_occur(contest, from, to)
    return occurrences.scan_frequent(from, to, needed)
  }

  prove ids.at(from) < occurrences.id_count()
  var ranked = Packed.zeros(total + 1, occurrences.ids.width), size = 0
  occurrences.for_each(from, to, (position, id) => {
    invariant every each: Size {
      times_before(ranked, each, size)
        == if contest.has(each) { times_in(ids, each, from, position) } else { 0 }
    }

    // Each id is stored, and the next overwrites one that isn't ranked. That takes no branch.
    prove id == ids.at(position) and id < occurrences.id_count()
    spec before = ranked
    ranked.set(size, id)
    proof same_counts(before, ranked, size)
    size += Int(@is_ranked[id])
  })

  scans.frequent(ranked, occurrences.id_count(), 0, size, needed)
}

// Adds the id of each ranked item in from..to, and returns the number of those items.
fn Ranks.add_rivals(
  self,
  edit rivals: Set<Int>,
  occurrences: Occurrences,
  from: Size,
  to: Size,
) -> Size {
  spec contest = @contest(occurrences.ids)
  claim result == contest.total_before(to) - contest.total_before(from)
  claim every id: Int {
    rivals.has(id) == ((old rivals).has(id) or contest.is_running(id, from, to))
  }

  var total = 0
  occurrences.for_each(from, to, (position, id) => {
    invariant total == contest.total_before(position) - contest.total_before(from)
    invariant every each: Int {
      rivals.has(each) == ((old rivals).has(each) or contest.is_running(each, from, position))
    }

    if not @is_ranked[id] { return }
    rivals.add(id)
    total += 1
  })

  total
}
