// Finds the commonest value in a range.
//
// A value that's in neither ragged end has all its occurrences in the whole blocks, where it lost
// to their winner. So only that winner and the items in the ends can be the mode.
//
// Most of those items can't catch the leader, and there are two ways to tell without reading them.
// If a few values stand out, a shortlist names them and caps the count of all the others. If values
// take turns, the gap between their occurrences caps every count.

import ../blocks { RangeCut, cut_range }
import ../counts { ids_in_range, is_mode, times_in }
import ../occurrences { Occurrences }
import ../scans
import ../shortlists/shortlists { LevelPlan, Shortlist, Shortlists }
import ../spacing { are_apart, cap_by_gap, gap_spreads }
import ../tally { Tally }
import ./winners { Winners }

part proofs/search

// Checking an item of a ragged end takes about as long as scanning this many.
const check_cost = 14

// The ids that are counted together.
const batch_size = 32

// Values are treated as taking turns if none repeats sooner than this.
const shortest_turn = 8

// If no value repeats in a range, its lowest id wins. Up to this length, it's quicker to look for
// that than to start from the table.
const longest_all_tied = 32_768

// Ranges that are shorter than 2 to this power have no shortlist, and are scanned.
const first_shift = 8

// Makes the shortlists of the values that stand out, which find_mode needs.
pub fn find_standouts(occurrences: Occurrences) -> Shortlists {
  claim result.is_for(occurrences.ids)

  // A value that stands out in a long range may be far from the top in any short one, so longer
  // windows have more room. With a square root, each level still has less room in all than the one
  // below, since it has half as many windows. So all the levels together stay small.
  //
  // A window's floor is at least `needed` - 1, and a mode's count usually grows with the length. So
  // with a square root there too, the floor falls ever further behind the mode, while the many rare
  // values of a long window are never sorted. The divisors affect only the speed.
  Shortlists(occurrences, first_shift, stride => LevelPlan {
    needed: max(stride.isqrt() / 4, 4),
    room: stride.isqrt() / 2,
    may_rescan: true,
  })
}

// The best value that's been found so far in from..to. The ragged ends are from..left_end and
// right_start..to.
type ModeSearch {
  occurrences: read Occurrences,
  from: Size,
  to: Size,
  left_end: Size,
  right_start: Size,
  ceiling: Size,  // No value's count is above this.
  leader: Tally = Tally { id: 0, count: 0 },
}
  claim @from < @to <= @occurrences.size()
    and @from <= @left_end <= @to
    and @from <= @right_start <= @to
  claim every id: Size { @count_of(id) <= @ceiling }
  claim @leader.count <= @count_of(@leader.id) and (@leader.count > 0 or @leader.id == 0)

pub fn find_mode(
  occurrences: Occurrences,
  winners: Winners,
  standouts: Shortlists,
  from: Size,
  to: Size,
) -> Tally {
  spec ids = occurrences.ids
  spec is_true = winners.is_for(ids) and standouts.is_for(ids)
  require from < to <= occurrences.size()
  claim if is_true { is_mode(ids, result, from, to) }

  gap = occurrences.gap_in(from, to)
  if to - from <= min(gap, longest_all_tied) {
    // No value comes twice, so they're all tied.
    prove every id: Size { times_in(ids, id, from, to) <= 1 } by {
      gap_spreads(ids, gap, id, from, to)
    }

    proof ids_in_range(ids, from, to)
    return Tally { id: occurrences.lowest_id(from, to, occurrences.id_count()), count: 1 }
  }

  RangeCut { span, left_end, right_start } = cut_range(from, to, winners.block_size)
  ceiling = cap_by_gap(gap, to - from)
  var search = ModeSearch { occurrences, from, to, left_end, right_start, ceiling }
  winner: Size? = if span is some(blocks) { winners.id_for(blocks) } else { none }
  prove every id: Size {
    if is_true and (winner is none or winner == some(id)) { search.is_led_by(id) }
  }

  // With no whole block, any value can stand in for the winner.
  is_settled = if gap >= shortest_turn {
    search.settle_turns(winner else occurrences.id_at(from), gap)
  } else if standouts.around(from, to) is some(shortlist) and shortlist.size > 0 {
    search.settle_standouts(winner else shortlist.id_at(0), shortlist)
  } else {
    search.check(winner else return occurrences.scan_commonest(from, to))
    false
  }

  if not is_settled { search.check_ends() }
  search.leader
}

// Checks the winner, and the listed values that might beat it. Returns true if no other value can.
fn ModeSearch.settle_standouts(edit self, winner: Size, shortlist: Shortlist) -> Bool {
  spec listing = shortlist.listing()
  claim @follows(old self) and @is_out(winner)
  claim if result and listing.caps(@occurrences.ids, @from, @to) { @is_over() }

  @check(winner)

  // If more of the listed values might than the ends have items, it's quicker to check those.
  if @end_size() < shortlist.size and shortlist.count_at(@end_size()) >= @leader.count {
    return false
  }

  var batch = Batch {}
  for nth in 0..shortlist.size {
    invariant @follows(old self) and @is_out(winner)
    invariant every done in 0..nth { @has_seen(batch, listing.id(done)) }

    if shortlist.count_at(nth) < @leader.count { break }
    id = shortlist.id_at(nth)
    if id != winner { @enter(edit batch, id) }
  }

  @check_batch(edit batch)
  shortlist.floor() < @leader.count
}

// Checks the winner, and trims the ends by the gap that's between any two occurrences of a value.
// Returns true if that leaves nothing in them that could take the lead.
fn ModeSearch.settle_turns(edit self, winner: Size, gap: Size) -> Bool {
  proved require gap >= 1 and are_apart(@occurrences.ids, gap, @from, @to)
  claim @has_range_of(old self)
  claim if (old self).is_led_by(winner) { @has_only_ends_left() and (not result or @is_over()) }

  // The first item has the most room to reach the ceiling.
  @check(@occurrences.id_at(@from))
  if @leader.needed_by(winner) <= @ceiling { @check(winner) }

  // To match the leader, a value's first and last occurrences have to be this far apart.
  reach = (@leader.count - 1) * gap
  prove @leader.count >= 1 and @is_out(winner) by {
    prove times_in(@occurrences.ids, @occurrences.ids.at(@from), @from, @from + 1) == 1
  }

  prove if (old self).is_led_by(winner) { @has_only_ends_left() }
  proof rivals_reach_both_ways(self, gap)
  @left_end = min(@left_end, @to - reach)
  @right_start = max(@right_start, @from + reach)
  if @leader.count < @ceiling { return false }

  // Only a tie can take the lead now, so the lowest id that's left is the one to try.
  left_lowest = @occurrences.lowest_id(@from, @left_end, @leader.id)
  lowest = @occurrences.lowest_id(@right_start, @to, left_lowest)
  proof {
    ids_in_range(@occurrences.ids, @from, @left_end)
    ids_in_range(@occurrences.ids, @right_start, @to)
  }

  prove every id: Size { not @is_in_an_end(id) or id >= lowest }
  if lowest != @leader.id { @check(lowest) }
  lowest == @leader.id
}

fn ModeSearch.end_size(self) -> Int { @left_end - @from + @to - @right_start }

fn ModeSearch.check_ends(edit self) {
  claim @has_range_of(old self) and if (old self).has_only_ends_left() { @is_over() }

  if check_cost * @end_size() > scans.cost(@occurrences.id_count(), @to - @from) {
    @leader = @occurrences.scan_commonest(@from, @to)
  } else {
    @check_items(@from, @left_end)
    @check_items(@right_start, @to)
    proof {
      ids_in_range(@occurrences.ids, @from, @left_end)
      ids_in_range(@occurrences.ids, @right_start, @to)
    }
  }
}

// Lets each item in start..end try to take the lead.
fn ModeSearch.check_items(edit self, start: Size, end: Size) {
  claim @follows(old self)
    and every position in start..end { @is_out(@occurrences.ids.at(position)) }

  var checked = [-1; 256], batch = Batch {}
  @occurrences.for_each(start, end, (position, id) => {
    invariant @follows(old self) and every each in checked { each < 0 or @has_seen(batch, each) }
    invariant every done in start..position { @has_seen(batch, @occurrences.ids.at(done)) }

    if @leader.needed_by(id) <= @ceiling and replace(edit checked[id % 256], id) != id {
      @enter(edit batch, id)
    }
  })

  @check_batch(edit batch)
}

// Ids that are waiting to be counted together.
type Batch { rivals: [Tally; batch_size] = [Tally { id: 0, count: 0 }; batch_size], size: Size = 0 }

inline fn ModeSearch.enter(edit self, edit batch: Batch, id: Size) {
  claim @follows(old self) and @has_seen(batch, id)
  claim every other: Int {
    if (old batch).has(other) { @has_seen(batch, other) }
  }

  batch.rivals[batch.size].id = id
  batch.size += 1
  if batch.size == batch_size { @check_batch(edit batch) }
}

inline fn ModeSearch.check_batch(edit self, edit batch: Batch) {
  claim @follows(old self) and batch.size == 0
  claim every id: Int {
    if (old batch).has(id) { @is_out(id) }
  }

  if batch.size == 0 { return }
  edit rivals = batch.rivals[..batch.size]
  @occurrences.recount(edit rivals, @from, @to, @leader.count)
  for nth, rival in rivals {
    invariant @follows(old self) and every done in 0..nth { @is_out(rivals[done].id) }

    @offer(rival)
  }

  batch.size = 0
}

inline fn ModeSearch.check(edit self, id: Size) {
  claim @follows(old self) and @is_out(id)

  @offer(Tally { id, count: @occurrences.count(id, @from, @to) })
}

inline fn ModeSearch.offer(edit self, tally: Tally) {
  proved require tally.count <= @count_of(tally.id)
  claim @follows(old self) and not tally.beats(@leader)

  if tally.beats(@leader) { @leader = tally }
}
