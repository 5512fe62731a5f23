// Finds the winners of all the spans that end in one group of blocks, a tile at a time. A tile is
// the spans that start in one group, the early one, and end in another, the late one.
//
// Two rules leave a tile with few entrants. A value has no chance if all its occurrences from the
// early group to the late one are fewer than any span's winner is known to have. And of values that
// have the same profiles in both groups, only the one that's best between them can win. The second
// rule deals with values that take turns, which are all nearly tied.

import ../tally { Tally }
import ./grid { Grid }
import ./groups { Group, Groups, Run, are_rising, group_blocks, sum_before }

part proofs/entrants, proofs/scores

// The numbers of a contender's profiles in the tile's two groups, and its tally from the start of
// the early group to the start of the late one. The tally's id is the contender's number.
data Entrant { tally: Tally, early: Size, late: Size }

// What's known of a contender, as the early group moves back from the late one. It was last
// seen in the group that's last_seen_back before the late one.
data Standing { count: Size = 0, late: Size = 0, late_total: Size = 0, last_seen_back: Size = 0 }

// tile[last][first] is the id that wins the span from block `first` of the early group to block
// `last` of the late one. If those are the same group, it means nothing unless first <= last.
type Tile = [[Int; group_blocks]; group_blocks]

// A score has a count in its high bits, and an entrant's place in its low ones. It's the sum of
// two parts, one for where the span starts and one for where it ends.
const score_bits = 30

type ScorePart = i32 where -(1 << score_bits) < it < 1 << score_bits

// Fills one tile after another for the same late group. The first tile's early group is the late
// one itself, and each tile after that goes one group back.
pub type Sweep {
  late_number: Size,
  standings: List<Standing>,
  leader: Tally = Tally { id: 0, count: 0 },
  entrants: List<Entrant> = [],
  pub readonly tile: Tile = [[0; group_blocks]; group_blocks],
}

// The next tile's early group is this one.
pub spec fn Sweep.is_ready(
  self,
  all: Groups,
  grid: Grid,
  late_number: Int,
  early_number: Int,
) -> Bool {
  @late_number == late_number
    and @late_number < all.groups.size
    and are_standings(
      @standings,
      @leader,
      grid,
      all.groups[late_number],
      late_number,
      min(early_number + 1, late_number),
    )
}

internal fn Sweep.new(all: Groups, late_number: Size, grid: ProofOnly<Grid>) -> Sweep {
  proved require all.is_for(grid) and grid.contenders.size > 0
  claim result.is_ready(all, grid, late_number, late_number)

  late = all.groups[late_number]
  spec first = late_number * group_blocks
  proof group_facts(late, grid, first, late.weakest_win)
  var standings = List.filled(all.contenders.size, Standing {})
  late.for_each(late.weakest_win, (member, contender, profile) => {
    invariant standings.size == all.contenders.size and every each, standing in standings {
      standing.count == 0
        and standing.last_seen_back == 0
        and (standing.late == 0 or late.fits(grid, first, each, standing.late))
    }

    invariant every done in 0..member {
      has_late(standings[late.contender(done)], grid, late, late_number, late.contender(done))
    }

    prove contender == late.contender(member) and profile == late.profile(member)
    standings[contender] = Standing { late: profile, late_total: late.total(profile) }
  })

  Sweep { late_number, standings }
}

internal fn Sweep.fill_tile(edit self, all: Groups, early_number: Size, grid: ProofOnly<Grid>) {
  spec late_number = old @late_number
  proved require all.is_for(grid)
    and early_number <= late_number
    and @is_ready(all, grid, late_number, early_number)
  claim @is_ready(all, grid, late_number, early_number - 1)
  claim every last in 0..all.groups[late_number].block_count {
    every first in 0..if early_number == late_number { last + 1 } else { group_blocks } {
      @tile[last][first]
        == grid.winner(early_number * group_blocks + first, late_number * group_blocks + last + 1)
    }
  }

  (early, late) = (all.groups[early_number], all.groups[@late_number])
  contest: ProofOnly<Contest> = proof_only(Contest { grid, early, late, early_number, late_number })
  if early_number == @late_number {
    enter_within(edit @entrants, late, contest)
  } else {
    groups_back = @late_number - early_number
    enter_across(edit @entrants, edit @standings, edit @leader, early, groups_back, late, contest)
  }

  @entrants.sort_by(entrant => -entrant.tally.id)
  prove contest.are_sound(@entrants) and contest.has_all_winners(@entrants)
  ids = @entrants.map(entrant => all.contenders[entrant.tally.id].id)
  if has_room_for_scores(@entrants, late) {
    compete(edit @tile, @entrants, ids, early, late)
  } else {
    compete_plainly(edit @tile, @entrants, ids, early, late)
  }

  prove every last in 0..late.block_count {
    every first in 0..if early_number == late_number { last + 1 } else { group_blocks } {
      @tile[last][first]
        == grid.winner(early_number * group_blocks + first, late_number * group_blocks + last + 1)
    }
  } by {
    span_facts(contest, first, last)
    picked_wins(contest, @entrants, ids, first, last, @tile[last][first])
  }
}

// Lists the entrants for the spans that lie within one group.
fn enter_within(edit entrants: List<Entrant>, group: Group, contest: ProofOnly<Contest>) {
  proved require contest.is_true() and contest.early_number == contest.late_number
  proved require identical(contest.early, group) and identical(contest.late, group)
  claim contest.are_sound(entrants) and contest.has_all_winners(entrants)

  entrants.clear()
  var places = List.filled(group.profile_count(), -1)
  group.for_each(group.weakest_win, (member, contender, profile) => {
    invariant contest.are_sound(entrants) and are_early_places(places, entrants)
    invariant every done in 0..member { contest.has_entered(entrants, group.contender(done)) }

    prove contender == group.contender(member) and profile == group.profile(member)
    spec before = entrants
    tally = Tally { id: contender, count: 0 }
    entrant = Entrant { tally, early: profile, late: profile }
    proof exact_entrant(contest, entrant, before)
    if group.total(profile) >= group.weakest_win {
      enter(edit entrants, edit places[profile], entrant)
      proof entering_keeps(contest, before, entrant, entrants)
    }
  })

  proof winners_are_within(contest, entrants)
}

// Lists the entrants for the spans from one group to a later one. The standings and the leader
// cover the groups between the two, and this adds the early group to them.
fn enter_across(
  edit entrants: List<Entrant>,
  edit standings: [Standing],
  edit leader: Tally,
  early: Group,
  groups_back: Size,
  late: Group,
  contest: ProofOnly<Contest>,
) {
  proved require contest.is_true()
    and contest.late_number - contest.early_number == groups_back >= 1
  proved require identical(contest.early, early) and identical(contest.late, late)
  proved require contest.has_standings(standings, leader, contest.early_number + 1)
  claim contest.has_standings(standings, leader, contest.early_number)
  claim contest.are_sound(entrants) and contest.has_all_winners(entrants)

  entrants.clear()
  middle_leader = leader

  // Every span in this tile and the ones to come needs this count. So a contender that doesn't have
  // it in the whole sequence is out for good, and its standing needn't be kept up.
  needed_onward = max(middle_leader.count, late.weakest_win)
  needed = max(needed_onward, early.weakest_win)
  proof group_facts(early, contest.grid, contest.early_start(), needed_onward)
  var places = List.filled(early.profile_count(), -1)
  early.for_each(needed_onward, (member, contender, profile) => {
    invariant contest.are_sound(entrants) and are_early_places(places, entrants)
    invariant contest.has_added(old standings, middle_leader, standings, leader, member)
    invariant every done in 0..member { contest.has_entered(entrants, early.contender(done)) }

    prove contender == early.contender(member) and profile == early.profile(member)
    spec before = entrants
    edit standing = standings[contender]
    prove standing == (old standings)[contender]
    standing.count += early.total(profile)
    standing.last_seen_back = groups_back
    tally = Tally { id: contender, count: standing.count }
    if tally.beats(leader) { leader = tally }
    entrant = Entrant { tally, early: profile, late: standing.late }
    proof standing_entrant(contest, old standings, middle_leader, entrant, before)
    if standing.count + standing.late_total >= needed {
      enter(edit entrants, edit places[profile], entrant)
      proof entering_keeps(contest, before, entrant, entrants)
    }
  })

  proof early_is_added(contest, old standings, middle_leader, standings, leader, needed_onward)
  proof group_facts(late, contest.grid, contest.late_start(), needed)
  places = List.filled(late.profile_count(), -1)
  late.for_each(needed, (member, contender, _) => {
    invariant contest.are_sound(entrants) and every place in places { is_place(place, entrants, 0) }
    invariant every done in 0..early.visit_count(needed_onward) {
      contest.has_entered(entrants, early.contender(done))
    }

    invariant every done in 0..member { contest.has_entered(entrants, late.contender(done)) }

    prove contender == late.contender(member)
    spec before = entrants
    standing = standings[contender]
    tally = Tally { id: contender, count: standing.count }
    entrant = Entrant { tally, early: 0, late: standing.late }
    proof if standing.last_seen_back != groups_back {
      standing_entrant(contest, old standings, middle_leader, entrant, before)
    }

    if standing.count + standing.late_total >= needed and standing.last_seen_back != groups_back {
      enter(edit entrants, edit places[standing.late], entrant)
      proof entering_keeps(contest, before, entrant, entrants)
    }
  })

  // A value that's in neither group can only win if it won the groups between them.
  proof winners_are_across(contest, old standings, middle_leader, entrants)
  entrants.push(Entrant { tally: middle_leader, early: 0, late: 0 })
}

// `place` is where the latest entrant with one of this one's profiles is, or -1 if there's none.
inline fn enter(edit entrants: List<Entrant>, edit place: Int, entrant: Entrant) {
  claim if is_place(old place, old entrants, entrant.early) {
    is_place(place, entrants, entrant.early) and is_entry(old entrants, entrant, entrants)
  }

  if edit entrants.get(place) is some(twin) and twin.late == entrant.late {
    if entrant.tally.beats(twin.tally) { twin.tally = entrant.tally }
  } else {
    place = entrants.size
    entrants.push(entrant)
  }
}

fn has_room_for_scores(entrants: [Entrant], late: Group) -> Bool {
  entrants.all(entrant => {
    (entrant.tally.count + late.total(entrant.late)).bit_width() + entrants.size.bit_width()
      <= score_bits
  })
}

// Fills the tile. `ids` has the entrants' ids, and a tie goes to the later entrant.
simd fn compete(edit tile: Tile, entrants: [Entrant], ids: [Size], early: Group, late: Group) {
  proved require every entrant in entrants { are_rising(late.run_list(entrant.late)) }
  claim every last in 0..late.block_count {
    last < group_blocks and every first in 0..group_blocks {
      is_picked(tile[last][first], entrants, ids, early, late, first, last)
    }
  }

  place_bits = entrants.size.bit_width()
  spec heat = Heat { entrants, early, late, place_bits }
  var scores = [[i32(0); group_blocks]; group_blocks]
  var from_first: [ScorePart; group_blocks] = [0; group_blocks]
  for place, entrant in entrants {
    // No score is more than its entrant earns, and no entrant so far earns more than is recorded.
    invariant heat.are_reached(scores) and heat.are_matched(scores, place)

    var score = (entrant.tally.count << place_bits) + place
    for first, count in early.block_counts(entrant.early) {
      invariant score == heat.start_score(place, first)

      from_first[first] = ScorePart(score)
      score -= count << place_bits
    }

    // A score only changes in a block where the entrant occurs, so the other rows are left out.
    spec runs = late.run_list(entrant.late)
    spec old_scores = scores
    raise(edit scores[0], from_first, 0)
    proof first_row_is_raised(heat, old_scores, scores, from_first, place)
    score = 0
    for nth, run in late.runs_of(entrant.late) {
      invariant score == sum_before(runs[..nth], 256) * heat.unit()

      spec before = scores
      score += Int(run.count) << place_bits
      raise(edit scores[run.block], from_first, ScorePart(score))
      proof row_is_raised(heat, before, scores, from_first, place, nth)
    }

    proof entrant_is_matched(heat, scores, place)
  }

  var best = [i32(0); group_blocks]
  for last in 0..late.block_count {
    invariant last <= group_blocks
      and every first in 0..group_blocks { best[first] == best_score(scores, first, last) }

    raise_to(edit best, scores[last])
    pick(edit tile[last], best, ids, place_bits)
    prove every first in 0..group_blocks {
      is_picked(tile[last][first], entrants, ids, early, late, first, last)
    } by {
      best_is_picked(heat, scores, ids, first, last, tile[last][first])
    }
  }
}

inline fn raise(
  edit row: [i32; group_blocks],
  from_first: [ScorePart; group_blocks],
  through_last: ScorePart,
) {
  claim every first in 0..group_blocks {
    row[first] == max((old row)[first], from_first[first] + through_last)
  }

  for first in 0..group_blocks {
    row[first] = max(row[first], from_first[first] + through_last)
  }
}

inline fn raise_to(edit best: [i32; group_blocks], row: [i32; group_blocks]) {
  claim every first in 0..group_blocks { best[first] == max((old best)[first], row[first]) }

  for first in 0..group_blocks { best[first] = max(best[first], row[first]) }
}

// Fills a row of the tile with the ids whose places are in these scores.
inline fn pick(
  edit row: [Int; group_blocks],
  best: [i32; group_blocks],
  ids: [Size],
  place_bits: Size,
) {
  claim every first in 0..group_blocks { is_id_for(row[first], best[first], ids, place_bits) }

  for first, score in best { row[first] = ids[Int(score) & ((1 << place_bits) - 1)] }
}

// Does the same as `compete`, for counts of any size.
fn compete_plainly(edit tile: Tile, entrants: [Entrant], ids: [Size], early: Group, late: Group) {
  spec heat = Heat { entrants, early, late, place_bits: 0 }
  claim every last in 0..group_blocks {
    every first in 0..group_blocks {
      is_picked(tile[last][first], entrants, ids, early, late, first, last)
    }
  }

  var best = [[0; group_blocks]; group_blocks]
  for place, entrant in entrants {
    early_counts = early.block_counts(entrant.early)
    var through_last = entrant.tally.count
    for last, in_last in late.block_counts(entrant.late) {
      invariant through_last == entrant.tally.count + late.before(entrant.late, last)

      through_last += in_last

      // Within one group, `first` goes past `last`, where there's no span and this can be below 0.
      var count: Int = through_last
      for first, in_first in early_counts {
        invariant count == count_for(entrant, early, late, first, last)
        invariant every row in 0..group_blocks {
          every column in 0..group_blocks {
            heat.leads(
              ids,
              tile[row][column],
              best[row][column],
              column,
              row,
              place + Int(row < last or (row == last and column < first)),
            )
          }
        }

        proof next_leads(heat, ids, tile[last][first], best[last][first], first, last, place)
        if count >= best[last][first] {
          (best[last][first], tile[last][first]) = (count, ids[place])
        }

        count -= in_first
      }
    }
  }
}
