// Finds the winners of all the spans that end in one group of blocks, a tile at a time. A tile is
// the spans that start in one group, the early one, and end in another, the late one.
//
// Two rules leave a tile with few entrants. A value has no chance if all its occurrences from the
// early group to the late one are fewer than any span's winner is known to have. And of values that
// have the same profiles in both groups, only the one that's best between them can win. The second
// rule deals with values that take turns, which are all nearly tied.

import ../tally { Tally }
import ./grid { Grid }
import ./groups { Group, Groups }
import ./profiles { Run, are_rising, group_blocks, sum_before }

part proofs/entrants, proofs/scores

// The numbers of a contender's profiles in the tile's two groups, and its tally from the start of
// the early group to the start of the late one. The tally's id is the contender's number.
data TileEntrant { tally: Tally, early: Size, late: Size }

// What's known of a contender, as the early group moves back from the late one. It was last
// seen in the group that's last_seen_back before the late one.
data History { count: Size = 0, late: Size = 0, late_total: Size = 0, last_seen_back: Size = 0 }

// tile[last][first] is the id that wins the span from block `first` of the early group to block
// `last` of the late one. If those are the same group, it means nothing unless first <= last.
type Tile = [[Int; group_blocks]; group_blocks]

// A score has a count in its high bits, and an entrant's place in its low ones. It's the sum of
// two parts, one for where the span starts and one for where it ends.
const score_bits = 30

type ScorePart = i32 where -(1 << score_bits) < it < 1 << score_bits

// Fills one tile after another for the same late group. The first tile's early group is the late
// one itself, and each tile after that goes one group back.
pub type TileFiller {
  late_number: Size,
  histories: List<History>,
  leader: Tally = Tally { id: 0, count: 0 },
  entrants: List<TileEntrant> = [],
  pub readonly tile: Tile = [[0; group_blocks]; group_blocks],
}

// The next tile's early group is this one.
pub spec fn TileFiller.is_ready(
  self,
  all: Groups,
  grid: Grid,
  late_number: Int,
  early_number: Int,
) -> Bool {
  @late_number == late_number
    and @late_number < all.groups.size
    and are_histories(
      @histories,
      @leader,
      grid,
      all.groups[late_number],
      late_number,
      min(early_number + 1, late_number),
    )
}

internal fn TileFiller.new(all: Groups, late_number: Size, grid: ProofOnly<Grid>) -> TileFiller {
  proved require all.is_for(grid) and grid.contenders.size > 0
  claim result.is_ready(all, grid, late_number, late_number)

  late = all.groups[late_number]
  spec first = late_number * group_blocks
  proof group_facts(late, grid, first, late.weakest_win)
  var histories = List.filled(all.contenders.size, History {})
  late.for_each(late.weakest_win, (member, contender, profile) => {
    invariant histories.size == all.contenders.size and every each, history in histories {
      history.count == 0
        and history.last_seen_back == 0
        and (history.late == 0 or late.fits(grid, first, each, history.late))
    }

    invariant every done in 0..member {
      has_late(histories[late.contender(done)], grid, late, late_number, late.contender(done))
    }

    prove contender == late.contender(member) and profile == late.profile(member)
    histories[contender] = History { late: profile, late_total: late.total(profile) }
  })

  TileFiller { late_number, histories }
}

internal fn TileFiller.fill_tile(
  edit self,
  all: Groups,
  early_number: Size,
  grid: ProofOnly<Grid>,
) {
  spec late_number = old @late_number
  proved require all.is_for(grid)
    and early_number <= late_number
    and @is_ready(all, grid, late_number, early_number)
  claim @is_ready(all, grid, late_number, early_number - 1)
  claim every last in 0..all.groups[late_number].block_count {
    every first in 0..if early_number == late_number { last + 1 } else { group_blocks } {
      @tile[last][first]
        == grid.winner(early_number * group_blocks + first, late_number * group_blocks + last + 1)
    }
  }

  (early, late) = (all.groups[early_number], all.groups[@late_number])
  spans: ProofOnly<TileSpans> =
    proof_only(TileSpans { grid, early, late, early_number, late_number })
  if early_number == @late_number {
    enter_within(edit @entrants, late, spans)
  } else {
    groups_back = @late_number - early_number
    enter_across(edit @entrants, edit @histories, edit @leader, early, groups_back, late, spans)
  }

  @entrants.sort_by(entrant => -entrant.tally.id)
  prove spans.are_sound(@entrants) and spans.has_all_winners(@entrants)
  ids = @entrants.map(entrant => all.contenders[entrant.tally.id].id)
  if has_room_for_scores(@entrants, late) {
    compete(edit @tile, @entrants, ids, early, late)
  } else {
    compete_plainly(edit @tile, @entrants, ids, early, late)
  }

  prove every last in 0..late.block_count {
    every first in 0..if early_number == late_number { last + 1 } else { group_blocks } {
      @tile[last][first]
        == grid.winner(early_number * group_blocks + first, late_number * group_blocks + last + 1)
    }
  } by {
    span_facts(spans, first, last)
    picked_wins(spans, @entrants, ids, first, last, @tile[last][first])
  }
}

// Lists the entrants for the spans that lie within one group.
fn enter_within(edit entrants: List<TileEntrant>, group: Group, spans: ProofOnly<TileSpans>) {
  proved require spans.is_true() and spans.early_number == spans.late_number
  proved require identical(spans.early, group) and identical(spans.late, group)
  claim spans.are_sound(entrants) and spans.has_all_winners(entrants)

  entrants.clear()
  var places = List.filled(group.profile_count(), -1)
  group.for_each(group.weakest_win, (member, contender, profile) => {
    invariant spans.are_sound(entrants) and are_early_places(places, entrants)
    invariant every done in 0..member { spans.has_entered(entrants, group.contender(done)) }

    prove contender == group.contender(member) and profile == group.profile(member)
    spec before = entrants
    tally = Tally { id: contender, count: 0 }
    entrant = TileEntrant { tally, early: profile, late: profile }
    proof exact_entrant(spans, entrant, before)
    if group.total(profile) >= group.weakest_win {
      enter(edit entrants, edit places[profile], entrant)
      proof entering_keeps(spans, before, entrant, entrants)
    }
  })

  proof winners_are_within(spans, entrants)
}

// Lists the entrants for the spans from one group to a later one. The histories and the leader
// cover the groups between the two, and this adds the early group to them.
fn enter_across(
  edit entrants: List<TileEntrant>,
  edit histories: [History],
  edit leader: Tally,
  early: Group,
  groups_back: Size,
  late: Group,
  spans: ProofOnly<TileSpans>,
) {
  proved require spans.is_true() and spans.late_number - spans.early_number == groups_back >= 1
  proved require identical(spans.early, early) and identical(spans.late, late)
  proved require spans.has_histories(histories, leader, spans.early_number + 1)
  claim spans.has_histories(histories, leader, spans.early_number)
  claim spans.are_sound(entrants) and spans.has_all_winners(entrants)

  entrants.clear()
  middle_leader = leader

  // Every span in this tile and the ones to come needs this count. So a contender that doesn't have
  // it in the whole sequence is out for good, and its history needn't be kept up.
  needed_onward = max(middle_leader.count, late.weakest_win)
  needed = max(needed_onward, early.weakest_win)
  proof group_facts(early, spans.grid, spans.early_start(), needed_onward)
  var places = List.filled(early.profile_count(), -1)
  early.for_each(needed_onward, (member, contender, profile) => {
    invariant spans.are_sound(entrants) and are_early_places(places, entrants)
    invariant spans.has_added(old histories, middle_leader, histories, leader, member)
    invariant every done in 0..member { spans.has_entered(entrants, early.contender(done)) }

    prove contender == early.contender(member) and profile == early.profile(member)
    spec before = entrants
    edit history = histories[contender]
    prove history == (old histories)[contender]
    history.count += early.total(profile)
    history.last_seen_back = groups_back
    tally = Tally { id: contender, count: history.count }
    if tally.beats(leader) { leader = tally }
    entrant = TileEntrant { tally, early: profile, late: history.late }
    proof entrant_from_history(spans, old histories, middle_leader, entrant, before)
    if history.count + history.late_total >= needed {
      enter(edit entrants, edit places[profile], entrant)
      proof entering_keeps(spans, before, entrant, entrants)
    }
  })

  proof early_is_added(spans, old histories, middle_leader, histories, leader, needed_onward)
  proof group_facts(late, spans.grid, spans.late_start(), needed)
  places = List.filled(late.profile_count(), -1)
  late.for_each(needed, (member, contender, _) => {
    invariant spans.are_sound(entrants) and every place in places { is_place(place, entrants, 0) }
    invariant every done in 0..early.visit_count(needed_onward) {
      spans.has_entered(entrants, early.contender(done))
    }

    invariant every done in 0..member { spans.has_entered(entrants, late.contender(done)) }

    prove contender == late.contender(member)
    spec before = entrants
    history = histories[contender]
    tally = Tally { id: contender, count: history.count }
    entrant = TileEntrant { tally, early: 0, late: history.late }
    proof if history.last_seen_back != groups_back {
      entrant_from_history(spans, old histories, middle_leader, entrant, before)
    }

    if history.count + history.late_total >= needed and history.last_seen_back != groups_back {
      enter(edit entrants, edit places[history.late], entrant)
      proof entering_keeps(spans, before, entrant, entrants)
    }
  })

  // A value that's in neither group can only win if it won the groups between them.
  proof winners_are_across(spans, old histories, middle_leader, entrants)
  entrants.push(TileEntrant { tally: middle_leader, early: 0, late: 0 })
}

// `place` is where the latest entrant with one of this one's profiles is, or -1 if there's none.
inline fn enter(edit entrants: List<TileEntrant>, edit place: Int, entrant: TileEntrant) {
  claim if is_place(old place, old entrants, entrant.early) {
    is_place(place, entrants, entrant.early) and is_merged_in(old entrants, entrant, entrants)
  }

  if edit entrants.get(place) is some(twin) and twin.late == entrant.late {
    if entrant.tally.beats(twin.tally) { twin.tally = entrant.tally }
  } else {
    place = entrants.size
    entrants.push(entrant)
  }
}

fn has_room_for_scores(entrants: [TileEntrant], late: Group) -> Bool {
  entrants.all(entrant => {
    (entrant.tally.count + late.total(entrant.late)).bit_width() + entrants.size.bit_width()
      <= score_bits
  })
}

// Fills the tile. `ids` has the entrants' ids, and a tie goes to the later entrant.
simd fn compete(edit tile: Tile, entrants: [TileEntrant], ids: [Size], early: Group, late: Group) {
  proved require every entrant in entrants { are_rising(late.run_list(entrant.late)) }
  claim every last in 0..late.block_count {
    last < group_blocks and every first in 0..group_blocks {
      is_picked(tile[last][first], entrants, ids, early, late, first, last)
    }
  }

  place_bits = entrants.size.bit_width()
  spec scoring = Scoring { entrants, early, late, place_bits }
  var scores = [[i32(0); group_blocks]; group_blocks]
  var from_first: [ScorePart; group_blocks] = [0; group_blocks]
  for place, entrant in entrants {
    // No score is more than its entrant earns, and no entrant so far earns more than is recorded.
    invariant scoring.are_reached(scores) and scoring.are_matched(scores, place)

    var score = (entrant.tally.count << place_bits) + place
    for first, count in early.block_counts(entrant.early) {
      invariant score == scoring.start_score(place, first)

      from_first[first] = ScorePart(score)
      score -= count << place_bits
    }

    // A score only changes in a block where the entrant occurs, so the other rows are left out.
    spec runs = late.run_list(entrant.late)
    spec old_scores = scores
    raise(edit scores[0], from_first, 0)
    proof first_row_is_raised(scoring, old_scores, scores, from_first, place)
    score = 0
    for nth, run in late.runs_of(entrant.late) {
      invariant score == sum_before(runs[..nth], 256) * scoring.unit()

      spec before = scores
      score += Int(run.count) << place_bits
      raise(edit scores[run.block], from_first, ScorePart(score))
      proof row_is_raised(scoring, before, scores, from_first, place, nth)
    }

    proof entrant_is_matched(scoring, scores, place)
  }

  var best = [i32(0); group_blocks]
  for last in 0..late.block_count {
    invariant last <= group_blocks
      and every first in 0..group_blocks { best[first] == best_score(scores, first, last) }

    raise_to(edit best, scores[last])
    pick(edit tile[last], best, ids, place_bits)
    prove every first in 0..group_blocks {
      is_picked(tile[last][first], entrants, ids, early, late, first, last)
    } by {
      best_is_picked(scoring, scores, ids, first, last, tile[last][first])
    }
  }
}

inline fn raise(
  edit row: [i32; group_blocks],
  from_first: [ScorePart; group_blocks],
  through_last: ScorePart,
) {
  claim every first in 0..group_blocks {
    row[first] == max((old row)[first], from_first[first] + through_last)
  }

  for first in 0..group_blocks {
    row[first] = max(row[first], from_first[first] + through_last)
  }
}

inline fn raise_to(edit best: [i32; group_blocks], row: [i32; group_blocks]) {
  claim every first in 0..group_blocks { best[first] == max((old best)[first], row[first]) }

  for first in 0..group_blocks { best[first] = max(best[first], row[first]) }
}

// Fills a row of the tile with the ids whose places are in these scores.
inline fn pick(
  edit row: [Int; group_blocks],
  best: [i32; group_blocks],
  ids: [Size],
  place_bits: Size,
) {
  claim every first in 0..group_blocks { is_id_for(row[first], best[first], ids, place_bits) }

  for first, score in best { row[first] = ids[Int(score) & ((1 << place_bits) - 1)] }
}

// Does the same as `compete`, for counts of any size.
fn compete_plainly(
  edit tile: Tile,
  entrants: [TileEntrant],
  ids: [Size],
  early: Group,
  late: Group,
) {
  spec scoring = Scoring { entrants, early, late, place_bits: 0 }
  claim every last in 0..group_blocks {
    every first in 0..group_blocks {
      is_picked(tile[last][first], entrants, ids, early, late, first, last)
    }
  }

  var best = [[0; group_blocks]; group_blocks]
  for place, entrant in entrants {
    early_counts = early.block_counts(entrant.early)
    var through_last = entrant.tally.count
    for last, in_last in late.block_counts(entrant.late) {
      invariant through_last == entrant.tally.count + late.before(entrant.late, last)

      through_last += in_last

      // Within one group, `first` goes past `last`, where there's no span and this can be below 0.
      var count: Int = through_last
      for first, in_first in early_counts {
        invariant count == count_for(entrant, early, late, first, last)
        invariant every row in 0..group_blocks {
          every column in 0..group_blocks {
            scoring.leads(
              ids,
              tile[row][column],
              best[row][column],
              column,
              row,
              place + Int(row < last or (row == last and column < first)),
            )
          }
        }

        proof next_leads(scoring, ids, tile[last][first], best[last][first], first, last, place)
        if count >= best[last][first] {
          (best[last][first], tile[last][first]) = (count, ids[place])
        }

        count -= in_first
      }
    }
  }
}
