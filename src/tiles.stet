// Finds the winners of all the spans that end in one group of blocks, a tile at a time. A tile is
// the spans that start in one group, the early one, and end in another, the late one.
//
// Two rules leave a tile with few entrants. A value has no chance if all its occurrences from the
// early group to the late one are fewer than any span's winner is known to have. And of values that
// have the same profiles in both groups, only the one that's best between them can win. The second
// rule deals with values that take turns, which are all nearly tied.

import ./groups { Group, Groups, group_blocks }
import ./tally { Tally }

// The numbers of a contender's profiles in the tile's two groups, and its tally from the start of
// the early group to the start of the late one. The tally's id is the contender's number.
data Entrant { tally: Tally, early: Size, late: Size }

// What's known of a contender, as the early group moves back from the late one. It was last
// seen in the group that's last_seen_back before the late one.
data Standing { count: Size = 0, late: Size = 0, late_total: Size = 0, last_seen_back: Size = 0 }

// tile[last][first] is the id that wins the span from block `first` of the early group to block
// `last` of the late one. If those are the same group, it means nothing unless first <= last.
type Tile = [[Int; group_blocks]; group_blocks]

// A score has a count in its high bits, and an entrant's place in its low ones. It's the sum of
// two parts, one for where the span starts and one for where it ends.
const score_bits = 30

type ScorePart = i32 where -(1 << score_bits) < it < 1 << score_bits

// Calls `record` with the number of a span's last block, the number of a first block, and the
// winning ids of the spans that start in that block and those after it.
pub fn find_winners(all: Groups, late_number: Size, record: fn(Size, Size, [Int])) {
  late = all.groups[late_number]
  var standings = List.filled(all.contenders.size, Standing {}), entrants = List<Entrant>()
  late.for_each(late.weakest_win, (_, contender, profile) => {
    standings[contender] = Standing { late: profile, late_total: late.total(profile) }
  })

  var leader = Tally { id: 0, count: 0 }, tile = [[0; group_blocks]; group_blocks]
  for early_number in reverse 0..=late_number {
    early = all.groups[early_number]
    if early_number == late_number {
      enter_within(edit entrants, late)
    } else {
      enter_across(
        edit entrants,
        edit standings,
        edit leader,
        early,
        late_number - early_number,
        late,
      )
    }

    entrants.sort_by(entrant => -entrant.tally.id)
    ids = entrants.map(entrant => all.contenders[entrant.tally.id].id)
    if has_room_for_scores(entrants, late) {
      compete(edit tile, entrants, ids, early, late)
    } else {
      compete_plainly(edit tile, entrants, ids, early, late)
    }

    for last in 0..late.block_count {
      span_count = if early_number == late_number { last + 1 } else { group_blocks }
      record(
        late_number * group_blocks + last,
        early_number * group_blocks,
        tile[last][..span_count],
      )
    }
  }
}

// Lists the entrants for the spans that lie within one group.
fn enter_within(edit entrants: List<Entrant>, group: Group) {
  entrants.clear()
  var places = List.filled(group.profile_count(), -1)
  group.for_each(group.weakest_win, (_, contender, profile) => {
    if group.total(profile) >= group.weakest_win {
      tally = Tally { id: contender, count: 0 }
      enter(edit entrants, edit places[profile], Entrant { tally, early: profile, late: profile })
    }
  })
}

// Lists the entrants for the spans from one group to a later one. The standings and the leader
// cover the groups between the two, and this adds the early group to them.
fn enter_across(
  edit entrants: List<Entrant>,
  edit standings: [Standing],
  edit leader: Tally,
  early: Group,
  groups_back: Size,
  late: Group,
) {
  entrants.clear()
  middle_leader = leader

  // Every span in this tile and the ones to come needs this count. So a contender that doesn't have
  // it in the whole sequence is out for good, and its standing needn't be kept up.
  needed_onward = max(middle_leader.count, late.weakest_win)
  needed = max(needed_onward, early.weakest_win)
  var places = List.filled(early.profile_count(), -1)
  early.for_each(needed_onward, (_, contender, profile) => {
    edit standing = standings[contender]
    standing.count += early.total(profile)
    standing.last_seen_back = groups_back
    tally = Tally { id: contender, count: standing.count }
    if tally.beats(leader) { leader = tally }
    if standing.count + standing.late_total >= needed {
      entrant = Entrant { tally, early: profile, late: standing.late }
      enter(edit entrants, edit places[profile], entrant)
    }
  })

  places = List.filled(late.profile_count(), -1)
  late.for_each(needed, (_, contender, _) => {
    standing = standings[contender]
    if standing.count + standing.late_total >= needed and standing.last_seen_back != groups_back {
      tally = Tally { id: contender, count: standing.count }
      enter(edit entrants, edit places[standing.late], Entrant {
        tally,
        early: 0,
        late: standing.late,
      })
    }
  })

  // A value that's in neither group can only win if it won the groups between them.
  entrants.push(Entrant { tally: middle_leader, early: 0, late: 0 })
}

// `place` is where the latest entrant with one of this one's profiles is, or -1 if there's none.
inline fn enter(edit entrants: List<Entrant>, edit place: Int, entrant: Entrant) {
  if edit entrants.get(place) is some(twin) and twin.late == entrant.late {
    if entrant.tally.beats(twin.tally) { twin.tally = entrant.tally }
  } else {
    place = entrants.size
    entrants.push(entrant)
  }
}

fn has_room_for_scores(entrants: [Entrant], late: Group) -> Bool {
  entrants.all(entrant => {
    (entrant.tally.count + late.total(entrant.late)).bit_width() + entrants.size.bit_width()
      <= score_bits
  })
}

// Fills the tile. `ids` has the entrants' ids, and a tie goes to the later entrant.
simd fn compete(edit tile: Tile, entrants: [Entrant], ids: [Size], early: Group, late: Group) {
  place_bits = entrants.size.bit_width()
  var scores = [[i32(0); group_blocks]; group_blocks]
  var from_first: [ScorePart; group_blocks] = [0; group_blocks]
  for place, entrant in entrants {
    var score = (entrant.tally.count << place_bits) + place
    for first, count in early.block_counts(entrant.early) {
      from_first[first] = ScorePart(score)
      score -= count << place_bits
    }

    // A score only changes in a block where the entrant occurs, so the other rows are left out.
    raise(edit scores[0], from_first, 0)
    score = 0
    for run in late.runs_of(entrant.late) {
      score += Int(run.count) << place_bits
      raise(edit scores[run.block], from_first, ScorePart(score))
    }
  }

  var best = [i32(0); group_blocks]
  for last in 0..late.block_count {
    for first in 0..group_blocks { best[first] = max(best[first], scores[last][first]) }
    for first, score in best {
      tile[last][first] = ids[Int(score) & ((1 << place_bits) - 1)]
    }
  }
}

inline fn raise(
  edit row: [i32; group_blocks],
  from_first: [ScorePart; group_blocks],
  through_last: ScorePart,
) {
  for first in 0..group_blocks {
    row[first] = max(row[first], from_first[first] + through_last)
  }
}

// Does the same as `compete`, for counts of any size.
fn compete_plainly(edit tile: Tile, entrants: [Entrant], ids: [Size], early: Group, late: Group) {
  var best = [[0; group_blocks]; group_blocks]
  for place, entrant in entrants {
    early_counts = early.block_counts(entrant.early)
    var through_last = entrant.tally.count
    for last, in_last in late.block_counts(entrant.late) {
      through_last += in_last
      var count = through_last
      for first, in_first in early_counts {
        if count >= best[last][first] {
          (best[last][first], tile[last][first]) = (count, ids[place])
        }

        count -= in_first
      }
    }
  }
}
