// Finds the commonest value in a range.
//
// A value that's in neither ragged end has all its occurrences in the whole blocks, where it lost
// to their winner. So only that winner and the items in the ends can be the mode.

import ./blocks { whole_blocks }
import ./occurrences { Occurrences }
import ./tally { Tally }
import ./winners { Winners }

// Checking an item of a ragged end takes about as long as scanning this many.
const check_cost = 16

// The items whose memory is fetched together.
const batch_size = 32

// Values are treated as taking turns if none repeats sooner than this.
const shortest_turn = 8

// The best value that's been found so far in from..to. The ragged ends are from..left_end and
// right_start..to.
type Race {
  occurrences: read Occurrences,
  from: Size,
  to: Size,
  left_end: Size,
  right_start: Size,
  leader: Tally = Tally { id: 0, count: 0 },
}

pub fn find_mode(occurrences: Occurrences, winners: Winners, from: Size, to: Size) -> Tally {
  require from < to <= occurrences.size()

  gap = occurrences.gap_in(from, to)
  if gap >= to - from {
    return Tally { id: occurrences.lowest_id(from, to, occurrences.id_count()), count: 1 }
  }

  // With no whole block, the range is all one end, and any of its items can stand for the winner.
  var race = Race { occurrences, from, to, left_end: to, right_start: to }
  winner = if whole_blocks(from, to, winners.block_size) is some(span) {
    race.left_end = span.first * winners.block_size
    race.right_start = span.end * winners.block_size
    winners.id_for(span)
  } else {
    occurrences.id_at(from)
  }

  if gap < shortest_turn {
    race.check(winner)
  } else if race.settle_turns(winner, gap) {
    return race.leader
  }

  race.check_ends()
  race.leader
}

// Checks the winner, and trims the ends by the gap that's between any two occurrences of a value.
// Returns true if that leaves nothing in them that could take the lead.
fn Race.settle_turns(edit self, winner: Size, gap: Size) -> Bool {
  // No count is above this. The first item has the most room to reach it.
  ceiling = (@to - @from - 1) / gap + 1
  @check(@occurrences.id_at(@from))
  if @leader.needed_by(winner) <= ceiling { @check(winner) }

  // To match the leader, a value's first and last occurrences have to be this far apart.
  reach = (@leader.count - 1) * gap
  @left_end = min(@left_end, @to - reach)
  @right_start = max(@right_start, @from + reach)
  if @leader.count < ceiling { return false }

  // Only a tie can take the lead now, so the lowest id that's left is the one to try.
  left_lowest = @occurrences.lowest_id(@from, @left_end, @leader.id)
  lowest = @occurrences.lowest_id(@right_start, @to, left_lowest)
  if lowest != @leader.id { @check(lowest) }
  lowest == @leader.id
}

fn Race.check_ends(edit self) {
  if check_cost * (@left_end - @from + @to - @right_start) > @to - @from {
    @leader = @occurrences.scan_commonest(@from, @to)
  } else {
    @check_items(@from, @left_end)
    @check_items(@right_start, @to)
  }
}

// Lets each item in start..end try to take the lead.
fn Race.check_items(edit self, start: Size, end: Size) {
  var checked = [-1; 256], rivals = [0; batch_size]
  for batch in start..end by batch_size {
    var rival_count = 0
    @occurrences.for_each(batch, min(batch + batch_size, end), (_, id) => {
      if replace(edit checked[id % 256], id) != id and @may_lose_to(id) {
        rivals[rival_count] = id
        rival_count += 1
      }
    })

    for id in rivals[..rival_count] { @check(id) }
  }
}

inline fn Race.may_lose_to(self, id: Size) -> Bool {
  @occurrences.may_reach(id, @from, @to, @leader.needed_by(id))
}

inline fn Race.check(edit self, id: Size) {
  tally = Tally { id, count: @occurrences.count(id, @from, @to) }
  if tally.beats(@leader) { @leader = tally }
}
