// Finds the commonest value in a range.

import ./blocks { whole_blocks }
import ./occurrences { Occurrences }
import ./tally { Tally }
import ./winners { Winners }

// Checking an item of a ragged end takes about as long as scanning this many.
const check_cost = 16

// The items whose memory is fetched together.
const batch_size = 32

// A value that's in neither ragged end has all its occurrences in the whole blocks, where it lost
// to their winner. So only that winner and the items in the ends can be the mode.
pub fn find_mode(occurrences: Occurrences, winners: Winners, from: Size, to: Size) -> Tally {
  require from < to <= occurrences.size()

  span = whole_blocks(from, to, winners.block_size) else return occurrences.scan_commonest(from, to)
  (left_end, right_start) = (span.first * winners.block_size, span.end * winners.block_size)
  if check_cost * (left_end - from + to - right_start) > to - from {
    return occurrences.scan_commonest(from, to)
  }

  id = winners.id_for(span)
  var race = Race {
    occurrences,
    from,
    to,
    leader: Tally { id, count: occurrences.count(id, from, to) },
  }

  race.check_items(from, left_end)
  race.check_items(right_start, to)
  race.leader
}

// The best value that's been found so far in from..to.
type Race { occurrences: read Occurrences, from: Size, to: Size, leader: Tally }

// Lets each item in start..end try to take the lead.
fn Race.check_items(edit self, start: Size, end: Size) {
  var checked = [-1; 256], rivals = [0; batch_size]
  for batch in start..end by batch_size {
    var rival_count = 0
    @occurrences.for_each(batch, min(batch + batch_size, end), (_, id) => {
      if replace(edit checked[id % 256], id) != id and @may_lose_to(id) {
        rivals[rival_count] = id
        rival_count += 1
      }
    })

    for id in rivals[..rival_count] { @check(id) }
  }
}

inline fn Race.may_lose_to(self, id: Size) -> Bool {
  @occurrences.may_reach(id, @from, @to, @leader.needed_by(id))
}

inline fn Race.check(edit self, id: Size) {
  tally = Tally { id, count: @occurrences.count(id, @from, @to) }
  if tally.beats(@leader) { @leader = tally }
}
