// Finds the commonest value in a range.

import ./blocks { whole_blocks }
import ./occurrences { Occurrences }
import ./tally { Tally }
import ./winners { Winners }

// A value that's in neither ragged end has all its occurrences in the whole blocks, where it lost
// to their winner. So only that winner and the items in the ends can be the mode.
pub fn find_mode(occurrences: Occurrences, winners: Winners, from: Size, to: Size) -> Tally {
  require from < to <= occurrences.size()

  span = whole_blocks(from, to, winners.block_size) else return occurrences.scan_commonest(from, to)

  id = winners.id_for(span)
  winner = Tally { id, count: occurrences.count(id, from, to) }
  leader = challenge_from_left(occurrences, winner, from, span.first * winners.block_size, to)
  challenge_from_right(occurrences, leader, from, span.end * winners.block_size, to)
}

// Lets each item in from..left_end try to take the lead. It's counted only from its own position,
// which gives the whole count the first time that its value is met, and too low a one after that.
fn challenge_from_left(
  occurrences: Occurrences,
  start: Tally,
  from: Int,
  left_end: Int,
  to: Int,
) -> Tally {
  var leader = start
  for position in from..left_end {
    id = occurrences.id_at(position)
    if occurrences.count_onward(position, to, leader.needed_by(id)) is some(count) {
      leader = Tally { id, count }
    }
  }

  leader
}

// The same, for right_start..to. Going backward meets each value's whole count first.
fn challenge_from_right(
  occurrences: Occurrences,
  start: Tally,
  from: Int,
  right_start: Int,
  to: Int,
) -> Tally {
  var leader = start
  for position in reverse right_start..to {
    id = occurrences.id_at(position)
    if occurrences.count_backward(position, from, leader.needed_by(id)) is some(count) {
      leader = Tally { id, count }
    }
  }

  leader
}
