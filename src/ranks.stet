// The index that ranks the commonest values of a range, apart from some that are left out.
//
// A value that's in neither ragged end has all its occurrences in the whole blocks. If it isn't one
// of their leaders, they all beat it there, and so they do in the range too. So only those leaders
// and the items in the ends can get a place.

import ./blocks { whole_blocks }
import ./leaders { Leaders }
import ./occurrences { Occurrences }
import ./podium { Podium }
import ./tally { Tally }

pub type Ranks {
  is_ranked: List<Bool>,  // For each id.
  pub readonly leaders: Leaders,
  totals: List<Size>,  // How many ranked items come before each block, and before their end.
}

pub fn Ranks.new(
  occurrences: Occurrences,
  take is_ranked: List<Bool>,
  places: Int,
  budget: Size,
) -> Ranks {
  require places >= 1

  slots = min(places, is_ranked.count(is_in => is_in))
  leaders = Leaders(occurrences, is_ranked, slots, budget)
  totals = if slots == 0 { [] } else { block_totals(occurrences, is_ranked, leaders.block_size) }
  Ranks { is_ranked, leaders, totals }
}

fn block_totals(occurrences: Occurrences, is_ranked: [Bool], block_size: Int) -> List<Size> {
  var totals: List<Size> = [0], total = 0
  for block in 0..occurrences.size() / block_size {
    occurrences.for_each(block * block_size, (block + 1) * block_size, (_, id) => {
      total += Int(is_ranked[id])
    })

    totals.push(total)
  }

  totals
}

// Returns the leaders of from..to, best first, and how many of its items are ranked.
pub fn Ranks.standings(
  self,
  occurrences: Occurrences,
  from: Size,
  to: Size,
) -> (List<Tally>, Size) {
  require from <= to <= occurrences.size()

  if @leaders.slots == 0 { return ([], 0) }

  // With no whole block, the range is all one end.
  var rivals = Set<Size>(), total = 0, left_end = to, right_start = to
  if whole_blocks(from, to, @leaders.block_size) is some(span) {
    left_end = span.first * @leaders.block_size
    right_start = span.end * @leaders.block_size
    total = @totals[span.end] - @totals[span.first]
    for id in @leaders.ids_for(span) {
      if @is_ranked[id] { rivals.add(id) }
    }
  }

  total += @add_rivals(edit rivals, occurrences, from, left_end)
  total += @add_rivals(edit rivals, occurrences, right_start, to)

  var tallies = rivals.map(id => Tally { id, count: 0 }), podium = Podium(@leaders.slots)
  occurrences.recount(edit tallies, from, to, 1)
  for tally in tallies { podium.offer(tally) }
  (podium.finish(), total)
}

// Adds the id of each ranked item in from..to, and returns the number of those items.
fn Ranks.add_rivals(
  self,
  edit rivals: Set<Size>,
  occurrences: Occurrences,
  from: Size,
  to: Size,
) -> Size {
  var total = 0
  occurrences.for_each(from, to, (_, id) => {
    if not @is_ranked[id] { return }
    rivals.add(id)
    total += 1
  })

  total
}
