// The index that ranks the commonest values of a range, apart from some that are left out.

import ./occurrences { Occurrences }
import ./podium { Podium }
import ./tally { Tally }

pub type Ranks {
  is_ranked: List<Bool>,  // For each id.
  slots: Size,            // The most leaders that a range can have.
}

pub fn Ranks.new(take is_ranked: List<Bool>, places: Int) -> Ranks {
  require places >= 1

  slots = min(places, is_ranked.count(is_in => is_in))
  Ranks { is_ranked, slots }
}

// Returns the leaders of from..to, best first, and how many of its items are ranked.
pub fn Ranks.standings(
  self,
  occurrences: Occurrences,
  from: Size,
  to: Size,
) -> (List<Tally>, Size) {
  require from <= to <= occurrences.size()

  if @slots == 0 { return ([], 0) }
  var rivals = Set<Size>()
  total = @add_rivals(edit rivals, occurrences, from, to)

  var tallies = rivals.map(id => Tally { id, count: 0 }), podium = Podium(@slots)
  occurrences.recount(edit tallies, from, to, 1)
  for tally in tallies { podium.offer(tally) }
  (podium.finish(), total)
}

// Adds the id of each ranked item in from..to, and returns the number of those items.
fn Ranks.add_rivals(
  self,
  edit rivals: Set<Size>,
  occurrences: Occurrences,
  from: Size,
  to: Size,
) -> Size {
  var total = 0
  occurrences.for_each(from, to, (_, id) => {
    if not @is_ranked[id] { return }
    rivals.add(id)
    total += 1
  })

  total
}
