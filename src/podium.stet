// Keeps the best few of the tallies that it's offered.

import ./tally { Tally, sort_best_first }

// Tallies pile up until there are twice as many as the slots, and then the worse half is dropped.
// So whatever order they come in, each costs at most its part of one sort.
pub type Podium {
  slots: Size,
  tallies: List<Tally>,
  cutoff: Tally,  // A tally has to beat this to be kept, which one with a count of 0 never does.
}

pub fn Podium.new(slots: Size) -> Podium {
  require slots >= 1

  Podium { slots, tallies: [], cutoff: Tally { id: 0, count: 0 } }
}

// No id may be offered twice.
pub inline fn Podium.offer(edit self, tally: Tally) {
  if not tally.beats(@cutoff) { return }
  @tallies.push(tally)
  if @tallies.size >= 2 * @slots { @trim() }
}

// Returns the best tallies, best first.
pub fn Podium.finish(take self) -> List<Tally> {
  @trim()
  @tallies
}

fn Podium.trim(edit self) {
  sort_best_first(edit @tallies)
  if @tallies.size < @slots { return }
  @tallies.truncate(@slots)
  @cutoff = @tallies[@slots - 1]
}
