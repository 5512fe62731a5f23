// Keeps the best few of the tallies that it's offered.

import ../tally { Tally, are_best_first, have_different_ids, sort_best_first }

// Tallies pile up until there are twice as many as the slots, and then the worse half is dropped.
// So whatever order they come in, each costs at most its part of one sort.
pub type Podium {
  pub readonly slots: Size,
  pub readonly tallies: List<Tally>,

  // A tally has to beat this to be kept, which one with a count of 0 never does.
  pub readonly cutoff: Tally,
  pub readonly offered: ProofOnly<List<Tally>>,
}
  claim @slots >= 1 and have_different_ids(@tallies)
  claim @cutoff == Tally { id: 0, count: 0 } or (@tallies.has(@cutoff) and @tallies.size >= @slots)
  claim every tally in @tallies {
    tally.count >= 1 and @offered.has(tally) and not @cutoff.beats(tally)
  }

  claim every tally in @offered {
    tally.count == 0 or @tallies.has(tally) or @cutoff.beats(tally)
  }

// These are the best of the offered tallies that have a count, as many as there are slots for.
pub spec fn are_best_of(best: [Tally], offered: [Tally], slots: Int) -> Bool {
  are_best_first(best)
    and best.size <= slots
    and (every tally in best { tally.count >= 1 and offered.has(tally) })
    and every other in offered {
      other.count == 0
        or best.has(other)
        or (best.size == slots and every tally in best { tally.beats(other) })
    }
}

pub fn Podium.new(slots: Size) -> Podium {
  require slots >= 1
  claim result.slots == slots and result.offered.size == 0

  Podium { slots, tallies: [], cutoff: Tally { id: 0, count: 0 }, offered: proof_only([]) }
}

internal inline fn Podium.offer(edit self, tally: Tally) {
  proved require every other in @offered { other.id != tally.id }
  claim @slots == old @slots and @offered == old @offered + [tally]

  @offered = proof_only(@offered + [tally])
  if not tally.beats(@cutoff) { return }
  @tallies.push(tally)
  if @tallies.size >= 2 * @slots { @trim() }
}

// Returns the best tallies, best first.
pub fn Podium.finish(take self) -> List<Tally> {
  claim are_best_of(result, old @offered, old @slots)

  @trim()
  @tallies
}

fn Podium.trim(edit self) {
  claim @slots == old @slots and @offered == old @offered
  claim are_best_of(@tallies, @offered, @slots)

  sort_best_first(edit @tallies)
  if @tallies.size < @slots { return }
  @tallies.truncate(@slots)
  @cutoff = @tallies[@slots - 1]
}
