// Finds the leaders of all the spans that end with one block, which make a row of a ranking's
// table. Each way grows one span backward, and records each span's cutoff as well as its entry.

import ./packed { Width, store, store_from }
import ./podium { Podium }
import ./runners { Runner }
import ./tally { Tally }

// Fills a row whose entries have one slot. The leader is its own cutoff, so it needs no podium.
internal fn fill_single_row(
  edit row: [u8],
  width: Width,
  runners: [Runner],
  counts: [Size],
  edit cutoffs: [Tally],
) {
  var leader = Tally { id: 0, count: 0 }, done = cutoffs.size
  for runner in reverse runners {
    if not runner.reaches(leader, counts) { continue }
    cutoffs[runner.block + 1..done].fill(leader)
    (leader, done) = (runner.tally(counts), runner.block + 1)
  }

  cutoffs[..done].fill(leader)
  for first, cutoff in cutoffs { store(edit row, width, first, cutoff.id) }
}

// Fills a row whose entries have any number of slots. `offers` is scratch space for each id.
internal fn fill_row(
  edit row: [u8],
  width: Width,
  slots: Size,
  runners: [Runner],
  counts: [Size],
  edit offers: [Size],
  edit cutoffs: [Tally],
) {
  var leaders = List<Tally>(), entry = List<Int>()
  var cutoff = Tally { id: 0, count: 0 }, left: Size = runners.size
  for first in reverse 0..cutoffs.size {
    var podium = Podium(slots)
    if offer_block(edit podium, edit cutoff, edit offers, edit left, runners, counts, first) {
      offer_leaders(edit podium, leaders, offers)
      leaders = podium.finish()
      entry = leaders.map(leader => Int(leader.id))
      if leaders.size == slots { cutoff = leaders[slots - 1] }
    }

    cutoffs[first] = cutoff
    store_from(edit row, width, first * slots, entry)
  }
}

// Takes a block's runners from the end of runners[..left], and offers those that reach the cutoff.
// Returns whether any did. `offers` has the count that each id was last offered with.
inline fn offer_block(
  edit podium: Podium,
  edit cutoff: Tally,
  edit offers: [Size],
  edit left: Size,
  runners: [Runner],
  counts: [Size],
  block: Size,
) -> Bool {
  var has_offered = false
  while left > 0 and runners[left - 1].block == block {
    left -= 1
    if not runners[left].reaches(cutoff, counts) { continue }
    tally = runners[left].tally(counts)
    offers[tally.id] = tally.count
    podium.offer(tally)
    has_offered = true
    if podium.cutoff.beats(cutoff) { cutoff = podium.cutoff }
  }

  has_offered
}

// Offers the shorter span's leaders, apart from those that have been offered with a new count.
inline fn offer_leaders(edit podium: Podium, leaders: [Tally], offers: [Size]) {
  for leader in leaders {
    if offers[leader.id] == leader.count { podium.offer(leader) }
  }
}
