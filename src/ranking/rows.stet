// Finds the leaders of all the spans that end with one block, which make a row of a ranking's
// table. Each way grows one span backward, and records each span's cutoff as well as its entry.

import ../packed { Width, number_at, store, store_from }
import ../tally { Tally, have_different_ids }
import ./blocked_contest { BlockedContest, tallies_make_cutoff }
import ./contest { best_are_leaders, leaders_make_entry, too_many_rivals }
import ./podium { Podium }
import ./runners { Runner, are_counts, are_cutoffs, are_runners, cover, runner_for }

part proofs/rows

// Fills a row whose entries have one slot. The leader is its own cutoff, so it needs no podium.
internal fn fill_single_row(
  edit row: [u8],
  width: Width,
  runners: [Runner],
  counts: [Size],
  edit cutoffs: [Tally],
  blocked: ProofOnly<BlockedContest>,
) {
  spec end = old cutoffs.size
  proved require blocked.contest.slots == 1 and are_for_row(runners, counts, blocked, end)
  claim is_row(row, width, blocked, end) and are_cutoffs(cutoffs, blocked, end)

  var leader = Tally { id: 0, count: 0 }, done = cutoffs.size
  for nth, runner in reverse runners {
    // The spans that start at `done` or later have their leaders.
    invariant 0 <= done <= end and is_within(leader, blocked, done - 1, end)
    invariant every later in nth..runners.size { is_behind(runners[later], leader, blocked, end) }
    invariant every first in done..end {
      is_best_runner(cutoffs[first], runners, blocked, first, end)
    }

    if not runner.reaches(leader, counts) { continue }
    cutoffs[runner.block + 1..done].fill(leader)
    (leader, done) = (runner.tally(counts), runner.block + 1)
  }

  cutoffs[..done].fill(leader)
  for first, cutoff in cutoffs {
    invariant every stored in 0..first { number_at(row, width, stored) == cutoffs[stored].id }

    store(edit row, width, first, cutoff.id)
  }

  prove every first in 0..end {
    blocked.is_cutoff(cutoffs[first], first, end)
      and blocked.contest.is_entry(
        entry_at(row, width, 1, first),
        blocked.edge(first),
        blocked.edge(end),
      )
  } by {
    best_runner_leads(cutoffs[first], runners, blocked, first, end, entry_at(row, width, 1, first))
  }
}

// Fills a row whose entries have any number of slots. `offers` is scratch space for each id.
internal fn fill_row(
  edit row: [u8],
  width: Width,
  slots: Size,
  runners: [Runner],
  counts: [Size],
  edit offers: [Size],
  edit cutoffs: [Tally],
  blocked: ProofOnly<BlockedContest>,
) {
  spec end = old cutoffs.size
  proved require blocked.contest.slots == slots and are_for_row(runners, counts, blocked, end)
  proved require row.size == end * slots * width
  claim is_row(row, width, blocked, end) and are_cutoffs(cutoffs, blocked, end)

  var leaders = List<Tally>(), entry = List<Int>()
  var cutoff = Tally { id: 0, count: 0 }, left: Size = runners.size
  for first in reverse 0..cutoffs.size {
    // The leaders are those of the blocks that are done, whose entries have been stored.
    invariant blocked.are_leaders(leaders, first, end) and are_recorded(leaders, offers)
    invariant has_entries(row, width, blocked, first, end)
    invariant entry.size == leaders.size and every slot, id in entry { id == leaders[slot].id }

    spec old_offers = offers
    var podium = Podium(slots)
    if offer_block(
      edit podium,
      edit cutoff,
      edit offers,
      edit left,
      runners,
      counts,
      first,
      blocked,
      proof_only(end),
    ) {
      leaders = finish_block(
        podium,
        leaders,
        offers,
        proof_only(old_offers),
        blocked,
        proof_only(first),
        proof_only(end),
      )
      entry = leaders.map(leader => Int(leader.id))
      if leaders.size == slots {
        cutoff = leaders[slots - 1]
        proof tallies_make_cutoff(blocked, leaders, cutoff, first, end)
      }
    } else {
      proof leaders_stay(blocked, leaders, first, end)
    }

    cutoffs[first] = cutoff
    spec before = row
    store_from(edit row, width, first * slots, entry)
    proof entry_is_stored(before, row, width, blocked, first, end, leaders)
  }
}

// Takes a block's runners from the end of runners[..left], and offers those that reach the cutoff.
// Returns whether any did. `offers` has the count that each id was last offered with.
inline fn offer_block(
  edit podium: Podium,
  edit cutoff: Tally,
  edit offers: [Size],
  edit left: Size,
  runners: [Runner],
  counts: [Size],
  block: Size,
  blocked: ProofOnly<BlockedContest>,
  end: ProofOnly<Size>,
) -> Bool {
  proved require podium.slots == blocked.contest.slots and podium.offered.size == 0 and block < end
  proved require are_for_row(runners, counts, blocked, end)
    and runners_split_at(runners, left, block + 1)
  proved require blocked.is_cutoff(cutoff, block + 1, end)
  claim podium.slots == old podium.slots and result == (podium.offered.size > 0)
  claim blocked.is_cutoff(cutoff, block, end) and runners_split_at(runners, left, block)
  claim are_offers(podium.offered, offers, old offers, blocked, block, end)
  claim has_newcomers(podium.offered, blocked, block, end)

  var has_offered = false
  while left > 0 and runners[left - 1].block == block {
    invariant left <= old left and blocked.is_cutoff(cutoff, block, end)
    invariant are_offers(podium.offered, offers, old offers, blocked, block, end)
    invariant every offer in podium.offered {
      any nth in left..old left { runners[nth].id == offer.id }
    }

    invariant every nth in left..old left {
      runners[nth].block == block
        and (not blocked.can_lead(runners[nth].id, block, end)
          or any offer in podium.offered { offer.id == runners[nth].id })
    }

    left -= 1
    if not runners[left].reaches(cutoff, counts) { continue }
    tally = runners[left].tally(counts)
    offers[tally.id] = tally.count
    podium.offer(tally)
    has_offered = true
    if podium.cutoff.beats(cutoff) {
      cutoff = podium.cutoff
      proof if cutoff.count > 0 {
        tallies_make_cutoff(blocked, podium.tallies, cutoff, block, end)
      }
    }
  }

  prove every id: Size {
    if blocked.can_lead(id, block, end) and blocked.count(id, block, block + 1) != 0 {
      any offer in podium.offered { offer.id == id }
    }
  } by {
    runner = runner_for(runners, blocked, id, block, end, end - 1, end)
    prove runner.block == block
  }

  has_offered
}

// Offers the shorter span's leaders, apart from those that have been offered with a new count, and
// returns the longer span's.
inline fn finish_block(
  take podium: Podium,
  leaders: [Tally],
  offers: [Size],
  old_offers: ProofOnly<List<Size>>,
  blocked: ProofOnly<BlockedContest>,
  first: ProofOnly<Size>,
  end: ProofOnly<Size>,
) -> List<Tally> {
  spec newcomers = old podium.offered
  proved require podium.slots == blocked.contest.slots and first < end
  proved require blocked.are_leaders(leaders, first + 1, end) and are_recorded(leaders, old_offers)
  proved require are_offers(newcomers, offers, old_offers, blocked, first, end)
    and has_newcomers(newcomers, blocked, first, end)
  claim blocked.are_leaders(result, first, end) and are_recorded(result, offers)

  for nth, leader in leaders {
    invariant podium.slots == blocked.contest.slots and have_different_ids(podium.offered)
    invariant every offer in newcomers { podium.offered.has(offer) }
    invariant every offer in podium.offered {
      blocked.contest.has(offer.id)
        and offer.count <= blocked.count(offer.id, first, end)
        and offer.id < offers.size
        and offers[offer.id] == offer.count
        and (newcomers.has(offer) or any done in 0..nth { leaders[done].id == offer.id })
    }

    invariant every done in 0..nth {
      podium.offered.has(leaders[done]) or any offer in newcomers { offer.id == leaders[done].id }
    }

    if offers[leader.id] == leader.count { podium.offer(leader) }
  }

  spec offered = podium.offered
  best = podium.finish()
  proof {
    others_led_before(blocked, leaders, first, end)
    best_are_leaders(blocked.contest, offered, best, blocked.edge(first), blocked.edge(end))
  }

  best
}
