// Fills one row of a ranking's table, which has the spans that end with one block. It grows one
// span backward, a block at a time, and records each span's cutoff as well as its entry.

import ../packed { Width, number_at, store, store_from }
import ../tally { Tally, have_different_ids }
import ./blocked_contest { BlockedContest, tallies_make_cutoff }
import ./contest { best_are_leaders, leaders_make_entry, too_many_rivals }
import ./podium { Podium }
import ./runners {
  Counter, Runner, are_counts, are_cutoffs, are_runners, cover, keep_reaching, runner_for,
}
import ./table_plan { TablePlan, row_bytes }

part proofs/rows

// One core's scratch space, which it keeps from each row to the next.
pub type RowFiller {
  pub readonly plan: read TablePlan,
  counter: Counter,
  cutoffs: List<Tally>,  // For each block, that of the latest span that started with it.
  offers: List<Size>,    // For each id, the count that it was last offered to a podium with.
}

// It can go on to this row.
pub spec fn RowFiller.is_ready(self, row: Int) -> Bool {
  @counter.is_for(@plan.blocked) and are_cutoffs(@cutoffs, @plan.blocked, row)
}

// It has counted up to the end of this row, and has the runners for it.
spec fn RowFiller.is_at(self, row: Int, runners: [Runner]) -> Bool {
  are_counts(@counter.counts, @plan.blocked, row + 1) and are_for_row(runners, @plan.blocked, row)
}

// It can fill any rows before end_row, in rising order.
pub fn RowFiller.new(plan: TablePlan, end_row: Size) -> RowFiller {
  claim identical(result.plan, plan) and every row: Size { result.is_ready(row) }

  RowFiller {
    plan,
    counter: Counter(plan.id_count, plan.blocked),
    cutoffs: List.filled(end_row, Tally { id: 0, count: 0 }),
    offers: List.filled(plan.id_count, 0),
  }
}

// Replaces `kept` with the runners that might lead a span of the rows first_row..end_row. Returns
// false if too many might for that to be worth it.
internal fn RowFiller.narrow(
  edit self,
  edit kept: List<Runner>,
  runners: [Runner],
  first_row: Size,
  end_row: Size,
) -> Bool {
  spec blocked = old @plan.blocked
  proved require @is_ready(first_row)
    and are_runners(runners, blocked)
    and cover(runners, blocked, first_row, end_row)
  claim identical(@plan, old @plan) and @is_ready(first_row)
  claim if result {
    are_runners(kept, blocked) and cover(kept, blocked, first_row, end_row)
  }

  @counter.move_to(@plan.blocks, end_row, @plan.blocked)
  keep_reaching(
    edit kept,
    runners,
    @counter.counts,
    @cutoffs,
    @plan.blocked,
    proof_only(first_row),
    proof_only(end_row),
  )
}

// Fills a row's bytes.
internal fn RowFiller.fill(edit self, edit bytes: [u8], runners: [Runner], row: Size) {
  proved require bytes.size == row_bytes(row, @plan.slots, @plan.width)
  proved require @is_ready(row) and are_for_row(runners, @plan.blocked, row)
  claim identical(@plan, old @plan) and @is_ready(row + 1)
  claim is_row(bytes, @plan.width, @plan.blocked, row)

  @counter.move_to(@plan.blocks, row + 1, @plan.blocked)
  if @plan.slots == 1 {
    @fill_one_slot(edit bytes, runners, row)
  } else {
    @fill_several_slots(edit bytes, runners, row)
  }
}

// With one slot, a span's leader is its own cutoff, so it needs no podium.
fn RowFiller.fill_one_slot(edit self, edit bytes: [u8], runners: [Runner], row: Size) {
  spec blocked = old @plan.blocked
  proved require @plan.slots == 1 and @is_ready(row) and @is_at(row, runners)
  claim is_row(bytes, @plan.width, blocked, row) and are_cutoffs(@cutoffs, blocked, row + 1)

  end = row + 1
  width = @plan.width
  counts = @counter.counts[..]
  edit cutoffs = @cutoffs[..end]
  var leader = Tally { id: 0, count: 0 }, done = cutoffs.size
  for nth, runner in reverse runners {
    // The spans that start at `done` or later have their leaders.
    invariant 0 <= done <= end and is_within(leader, blocked, done - 1, end)
    invariant every later in nth..runners.size { is_behind(runners[later], leader, blocked, end) }
    invariant every first in done..end {
      is_best_runner(cutoffs[first], runners, blocked, first, end)
    }

    if not runner.reaches(leader, counts) { continue }
    cutoffs[runner.block + 1..done].fill(leader)
    (leader, done) = (runner.tally(counts), runner.block + 1)
  }

  cutoffs[..done].fill(leader)
  for first, cutoff in cutoffs {
    invariant every stored in 0..first { number_at(bytes, width, stored) == cutoffs[stored].id }

    store(edit bytes, width, first, cutoff.id)
  }

  prove every first in 0..end {
    blocked.is_cutoff(cutoffs[first], first, end)
      and blocked.contest.is_entry(
        entry_at(bytes, width, 1, first),
        blocked.edge(first),
        blocked.edge(end),
      )
  } by {
    best_runner_leads(
      cutoffs[first],
      runners,
      blocked,
      first,
      end,
      entry_at(bytes, width, 1, first),
    )
  }
}

// A span that's growing backward from a row's last block. The runners before `unread` are in the
// blocks that it hasn't reached.
data GrowingSpan { end: ProofOnly<Size>, unread: Size, cutoff: Tally = Tally { id: 0, count: 0 } }

fn RowFiller.fill_several_slots(edit self, edit bytes: [u8], runners: [Runner], row: Size) {
  spec blocked = old @plan.blocked
  spec end = row + 1
  proved require @is_ready(row) and @is_at(row, runners)
  proved require bytes.size == end * @plan.slots * @plan.width
  claim is_row(bytes, @plan.width, blocked, row) and are_cutoffs(@cutoffs, blocked, end)

  (width, slots) = (@plan.width, @plan.slots)
  var span = GrowingSpan { end: proof_only(end), unread: runners.size }
  var leaders = List<Tally>(), entry = List<Int>()
  for first in reverse 0..row + 1 {
    // The leaders are those of the blocks that are done.
    invariant blocked.are_leaders(leaders, first, end) and are_recorded(leaders, @offers)

    // Their entries have been stored.
    invariant has_entries(bytes, width, blocked, first, end)
    invariant entry.size == leaders.size and every slot, id in entry { id == leaders[slot].id }

    spec old_offers = @offers
    var podium = Podium(slots)
    if @offer_block(edit podium, edit span, runners, first) {
      leaders = @offer_leaders(podium, leaders, proof_only(old_offers), proof_only(first), span.end)
      entry = leaders.map(leader => Int(leader.id))
      if leaders.size == slots {
        span.cutoff = leaders[slots - 1]
        proof tallies_make_cutoff(blocked, leaders, span.cutoff, first, end)
      }
    } else {
      proof leaders_stay(blocked, leaders, first, end)
    }

    @cutoffs[first] = span.cutoff
    spec before = bytes
    store_from(edit bytes, width, first * slots, entry)
    proof entry_is_stored(before, bytes, width, blocked, first, end, leaders)
  }
}

// Grows the span by a block, and offers those of the block's runners that reach its cutoff. Returns
// whether any did.
inline fn RowFiller.offer_block(
  edit self,
  edit podium: Podium,
  edit span: GrowingSpan,
  runners: [Runner],
  block: Size,
) -> Bool {
  spec blocked = old @plan.blocked
  spec end = old span.end
  proved require podium.slots == @plan.slots and podium.offered.size == 0 and block < end
  proved require @is_at(end - 1, runners) and runners_split_at(runners, span.unread, block + 1)
  proved require blocked.is_cutoff(span.cutoff, block + 1, end)
  claim podium.slots == old podium.slots and result == (podium.offered.size > 0)
  claim span.end == end
    and blocked.is_cutoff(span.cutoff, block, end)
    and runners_split_at(runners, span.unread, block)
  claim are_offers(podium.offered, @offers, old @offers, blocked, block, end)
  claim has_newcomers(podium.offered, blocked, block, end)

  var has_offered = false
  while span.unread > 0 and runners[span.unread - 1].block == block {
    invariant span.unread <= old span.unread and blocked.is_cutoff(span.cutoff, block, end)
    invariant are_offers(podium.offered, @offers, old @offers, blocked, block, end)
    invariant every offer in podium.offered {
      any nth in span.unread..old span.unread { runners[nth].id == offer.id }
    }

    invariant every nth in span.unread..old span.unread {
      runners[nth].block == block
        and (not blocked.can_lead(runners[nth].id, block, end)
          or any offer in podium.offered { offer.id == runners[nth].id })
    }

    span.unread -= 1
    runner = runners[span.unread]
    if not runner.reaches(span.cutoff, @counter.counts) { continue }
    tally = runner.tally(@counter.counts)
    @offers[tally.id] = tally.count
    podium.offer(tally)
    has_offered = true
    if podium.cutoff.beats(span.cutoff) {
      span.cutoff = podium.cutoff
      proof if span.cutoff.count > 0 {
        tallies_make_cutoff(blocked, podium.tallies, span.cutoff, block, end)
      }
    }
  }

  prove every id: Size {
    if blocked.can_lead(id, block, end) and blocked.count(id, block, block + 1) != 0 {
      any offer in podium.offered { offer.id == id }
    }
  } by {
    found = runner_for(runners, blocked, id, block, end, end - 1, end)
    prove found.block == block
  }

  has_offered
}

// Offers the shorter span's leaders, apart from those that have been offered with a new count, and
// returns the longer span's.
inline fn RowFiller.offer_leaders(
  self,
  take podium: Podium,
  leaders: [Tally],
  old_offers: ProofOnly<List<Size>>,
  first: ProofOnly<Size>,
  end: ProofOnly<Size>,
) -> List<Tally> {
  spec blocked = @plan.blocked
  spec newcomers = old podium.offered
  proved require podium.slots == blocked.contest.slots and first < end
  proved require blocked.are_leaders(leaders, first + 1, end) and are_recorded(leaders, old_offers)
  proved require are_offers(newcomers, @offers, old_offers, blocked, first, end)
    and has_newcomers(newcomers, blocked, first, end)
  claim blocked.are_leaders(result, first, end) and are_recorded(result, @offers)

  for nth, leader in leaders {
    invariant podium.slots == blocked.contest.slots and have_different_ids(podium.offered)
    invariant every offer in newcomers { podium.offered.has(offer) }
    invariant every offer in podium.offered {
      blocked.contest.has(offer.id)
        and offer.count <= blocked.count(offer.id, first, end)
        and offer.id < @offers.size
        and @offers[offer.id] == offer.count
        and (newcomers.has(offer) or any done in 0..nth { leaders[done].id == offer.id })
    }

    invariant every done in 0..nth {
      podium.offered.has(leaders[done]) or any offer in newcomers { offer.id == leaders[done].id }
    }

    if @offers[leader.id] == leader.count { podium.offer(leader) }
  }

  spec offered = podium.offered
  best = podium.finish()
  proof {
    others_led_before(blocked, leaders, first, end)
    best_are_leaders(blocked.contest, offered, best, blocked.edge(first), blocked.edge(end))
  }

  best
}
