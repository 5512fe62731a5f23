// The values that might lead a ranking's spans, block by block.
//
// As a span grows backward, only a value of the block that it gains can join its leaders, and few
// do. What it takes to lead, the cutoff, only rises as a span grows. So if a value falls short of
// one row's cutoff, even with all its occurrences up to a later row, the rows between needn't try
// it.

import parallel
import ../occurrences { Occurrences }
import ../tally { Tally, have_different_ids }
import ./blocked_contest { BlockedContest, leader_reaches }

part proofs/runners

// A ranked id that's in a block, and how often it occurs before that block.
pub data Runner { block: Size, id: Size, before: Size }

// Its tally in a span that starts with its block. `counts` are those up to the span's end.
pub inline fn Runner.tally(self, counts: [Size]) -> Tally {
  Tally { id: @id, count: counts[@id] - @before }
}

// Whether the cutoff doesn't beat that tally. It takes one branch, since near ties are common.
pub inline fn Runner.reaches(self, cutoff: Tally, counts: [Size]) -> Bool {
  counts[@id] - @before >= cutoff.count + Int(cutoff.id < @id)
}

// Tallies the ranked ids in each block, best first.
internal fn tally_blocks(
  occurrences: Occurrences,
  is_ranked: [Bool],
  block_size: Int,
  blocked: ProofOnly<BlockedContest>,
) -> List<List<Tally>> {
  proved require identical(blocked.contest.ids, occurrences.ids)
    and blocked.contest.is_ranked == is_ranked
    and blocked.block_size == block_size >= 1
  claim result.size == occurrences.size() / block_size and are_blocks(result, blocked)

  parallel.filled_by(occurrences.size() / block_size, block => {
    (from, to) = (block * block_size, (block + 1) * block_size)
    prove from == blocked.edge(block) and to == blocked.edge(block + 1)
    tallies = occurrences.scan_frequent(from, to, 1).filter(tally => is_ranked[tally.id])
    prove is_block(tallies, blocked, block)
    tallies
  })
}

// Lists a runner for each of the blocks' tallies. They're read backward, so a block's best come
// last, and then soon turn the rest away.
internal fn list_runners(
  blocks: [List<Tally>],
  id_count: Size,
  blocked: ProofOnly<BlockedContest>,
) -> List<Runner> {
  proved require are_blocks(blocks, blocked) and id_count == blocked.contest.is_ranked.size
  claim are_runners(result, blocked) and cover(result, blocked, 0, blocks.size)

  var runners = List<Runner>(), counter = Counter(id_count, blocked)
  runners.reserve_exact(blocks.sum(tallies => tallies.size))
  for block, tallies in blocks {
    counter.move_to(blocks, block, blocked)
    prove is_block(tallies, blocked, block)
    for nth, tally in reverse tallies {
      invariant are_runners(runners, blocked) and are_complete(runners, blocked, block)
      invariant every runner in runners {
        runner.block < block
          or (runner.block == block
            and any done in nth..tallies.size { tallies[done].id == runner.id })
      }

      invariant every done in nth..tallies.size {
        any runner in runners { runner.id == tallies[done].id and runner.block == block }
      }

      runners.push(Runner { block, id: tally.id, before: counter.counts[tally.id] })
    }
  }

  proof complete_runners_cover(runners, blocked, blocks.size)
  runners
}

// Replaces `kept` with the runners that reach their blocks' cutoffs. It gives up and returns false
// at half of them, so the lists that are in use are together shorter than the first.
internal fn keep_reaching(
  edit kept: List<Runner>,
  runners: [Runner],
  counts: [Size],
  cutoffs: [Tally],
  blocked: ProofOnly<BlockedContest>,
  first_row: ProofOnly<Size>,
  end_row: ProofOnly<Size>,
) -> Bool {
  proved require are_runners(runners, blocked) and cover(runners, blocked, first_row, end_row)
  proved require are_counts(counts, blocked, end_row) and are_cutoffs(cutoffs, blocked, first_row)
  claim if result {
    are_runners(kept, blocked) and cover(kept, blocked, first_row, end_row)
  }

  kept.clear()
  for nth, runner in runners {
    invariant every each in kept {
      any done in 0..nth { runners[done] == each }
    }

    if not runner.reaches(cutoffs[runner.block], counts) { continue }
    if kept.size >= runners.size / 2 { return false }
    kept.push(runner)
  }

  proof kept_runners_cover(runners, kept, cutoffs, blocked, first_row, end_row)
  true
}

// How often each ranked id occurs before the block `end`.
pub type Counter { pub readonly counts: List<Size>, end: Size }

pub spec fn Counter.is_for(self, blocked: BlockedContest) -> Bool {
  are_counts(@counts, blocked, @end)
}

pub fn Counter.new(id_count: Size, blocked: ProofOnly<BlockedContest>) -> Counter {
  claim if id_count == blocked.contest.is_ranked.size { result.is_for(blocked) }

  Counter { counts: List.filled(id_count, 0), end: 0 }
}

internal fn Counter.move_to(
  edit self,
  blocks: [List<Tally>],
  end: Size,
  blocked: ProofOnly<BlockedContest>,
) {
  proved require @is_for(blocked) and are_blocks(blocks, blocked)
  claim @is_for(blocked) and are_counts(@counts, blocked, end)

  while @end < end {
    tallies = blocks[@end]
    for nth, tally in tallies {
      invariant are_moved(@counts, blocked, @end, tallies, nth, @end + 1)

      @counts[tally.id] += tally.count
    }

    @end += 1
  }

  while @end > end {
    @end -= 1
    tallies = blocks[@end]
    for nth, tally in tallies {
      invariant are_moved(@counts, blocked, @end + 1, tallies, nth, @end)

      @counts[tally.id] -= tally.count
    }
  }
}
