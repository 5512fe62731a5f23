// Why the runners include every leader, however often they're narrowed.

part of runners

// These are the true tallies of all the ranked ids in a block.
spec fn is_block(tallies: [Tally], blocked: BlockedContest, block: Int) -> Bool {
  have_different_ids(tallies)
    and (every tally in tallies {
      blocked.contest.has(tally.id)
        and tally.count == blocked.count(tally.id, block, block + 1) >= 1
    })
    and every id: Size {
      not blocked.contest.has(id)
        or blocked.count(id, block, block + 1) == 0
        or any tally in tallies { tally.id == id }
    }
}

pub spec fn are_blocks(blocks: [List<Tally>], blocked: BlockedContest) -> Bool {
  opaque
  every block, tallies in blocks { is_block(tallies, blocked, block) }
}

// Each ranked id has its count before a block.
pub spec fn are_counts(counts: [Size], blocked: BlockedContest, end: Int) -> Bool {
  counts.size == blocked.contest.is_ranked.size and every id, count in counts {
    not blocked.contest.has(id) or count == blocked.before(id, end)
  }
}

// The same, but before the block `other` for the ids of these tallies.
spec fn are_moved(
  counts: [Size],
  blocked: BlockedContest,
  end: Int,
  tallies: [Tally],
  done: Int,
  other: Int,
) -> Bool {
  counts.size == blocked.contest.is_ranked.size and every id, count in counts {
    not blocked.contest.has(id)
      or count
        == if any nth in 0..min(done, tallies.size) { tallies[nth].id == id } {
          blocked.before(id, other)
        } else {
          blocked.before(id, end)
        }
  }
}

pub spec fn Runner.is_for(self, blocked: BlockedContest) -> Bool {
  blocked.contest.has(@id)
    and @before == blocked.before(@id, @block) < blocked.before(@id, @block + 1)
}

spec fn Runner.precedes(self, other: Runner) -> Bool {
  @block < other.block or (@block == other.block and @id != other.id)
}

// The runners are true and in the order of their blocks, and none comes twice.
pub spec fn are_runners(runners: [Runner], blocked: BlockedContest) -> Bool {
  every nth, runner in runners {
    runner.is_for(blocked) and every earlier in 0..nth { runners[earlier].precedes(runner) }
  }
}

// There's a runner for the first of the blocks first..end that has this id.
pub spec fn has_runner(
  runners: [Runner],
  blocked: BlockedContest,
  id: Int,
  first: Int,
  end: Int,
) -> Bool {
  any runner in runners {
    runner.id == id and first <= runner.block < end and runner.before == blocked.before(id, first)
  }
}

// Each id that can lead a span of the rows first_row..end_row has a runner in that span.
pub spec fn cover(
  runners: [Runner],
  blocked: BlockedContest,
  first_row: Int,
  end_row: Int,
) -> Bool {
  opaque
  every end in first_row + 1..=end_row {
    every first in 0..end {
      every id: Size {
        not blocked.can_lead(id, first, end) or has_runner(runners, blocked, id, first, end)
      }
    }
  }
}

pub spec fn are_cutoffs(cutoffs: [Tally], blocked: BlockedContest, end: Int) -> Bool {
  every first, cutoff in cutoffs { blocked.is_cutoff(cutoff, first, end) }
}

// Each ranked id has a runner in each block before `end` that it's in.
spec fn are_complete(runners: [Runner], blocked: BlockedContest, end: Int) -> Bool {
  every block in 0..end {
    every id: Size {
      not blocked.contest.has(id)
        or blocked.count(id, block, block + 1) == 0
        or any runner in runners { runner.id == id and runner.block == block }
    }
  }
}

proof fn finds_runner(
  runners: [Runner],
  blocked: BlockedContest,
  block_count: Int,
  id: Size,
  first: Int,
  end: Int,
) {
  require are_runners(runners, blocked), are_complete(runners, blocked, block_count)
  require 0 <= first <= end <= block_count,
    blocked.contest.has(id),
    blocked.count(id, first, end) >= 1
  decreases end - first
  claim has_runner(runners, blocked, id, first, end)

  if blocked.count(id, first, first + 1) == 0 {
    finds_runner(runners, blocked, block_count, id, first + 1, end)
  }
}

proof fn complete_runners_cover(runners: [Runner], blocked: BlockedContest, block_count: Int) {
  require are_runners(runners, blocked), are_complete(runners, blocked, block_count)
  claim cover(runners, blocked, 0, block_count)

  prove every end in 1..=block_count {
    every first in 0..end {
      every id: Size {
        if blocked.can_lead(id, first, end) { has_runner(runners, blocked, id, first, end) }
      }
    }
  } by {
    finds_runner(runners, blocked, block_count, id, first, end)
  }
}

// The rows before end_row need no runner from that block on.
pub proof fn early_runners_cover(
  all: [Runner],
  runners: [Runner],
  blocked: BlockedContest,
  first_row: Int,
  end_row: Int,
) {
  require cover(all, blocked, first_row, end_row)
  require every runner in all { runner.block >= end_row or runners.has(runner) }
  claim cover(runners, blocked, first_row, end_row)
}

proof fn kept_runners_cover(
  runners: [Runner],
  kept: [Runner],
  cutoffs: [Tally],
  blocked: BlockedContest,
  first_row: Size,
  end_row: Size,
) {
  require are_runners(runners, blocked),
    cover(runners, blocked, first_row, end_row),
    are_cutoffs(cutoffs, blocked, first_row)
  require every runner in runners {
    runner.block < cutoffs.size
      and (kept.has(runner)
        or blocked.before(runner.id, end_row) - runner.before
          < cutoffs[runner.block].count + Int(cutoffs[runner.block].id < runner.id))
  }

  claim cover(kept, blocked, first_row, end_row)

  prove every end in first_row + 1..=end_row {
    every first in 0..end {
      every id: Size {
        if blocked.can_lead(id, first, end) { has_runner(kept, blocked, id, first, end) }
      }
    }
  } by {
    runner = runner_for(runners, blocked, id, first, end, first_row, end_row)
    leader_reaches(blocked, cutoffs[runner.block], runner.block, first_row, id, first, end)
  }
}

// Finds the runner of an id that can lead a span.
pub spec fn runner_for(
  runners: [Runner],
  blocked: BlockedContest,
  id: Size,
  first: Int,
  end: Int,
  first_row: Int,
  end_row: Int,
) -> Runner {
  opaque

  require cover(runners, blocked, first_row, end_row),
    first_row < end <= end_row,
    0 <= first < end,
    blocked.can_lead(id, first, end)
  claim runners.has(result)
    and result.id == id
    and first <= result.block < end
    and result.before == blocked.before(id, first)

  runners.first_where(
    runner => runner.id == id
      and first <= runner.block < end
      and runner.before == blocked.before(id, first)
  ) else Runner { block: 0, id, before: 0 }
}
