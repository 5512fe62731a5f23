// The values that might lead a ranking's spans, block by block.
//
// As a span grows backward, only a value of the block that it gains can join its leaders, and few
// do. What it takes to lead, the cutoff, only rises as a span grows. So if a value falls short of
// one row's cutoff, even with all its occurrences up to a later row, the rows between needn't try
// it.

import parallel
import ./occurrences { Occurrences }
import ./tally { Tally }

// A ranked id that's in a block, and how often it occurs before that block.
pub data Runner { block: Size, id: Size, before: Size }

// Its tally in a span that starts with its block. `counts` are those up to the span's end.
pub inline fn Runner.tally(self, counts: [Size]) -> Tally {
  Tally { id: @id, count: counts[@id] - @before }
}

// Whether the cutoff doesn't beat that tally. It takes one branch, since near ties are common.
pub inline fn Runner.reaches(self, cutoff: Tally, counts: [Size]) -> Bool {
  counts[@id] - @before >= cutoff.count + Int(cutoff.id < @id)
}

// Tallies the ranked ids in each block, best first.
internal fn tally_blocks(
  occurrences: Occurrences,
  is_ranked: [Bool],
  block_size: Int,
) -> List<List<Tally>> {
  parallel.filled_by(occurrences.size() / block_size, block => {
    occurrences.scan_frequent(block * block_size, (block + 1) * block_size, 1)
      .filter(tally => is_ranked[tally.id])
  })
}

// Lists a runner for each of the blocks' tallies. They're read backward, so a block's best come
// last, and then soon turn the rest away.
internal fn list_runners(blocks: [List<Tally>], id_count: Size) -> List<Runner> {
  var runners = List<Runner>(), counter = Counter(id_count)
  runners.reserve_exact(blocks.sum(tallies => tallies.size))
  for block, tallies in blocks {
    counter.move_to(blocks, block)
    for tally in reverse tallies {
      runners.push(Runner { block, id: tally.id, before: counter.counts[tally.id] })
    }
  }

  runners
}

// Replaces `kept` with the runners that reach their blocks' cutoffs. It gives up and returns false
// at half of them, so the lists that are in use are together shorter than the first.
internal fn narrow(
  edit kept: List<Runner>,
  runners: [Runner],
  counts: [Size],
  cutoffs: [Tally],
) -> Bool {
  kept.clear()
  for runner in runners {
    if not runner.reaches(cutoffs[runner.block], counts) { continue }
    if kept.size >= runners.size / 2 { return false }
    kept.push(runner)
  }

  true
}

// How often each ranked id occurs before the block `end`.
pub type Counter { pub readonly counts: List<Size>, end: Size }

pub fn Counter.new(id_count: Size) -> Counter {
  Counter { counts: List.filled(id_count, 0), end: 0 }
}

internal fn Counter.move_to(edit self, blocks: [List<Tally>], end: Size) {
  while @end < end {
    for tally in blocks[@end] { @counts[tally.id] += tally.count }
    @end += 1
  }

  while @end > end {
    @end -= 1
    for tally in blocks[@end] { @counts[tally.id] -= tally.count }
  }
}
