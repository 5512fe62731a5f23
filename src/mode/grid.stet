// What the claims mean by a contender's counts in blocks, and by the best contender of a span. None
// of it is ever built.

import ../counts { is_winner, times_before }
import ../packed { Packed }
import ../tally { Tally }

// A sequence that's cut into blocks, and the values that can win a span of them.
pub spec data Grid { ids: Packed, block_size: Int, block_count: Int, contenders: List<Tally> }

// How often a contender occurs before a block.
pub spec fn Grid.before(self, contender: Int, block: Int) -> Int {
  opaque
  if not 0 <= contender < @contenders.size { return 0 }
  times_before(@ids, @contenders[contender].id, min(block, @block_count) * max(@block_size, 0))
}

// How often it occurs in the blocks first..end.
pub spec fn Grid.count(self, contender: Int, first: Int, end: Int) -> Int {
  @before(contender, end) - @before(contender, first)
}

pub proof fn grid_counts_grow(grid: Grid, contender: Int, first: Int, end: Int) {
  about grid.before(contender, first), grid.before(contender, end)
  claim if first <= end { grid.before(contender, first) <= grid.before(contender, end) }
}

// The contender that's commonest in the blocks first..end. A tie goes to the lowest.
pub spec fn Grid.best(self, first: Int, end: Int) -> Int {
  opaque

  claim result >= 0 and (@contenders.size == 0 or result < @contenders.size)
  claim every other in 0..@contenders.size {
    @count(other, first, end) < @count(result, first, end) + Int(other >= result)
  }

  var best = 0
  for contender in 0..@contenders.size {
    invariant 0 <= best <= max(contender - 1, 0)
    invariant every other in 0..contender {
      @count(other, first, end) < @count(best, first, end) + Int(other >= best)
    }

    if @count(contender, first, end) > @count(best, first, end) { best = contender }
  }

  best
}

pub spec fn Grid.winner(self, first: Int, end: Int) -> Int {
  if @contenders.size == 0 { 0 } else { @contenders[@best(first, end)].id }
}

// The best contender of each span is the best of all the values.
pub spec fn Grid.has_every_winner(self) -> Bool {
  opaque
  every end in 0..=@block_count {
    every first in 0..end {
      @contenders.size > 0
        and is_winner(@ids, @winner(first, end), first * @block_size, end * @block_size)
    }
  }
}

// No contender occurs in a span more often than its tally says.
pub spec fn Grid.has_totals(self) -> Bool {
  every contender, tally in @contenders {
    every block in 0..=@block_count { 0 <= @before(contender, block) <= tally.count }
  }
}
