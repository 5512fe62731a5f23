// Why each span's leaders are stored where a query looks for them.

part of leaders

spec fn TablePlan.is_for(self, blocked: BlockedContest) -> Bool {
  @slots == blocked.contest.slots >= 1
    and @id_count == blocked.contest.is_ranked.size
    and are_blocks(@blocks, blocked)
    and are_bounds(@bounds, @blocks.size, @slots, @width)
}

spec fn are_bounds(bounds: [Int], row_count: Int, slots: Int, width: Int) -> Bool {
  bounds.size == row_count + 1
    and (every row in 0..row_count {
      bounds[row + 1] - bounds[row] == row_bytes(row, slots, width)
    })
    and every later in 0..bounds.size {
      every earlier in 0..later { bounds[earlier] <= bounds[later] }
    }
}

spec fn row_bytes(row: Int, slots: Int, width: Int) -> Int {
  opaque
  (row + 1) * slots * width
}

proof fn bounds_rise(bounds: [Int], slots: Size, width: Width) {
  require bounds.size >= 1, every row, bound in bounds { bound == slots * width * spans_in(row) }
  claim are_bounds(bounds, bounds.size - 1, slots, width) and bounds[0] == 0
}

// These bytes start with the rows first..end.
spec fn TablePlan.has_rows(
  self,
  bytes: [u8],
  blocked: BlockedContest,
  first: Int,
  end: Int,
) -> Bool {
  opaque
  0 <= first <= end < @bounds.size and every row in first..end {
    (from, to) = (@bounds[row] - @bounds[first], @bounds[row + 1] - @bounds[first])
    0 <= from <= to <= bytes.size and is_row(bytes[from..to], @width, blocked, row + 1)
  }
}

// The filler can go on to this row.
spec fn RowFiller.is_ready(self, blocked: BlockedContest, row: Int) -> Bool {
  @counter.is_for(blocked) and are_cutoffs(@cutoffs, blocked, row)
}

// Each part of the table has its rows.
spec fn TablePlan.has_parts(
  self,
  bytes: [u8],
  blocked: BlockedContest,
  cuts: [Int],
  end: Int,
) -> Bool {
  every number in 0..min(end, cuts.size - 1) {
    0 <= cuts[number] <= cuts[number + 1] < @bounds.size
      and 0 <= @bounds[cuts[number]] <= @bounds[cuts[number + 1]] <= bytes.size
      and @has_rows(
        bytes[@bounds[cuts[number]]..@bounds[cuts[number + 1]]],
        blocked,
        cuts[number],
        cuts[number + 1],
      )
  }
}

proof fn parts_join(plan: TablePlan, bytes: [u8], blocked: BlockedContest, cuts: [Int], end: Int) {
  require are_bounds(plan.bounds, plan.blocks.size, plan.slots, plan.width),
    plan.bounds.size >= 1,
    plan.bounds[0] == 0
  require 0 <= end < cuts.size, cuts[0] == 0, plan.has_parts(bytes, blocked, cuts, end)
  decreases end
  claim plan.has_rows(bytes, blocked, 0, cuts[end])

  if end > 0 { parts_join(plan, bytes, blocked, cuts, end - 1) }
}

proof fn rows_make_table(leaders: Leaders, bounds: [Int], blocked: BlockedContest) {
  spec contest = blocked.contest
  spec bytes = leaders.ids.all_bytes()
  spec width = leaders.ids.width
  spec slots = leaders.slots
  spec block_size = leaders.block_size

  require are_totals(leaders.totals, contest, block_size)
  require slots == contest.slots,
    block_size == blocked.block_size >= 1,
    bounds.size == contest.ids.size / block_size + 1
  require every row, bound in bounds { bound == slots * width * spans_in(row) }
  require every row in 0..bounds.size - 1 {
    0 <= bounds[row] <= bounds[row + 1] <= bytes.size
      and is_row(bytes[bounds[row]..bounds[row + 1]], width, blocked, row + 1)
  }

  claim leaders.is_for(contest)

  prove every end in 0..bounds.size {
    every first in 0..end {
      contest.is_entry(
        entry_at(bytes, width, slots, spans_in(end - 1) + first),
        first * block_size,
        end * block_size,
      )
    }
  } by {
    prove blocked.edge(first) == first * block_size and blocked.edge(end) == end * block_size
    (row, start) = (bytes[bounds[end - 1]..bounds[end]], spans_in(end - 1))
    same_numbers(row, bytes, width, start * slots, end * slots)
    (entry, moved) =
      (entry_at(row, width, slots, first), entry_at(bytes, width, slots, start + first))
    entry_moves(contest, entry, moved, first * block_size, end * block_size)
  }
}
