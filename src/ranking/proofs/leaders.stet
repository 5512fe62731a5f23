// Why each span's leaders are stored where a query looks for them.

part of leaders

proof fn rows_make_table(leaders: Leaders, bounds: [Int], blocked: BlockedContest) {
  spec contest = blocked.contest
  spec bytes = leaders.ids.all_bytes()
  spec width = leaders.ids.width
  spec slots = leaders.slots
  spec block_size = leaders.block_size

  require are_totals(leaders.totals, contest, block_size)
  require slots == contest.slots,
    block_size == blocked.block_size >= 1,
    bounds.size == contest.ids.size / block_size + 1
  require every row, bound in bounds { bound == slots * width * spans_in(row) }
  require every row in 0..bounds.size - 1 {
    0 <= bounds[row] <= bounds[row + 1] <= bytes.size
      and is_row(bytes[bounds[row]..bounds[row + 1]], width, blocked, row)
  }

  claim leaders.is_for(contest)

  prove every end in 0..bounds.size {
    every first in 0..end {
      contest.is_entry(
        entry_at(bytes, width, slots, spans_in(end - 1) + first),
        first * block_size,
        end * block_size,
      )
    }
  } by {
    prove blocked.edge(first) == first * block_size and blocked.edge(end) == end * block_size
    (row, start) = (bytes[bounds[end - 1]..bounds[end]], spans_in(end - 1))
    same_numbers(row, bytes, width, start * slots, end * slots)
    (entry, moved) =
      (entry_at(row, width, slots, first), entry_at(bytes, width, slots, start + first))
    entry_moves(contest, entry, moved, first * block_size, end * block_size)
  }
}
