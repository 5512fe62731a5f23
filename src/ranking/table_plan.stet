// What every core reads as it fills a ranking's table.
//
// The table is a triangle. Row n has the spans whose last block is n, so their `end` is n + 1.

import ../blocks { span_count, spans_in, table_bytes_for }
import ../occurrences { Occurrences }
import ../packed { Width, width_below }
import ../tally { Tally }
import ./blocked_contest { BlockedContest }
import ./contest { Contest }
import ./runners { Runner, are_blocks, are_runners, cover, list_runners, tally_blocks }

pub type TablePlan {
  pub readonly width: Width,
  pub readonly slots: Size,
  pub readonly id_count: Size,
  pub readonly blocks: List<List<Tally>>,
  pub readonly runners: List<Runner>,
  pub readonly bounds: List<Int>,  // A row takes the bytes bounds[row]..bounds[row + 1].
  pub readonly blocked: ProofOnly<BlockedContest>,
}
  claim @slots == @blocked.contest.slots >= 1 and @id_count == @blocked.contest.is_ranked.size
  claim are_blocks(@blocks, @blocked)
  claim are_bounds(@bounds, @blocks.size, @slots, @width) and @bounds[0] == 0

internal fn TablePlan.new(
  occurrences: Occurrences,
  is_ranked: [Bool],
  slots: Size,
  block_size: Size,
) -> TablePlan {
  spec contest = Contest { ids: occurrences.ids, is_ranked, slots }
  proved require slots >= 1 and block_size >= 1
  claim identical(result.blocked, BlockedContest { contest, block_size })
  claim result.has_all_runners() and result.row_count() == occurrences.size() / block_size
  claim result.width == width_below(occurrences.id_count())
  claim every row, bound in result.bounds { bound == slots * result.width * spans_in(row) }
  claim result.bounds[result.row_count()]
    == table_bytes_for(occurrences.size(), block_size, slots * result.width)

  blocked: ProofOnly<BlockedContest> = proof_only(BlockedContest { contest, block_size })
  blocks = tally_blocks(occurrences, is_ranked, block_size, blocked)
  runners = list_runners(blocks, is_ranked.size, blocked)
  width = width_below(occurrences.id_count())
  bounds = List.filled_by(blocks.size + 1, row => slots * width * span_count(row))
  proof bounds_rise(bounds, slots, width)
  TablePlan { width, slots, id_count: is_ranked.size, blocks, runners, bounds, blocked }
}

pub fn TablePlan.row_count(self) -> Size { @blocks.size }

// How many bytes the rows first_row..end_row take.
pub fn TablePlan.byte_count(self, first_row: Size, end_row: Size) -> Int {
  @bounds[end_row] - @bounds[first_row]
}

// Each id that can lead a span of any row has a runner.
pub spec fn TablePlan.has_all_runners(self) -> Bool {
  are_runners(@runners, @blocked) and cover(@runners, @blocked, 0, @blocks.size)
}

spec fn are_bounds(bounds: [Int], row_count: Int, slots: Int, width: Int) -> Bool {
  bounds.size == row_count + 1
    and (every row in 0..row_count {
      bounds[row + 1] - bounds[row] == row_bytes(row, slots, width)
    })
    and every later in 0..bounds.size {
      every earlier in 0..later { bounds[earlier] <= bounds[later] }
    }
}

pub spec fn row_bytes(row: Int, slots: Int, width: Int) -> Int {
  opaque
  (row + 1) * slots * width
}

proof fn bounds_rise(bounds: [Int], slots: Size, width: Width) {
  require bounds.size >= 1, every row, bound in bounds { bound == slots * width * spans_in(row) }
  claim are_bounds(bounds, bounds.size - 1, slots, width) and bounds[0] == 0
}
