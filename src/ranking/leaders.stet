// The table that has the leaders and the total of every span of whole blocks.

import parallel
import ../blocks {
  Span, entry_for, is_finest_table, smallest_block_size, span_count, spans_in, table_bytes_for,
}
import ../occurrences { Occurrences }
import ../packed { Packed, Width, same_numbers, width_below }
import ../tally { Tally }
import ./blocked_contest { BlockedContest }
import ./contest { Contest, entry_moves }
import ./rows { are_for_row, entry_at, fill_row, fill_single_row, is_row }
import ./runners {
  Counter, Runner, are_blocks, are_cutoffs, are_runners, cover, early_runners_cover, list_runners,
  narrow, tally_blocks,
}

part proofs/leaders

// Each part of the table has its own scratch space, and can have its own core.
const most_parts = 32

// Narrowing the runners costs about as much as a row, so it's done for at least this many rows.
// Those are then cut into this many runs.
const fan_out = 8

// Each entry is `slots` ids. There may be no id to spare for marking an empty slot, so one holds 0.
// That's harmless, since a query counts each id for itself.
pub type Leaders {
  pub readonly block_size: Int,
  pub readonly slots: Size,
  ids: Packed,
  totals: List<Size>,  // How many ranked items come before each block, and before their end.
}

// `is_ranked` says for each id whether it can be a leader.
pub fn Leaders.new(
  occurrences: Occurrences,
  is_ranked: [Bool],
  slots: Size,
  budget: Size,
) -> Leaders {
  require slots >= 1
  claim result.slots == slots and result.is_for(Contest { ids: occurrences.ids, is_ranked, slots })
  claim is_finest_table(
    result.block_size,
    result.byte_count(),
    occurrences.size(),
    slots * width_below(occurrences.id_count()),
    budget,
  )

  width = width_below(occurrences.id_count())
  entry_bytes = slots * width
  block_size = smallest_block_size(occurrences.size(), entry_bytes, budget)
  block_count = occurrences.size() / block_size
  blocked: ProofOnly<BlockedContest> = proof_only(
    BlockedContest { contest: Contest { ids: occurrences.ids, is_ranked, slots }, block_size }
  )
  blocks = tally_blocks(occurrences, is_ranked, block_size, blocked)
  runners = list_runners(blocks, is_ranked.size, blocked)
  bounds = List.filled_by(block_count + 1, row => entry_bytes * span_count(row))
  proof bounds_rise(bounds, slots, width)
  plan = TablePlan { width, slots, id_count: is_ranked.size, blocks, bounds }

  // Starting a part costs about as much as a row, so even a small table has several rows in each.
  part_size = max(block_count.ceil_div(most_parts), (block_count + 1).isqrt())
  cuts = List.filled_by(block_count.ceil_div(part_size) + 1, number => {
    min(number * part_size, block_count)
  })

  prove cuts[0] == 0 and cuts[cuts.size - 1] == block_count
  prove every number in 0..cuts.size - 1 { 0 <= cuts[number] < cuts[number + 1] <= block_count }
  prove plan.bounds[block_count]
      == table_bytes_for(occurrences.size(), block_size, entry_bytes) by {
    unfold spans_in(block_count)
  }

  var bytes = List.filled(plan.bounds[block_count], u8(0))
  starts = cuts.map(row => plan.bounds[row])
  parallel.parts(edit bytes, starts, (number, edit part) => {
    invariant every done in 0..number {
      0 <= starts[done] <= starts[done + 1] <= starts[number]
        and plan.has_rows(
          bytes[starts[done]..starts[done + 1]],
          blocked,
          cuts[done],
          cuts[done + 1],
        )
    }

    fill_part(edit part, plan, runners, cuts[number], cuts[number + 1], blocked)
  })

  proof parts_join(plan, bytes, blocked, cuts, cuts.size - 1)
  totals = block_totals(occurrences, is_ranked, block_size, proof_only(blocked.contest))
  leaders = Leaders { block_size, slots, ids: Packed.of_bytes(bytes, width), totals }
  proof rows_make_table(leaders, plan.bounds, blocked)
  leaders
}

fn block_totals(
  occurrences: Occurrences,
  is_ranked: [Bool],
  block_size: Int,
  contest: ProofOnly<Contest>,
) -> List<Size> {
  proved require identical(contest.ids, occurrences.ids)
    and contest.is_ranked == is_ranked
    and block_size >= 1
  claim are_totals(result, contest, block_size)

  var totals: List<Size> = [0], total = 0
  for block in 0..occurrences.size() / block_size {
    invariant totals.size == block + 1 and total == contest.total_before(block * block_size)

    occurrences.for_each(block * block_size, (block + 1) * block_size, (position, id) => {
      invariant total == contest.total_before(position)

      total += Int(is_ranked[id])
    })

    totals.push(total)
  }

  totals
}

// What every part of the build reads. A row of the table has the spans that end with one block, and
// takes the bytes bounds[row]..bounds[row + 1].
type TablePlan {
  width: Width,
  slots: Size,
  id_count: Size,
  blocks: List<List<Tally>>,
  bounds: List<Int>,
}

// One part's scratch space. A block's cutoff is that of the latest span that started with it.
type RowFiller { counter: Counter, offers: List<Size>, cutoffs: List<Tally> }

// Fills the rows first..end.
fn fill_part(
  edit part: [u8],
  plan: TablePlan,
  runners: [Runner],
  first: Size,
  end: Size,
  blocked: ProofOnly<BlockedContest>,
) {
  proved require plan.is_for(blocked)
    and first < end <= plan.blocks.size
    and part.size == plan.bounds[end] - plan.bounds[first]
  proved require are_runners(runners, blocked) and cover(runners, blocked, 0, plan.blocks.size)
  claim plan.has_rows(part, blocked, first, end)

  var kept = List<Runner>()
  var filler = RowFiller {
    counter: Counter(plan.id_count, blocked),
    offers: List.filled(plan.id_count, 0),
    cutoffs: List.filled(end, Tally { id: 0, count: 0 }),
  }

  // No runner can be ruled out until one row has set the cutoffs.
  middle = plan.bounds[first + 1] - plan.bounds[first]
  filler.fill_rows(edit part[..middle], plan, runners, first, first + 1, edit kept, blocked)
  filler.fill_rows(edit part[middle..], plan, runners, first + 1, end, edit kept, blocked)
}

// Fills the rows first..end in order, narrowing the runners for ever shorter runs of them. `kept`
// is scratch space.
fn RowFiller.fill_rows(
  edit self,
  edit rows: [u8],
  plan: TablePlan,
  all: [Runner],
  first: Size,
  end: Size,
  edit kept: List<Runner>,
  blocked: ProofOnly<BlockedContest>,
) {
  proved require plan.is_for(blocked)
    and first <= end <= plan.blocks.size
    and rows.size == plan.bounds[end] - plan.bounds[first]
  proved require @is_ready(blocked, first)
    and are_runners(all, blocked)
    and cover(all, blocked, first, end)
  decreases end - first
  claim @is_ready(blocked, end) and plan.has_rows(rows, blocked, first, end)

  runners = all[..all.partition_point(runner => runner.block < end)]
  proof early_runners_cover(all, runners, blocked, first, end)
  @counter.move_to(plan.blocks, end, blocked)
  if end - first == 1 { return @fill_row(edit rows, plan, runners, end, blocked) }

  is_narrowed = end - first >= fan_out
    and narrow(
      edit kept,
      runners,
      @counter.counts,
      @cutoffs,
      blocked,
      proof_only(first),
      proof_only(end),
    )
  left = if is_narrowed { kept[..] } else { runners }
  var spare = List<Runner>(), start = first
  while start < end {
    // The runs go in order, so each is narrowed by the cutoffs of the row just before it.
    invariant first <= start <= end
      and @is_ready(blocked, start)
      and plan.has_rows(rows, blocked, first, start)

    stop = min(start + (end - first).ceil_div(fan_out), end)
    (from, to) = (plan.bounds[start] - plan.bounds[first], plan.bounds[stop] - plan.bounds[first])
    @fill_rows(edit rows[from..to], plan, left, start, stop, edit spare, blocked)
    start = stop
  }
}

// Fills the row of the spans that end before the block `end`.
fn RowFiller.fill_row(
  edit self,
  edit row: [u8],
  plan: TablePlan,
  runners: [Runner],
  end: Size,
  blocked: ProofOnly<BlockedContest>,
) {
  proved require plan.slots == blocked.contest.slots
    and row.size == row_bytes(end - 1, plan.slots, plan.width)
  proved require @is_ready(blocked, end - 1) and are_for_row(runners, @counter.counts, blocked, end)
  claim @is_ready(blocked, end) and is_row(row, plan.width, blocked, end)

  edit cutoffs = @cutoffs[..end]
  if plan.slots == 1 {
    fill_single_row(edit row, plan.width, runners, @counter.counts, edit cutoffs, blocked)
  } else {
    fill_row(
      edit row,
      plan.width,
      plan.slots,
      runners,
      @counter.counts,
      edit @offers,
      edit cutoffs,
      blocked,
    )
  }
}

// Every span of whole blocks has a true entry and total.
pub spec fn Leaders.is_for(self, contest: Contest) -> Bool {
  opaque
  @slots == contest.slots
    and are_totals(@totals, contest, @block_size)
    and every end in 0..=contest.ids.size / @block_size {
      every first in 0..end {
        contest.is_entry(
          entry_at(@ids.all_bytes(), @ids.width, @slots, spans_in(end - 1) + first),
          first * @block_size,
          end * @block_size,
        )
      }
    }
}

spec fn are_totals(totals: [Size], contest: Contest, block_size: Int) -> Bool {
  block_size >= 1
    and totals.size == contest.ids.size / block_size + 1
    and every block, total in totals { total == contest.total_before(block * block_size) }
}

// Returns a span's leaders, and perhaps some zeros.
pub fn Leaders.ids_for(self, span: Span) -> List<Int> {
  claim every contest: Contest {
    if @is_for(contest) and span.end * @block_size <= contest.ids.size {
      contest.is_entry(result, span.first * @block_size, span.end * @block_size)
    }
  }

  start = entry_for(span) * @slots
  List.filled_by(@slots, slot => Int(@ids.get(start + slot)))
}

// Returns how many of a span's items are ranked.
pub fn Leaders.total_for(self, span: Span) -> Int {
  claim every contest: Contest {
    if @is_for(contest) {
      result
        == contest.total_before(span.end * @block_size)
          - contest.total_before(span.first * @block_size)
    }
  }

  @totals[span.end] - @totals[span.first]
}

pub fn Leaders.byte_count(self) -> Size { @ids.byte_count() }
