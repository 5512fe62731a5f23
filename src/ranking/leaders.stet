// The table that has the leaders and the total of every span of whole blocks.

import ../blocks { Span, entry_for, is_finest_table, smallest_block_size, spans_in }
import ../occurrences { Occurrences }
import ../packed { Packed, same_numbers, width_below }
import ./blocked_contest { BlockedContest }
import ./contest { Contest, entry_moves }
import ./filling { fill_table }
import ./rows { entry_at, is_row }
import ./table_plan { TablePlan }

part proofs/leaders

// Each entry is `slots` ids. There may be no id to spare for marking an empty slot, so one holds 0.
// That's harmless, since a query counts each id for itself.
pub type Leaders {
  pub readonly block_size: Int,
  pub readonly slots: Size,
  ids: Packed,
  totals: List<Size>,  // How many ranked items come before each block, and before their end.
}

// `is_ranked` says for each id whether it can be a leader.
pub fn Leaders.new(
  occurrences: Occurrences,
  is_ranked: [Bool],
  slots: Size,
  budget: Size,
) -> Leaders {
  require slots >= 1
  claim result.slots == slots and result.is_for(Contest { ids: occurrences.ids, is_ranked, slots })
  claim is_finest_table(
    result.block_size,
    result.byte_count(),
    occurrences.size(),
    slots * width_below(occurrences.id_count()),
    budget,
  )

  width = width_below(occurrences.id_count())
  block_size = smallest_block_size(occurrences.size(), slots * width, budget)
  plan = TablePlan(occurrences, is_ranked, slots, block_size)
  ids = Packed.of_bytes(fill_table(plan), width)
  totals = block_totals(occurrences, is_ranked, block_size, proof_only(plan.blocked.contest))
  leaders = Leaders { block_size, slots, ids, totals }
  proof rows_make_table(leaders, plan.bounds, plan.blocked)
  leaders
}

fn block_totals(
  occurrences: Occurrences,
  is_ranked: [Bool],
  block_size: Int,
  contest: ProofOnly<Contest>,
) -> List<Size> {
  proved require identical(contest.ids, occurrences.ids)
    and contest.is_ranked == is_ranked
    and block_size >= 1
  claim are_totals(result, contest, block_size)

  var totals: List<Size> = [0], total = 0
  for block in 0..occurrences.size() / block_size {
    invariant totals.size == block + 1 and total == contest.total_before(block * block_size)

    occurrences.for_each(block * block_size, (block + 1) * block_size, (position, id) => {
      invariant total == contest.total_before(position)

      total += Int(is_ranked[id])
    })

    totals.push(total)
  }

  totals
}

// Every span of whole blocks has a true entry and total.
pub spec fn Leaders.is_for(self, contest: Contest) -> Bool {
  opaque
  @slots == contest.slots
    and are_totals(@totals, contest, @block_size)
    and every end in 0..=contest.ids.size / @block_size {
      every first in 0..end {
        contest.is_entry(
          entry_at(@ids.all_bytes(), @ids.width, @slots, spans_in(end - 1) + first),
          first * @block_size,
          end * @block_size,
        )
      }
    }
}

spec fn are_totals(totals: [Size], contest: Contest, block_size: Int) -> Bool {
  block_size >= 1
    and totals.size == contest.ids.size / block_size + 1
    and every block, total in totals { total == contest.total_before(block * block_size) }
}

// Returns a span's leaders, and perhaps some zeros.
pub fn Leaders.ids_for(self, span: Span) -> List<Int> {
  claim every contest: Contest {
    if @is_for(contest) and span.end * @block_size <= contest.ids.size {
      contest.is_entry(result, span.first * @block_size, span.end * @block_size)
    }
  }

  start = entry_for(span) * @slots
  List.filled_by(@slots, slot => Int(@ids.get(start + slot)))
}

// Returns how many of a span's items are ranked.
pub fn Leaders.total_for(self, span: Span) -> Int {
  claim every contest: Contest {
    if @is_for(contest) {
      result
        == contest.total_before(span.end * @block_size)
          - contest.total_before(span.first * @block_size)
    }
  }

  @totals[span.end] - @totals[span.first]
}

pub fn Leaders.byte_count(self) -> Size { @ids.byte_count() }
