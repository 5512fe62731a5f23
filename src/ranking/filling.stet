// Fills a ranking's table. Its rows are cut into parts for the cores, and each part into ever
// shorter runs of rows, which need ever fewer runners. rows.stet then fills each row.

import parallel
import ./rows { RowFiller, is_row }
import ./runners { Runner, are_runners, cover, early_runners_cover }
import ./table_plan { TablePlan }

part proofs/filling

// Each part of the table has its own scratch space, and can have its own core.
const most_parts = 32

// Narrowing the runners costs about as much as a row, so it's done for at least this many rows.
// Those are then cut into this many runs.
const fan_out = 8

// Returns the table's bytes.
internal fn fill_table(plan: TablePlan) -> List<u8> {
  proved require plan.has_all_runners()
  claim result.size == plan.bounds[plan.row_count()] and has_rows(result, plan, 0, plan.row_count())

  cuts = cut_rows(plan.row_count())
  starts = cuts.map(row => plan.bounds[row])
  var bytes = List.filled(plan.bounds[plan.row_count()], u8(0))
  parallel.parts(edit bytes, starts, (number, edit part) => {
    invariant every done in 0..number {
      0 <= starts[done] <= starts[done + 1] <= starts[number]
        and has_rows(bytes[starts[done]..starts[done + 1]], plan, cuts[done], cuts[done + 1])
    }

    fill_part(edit part, plan, cuts[number], cuts[number + 1])
  })

  proof parts_join(plan, bytes, cuts, cuts.size - 1)
  bytes
}

// Returns each part's first row, and then the number of rows.
fn cut_rows(row_count: Size) -> List<Int> {
  claim result.size >= 1 and result[0] == 0 and result[result.size - 1] == row_count
  claim every number in 0..result.size - 1 { 0 <= result[number] < result[number + 1] <= row_count }

  // Starting a part costs about as much as a row, so even a small table has several rows in each.
  part_size = max(row_count.ceil_div(most_parts), (row_count + 1).isqrt())
  List.filled_by(row_count.ceil_div(part_size) + 1, number => min(number * part_size, row_count))
}

// Fills the bytes of the rows first_row..end_row, with scratch space of its own.
fn fill_part(edit bytes: [u8], plan: TablePlan, first_row: Size, end_row: Size) {
  proved require plan.has_all_runners() and first_row < end_row <= plan.row_count()
  proved require bytes.size == plan.bounds[end_row] - plan.bounds[first_row]
  claim has_rows(bytes, plan, first_row, end_row)

  // No runner can be ruled out until one row has set the cutoffs.
  var filler = RowFiller(plan, end_row), kept = List<Runner>()
  second_row = first_row + 1
  middle = plan.byte_count(first_row, second_row)
  fill_rows(edit bytes[..middle], edit filler, plan.runners, first_row, second_row, edit kept)
  fill_rows(edit bytes[middle..], edit filler, plan.runners, second_row, end_row, edit kept)
}

// Fills the bytes of the rows first_row..end_row in order, from runners that cover those rows.
// `kept` is room for narrowing them.
fn fill_rows(
  edit bytes: [u8],
  edit filler: RowFiller,
  all: [Runner],
  first_row: Size,
  end_row: Size,
  edit kept: List<Runner>,
) {
  spec plan = old filler.plan
  proved require first_row <= end_row <= plan.row_count()
    and bytes.size == plan.bounds[end_row] - plan.bounds[first_row]
  proved require filler.is_ready(first_row)
    and are_runners(all, plan.blocked)
    and cover(all, plan.blocked, first_row, end_row)
  decreases end_row - first_row
  claim identical(filler.plan, plan) and filler.is_ready(end_row)
  claim has_rows(bytes, plan, first_row, end_row)

  runners = all[..all.partition_point(runner => runner.block < end_row)]
  proof early_runners_cover(all, runners, plan.blocked, first_row, end_row)
  row_count = end_row - first_row
  if row_count == 1 { return filler.fill(edit bytes, runners, first_row) }

  is_narrowed = row_count >= fan_out and filler.narrow(edit kept, runners, first_row, end_row)
  left = if is_narrowed { kept[..] } else { runners }
  var spare = List<Runner>(), row = first_row
  while row < end_row {
    // The runs go in order, so each is narrowed by the cutoffs of the row just before it.
    invariant first_row <= row <= end_row
      and identical(filler.plan, plan)
      and filler.is_ready(row)
      and has_rows(bytes, plan, first_row, row)

    next_row = min(row + row_count.ceil_div(fan_out), end_row)
    (from, to) =
      (filler.plan.byte_count(first_row, row), filler.plan.byte_count(first_row, next_row))
    fill_rows(edit bytes[from..to], edit filler, left, row, next_row, edit spare)
    row = next_row
  }
}
