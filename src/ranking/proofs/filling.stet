// Why the parts' rows make up the whole table.

part of filling

// These bytes start with the rows first_row..end_row.
pub spec fn has_rows(bytes: [u8], plan: TablePlan, first_row: Int, end_row: Int) -> Bool {
  opaque
  0 <= first_row <= end_row < plan.bounds.size and every row in first_row..end_row {
    start = plan.bounds[first_row]
    (from, to) = (plan.bounds[row] - start, plan.bounds[row + 1] - start)
    0 <= from <= to <= bytes.size and is_row(bytes[from..to], plan.width, plan.blocked, row)
  }
}

// Each of the first `count` parts has its rows.
spec fn has_parts(bytes: [u8], plan: TablePlan, cuts: [Int], count: Int) -> Bool {
  every number in 0..min(count, cuts.size - 1) {
    0 <= cuts[number] <= cuts[number + 1] < plan.bounds.size
      and 0 <= plan.bounds[cuts[number]] <= plan.bounds[cuts[number + 1]] <= bytes.size
      and has_rows(
        bytes[plan.bounds[cuts[number]]..plan.bounds[cuts[number + 1]]],
        plan,
        cuts[number],
        cuts[number + 1],
      )
  }
}

proof fn parts_join(plan: TablePlan, bytes: [u8], cuts: [Int], count: Int) {
  require 0 <= count < cuts.size, cuts[0] == 0, has_parts(bytes, plan, cuts, count)
  decreases count
  claim has_rows(bytes, plan, 0, cuts[count])

  if count > 0 { parts_join(plan, bytes, cuts, count - 1) }
}
