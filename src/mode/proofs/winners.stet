// Why each winner is stored where a query looks for it.

part of winners

// A group's part has the winners of the spans that end with block `row` and start at `from` or
// later.
spec fn has_row(part: [u8], width: Width, grid: Grid, group: Int, row: Int, from: Int) -> Bool {
  every first in from..=row {
    index = spans_in(row) + first - spans_in(group * group_blocks)
    0 <= index < part.size / width and number_at(part, width, index) == grid.winner(first, row + 1)
  }
}

spec fn is_part(part: [u8], width: Width, grid: Grid, group: Int) -> Bool {
  opaque
  every row in group * group_blocks..min((group + 1) * group_blocks, grid.block_count) {
    has_row(part, width, grid, group, row, 0)
  }
}

proof fn row_is_stored(
  before: [u8],
  part: [u8],
  width: Width,
  grid: Grid,
  group: Size,
  row: Int,
  first: Int,
  ids: [Int],
) {
  spec at = spans_in(row) + first - spans_in(group * group_blocks)

  require row >= group * group_blocks,
    0 <= first <= row,
    ids.size == min(group_blocks, row + 1 - first),
    part.size == before.size
  require 0 <= at, at + ids.size <= part.size / width
  require every nth, id in ids { id == grid.winner(first + nth, row + 1) }
  require every index in at..at + ids.size { number_at(part, width, index) == ids[index - at] }
  require every index in 0..part.size / width {
    at <= index < at + ids.size or number_at(part, width, index) == number_at(before, width, index)
  }

  require has_row(before, width, grid, group, row, first + group_blocks)

  claim has_row(part, width, grid, group, row, first)
  claim every other: Size {
    every from: Size {
      if other != row and has_row(before, width, grid, group, other, from) {
        has_row(part, width, grid, group, other, from)
      }
    }
  }
}

proof fn parts_make_table(winners: Winners, bounds: [Int], grid: Grid) {
  spec bytes = winners.ids.all_bytes()
  spec width = winners.ids.width

  require grid.has_every_winner(), winners.block_size == grid.block_size, grid.block_size >= 1
  require grid.block_count == grid.ids.size / grid.block_size,
    bounds.size == grid.block_count.ceil_div(group_blocks) + 1
  require every group, bound in bounds {
    bound == width * spans_in(min(group * group_blocks, grid.block_count))
  }

  require every group in 0..bounds.size - 1 {
    0 <= bounds[group] <= bounds[group + 1] <= bytes.size
      and is_part(bytes[bounds[group]..bounds[group + 1]], width, grid, group)
  }

  claim winners.is_for(grid.ids)

  prove every end in 0..=grid.block_count {
    every first in 0..end {
      winners.ids.at(spans_in(end - 1) + first) == grid.winner(first, end)
    }
  } by {
    group = (end - 1) / group_blocks
    (part, start) = (bytes[bounds[group]..bounds[group + 1]], spans_in(group * group_blocks))
    unfold is_part(part, width, grid, group)
    index = spans_in(end - 1) + first - start
    prove 0 <= index < part.size / width
      and number_at(part, width, index) == grid.winner(first, end)
  }
}
