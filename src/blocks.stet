// How a sequence is cut into blocks, and how a range falls across them. Items after the last whole
// block belong to no block.

// The bytes in a table that has one entry for each span of one or more whole blocks.
pub spec fn table_bytes_for(item_count: Int, block_size: Int, entry_bytes: Int) -> Int {
  block_count = if block_size >= 1 { item_count / block_size } else { 0 }
  block_count * (block_count + 1) / 2 * entry_bytes
}

// A table has an entry for every span and fits the budget, and with smaller blocks it wouldn't.
pub spec fn is_finest_table(
  block_size: Int,
  byte_count: Int,
  item_count: Int,
  entry_bytes: Int,
  budget: Int,
) -> Bool {
  block_size >= 1
    and byte_count == table_bytes_for(item_count, block_size, entry_bytes)
    and byte_count <= budget
    and every smaller in 1..block_size {
      table_bytes_for(item_count, smaller, entry_bytes) > budget
    }
}

// There's always an answer, since a block that's longer than the sequence needs no table.
pub fn smallest_block_size(item_count: Size, entry_bytes: Int, budget: Size) -> Int {
  require entry_bytes >= 1
  claim result >= 1 and table_bytes_for(item_count, result, entry_bytes) <= budget
  claim every smaller in 1..result { table_bytes_for(item_count, smaller, entry_bytes) > budget }

  too_many = most_blocks(budget / entry_bytes) + 1
  proof small_blocks_overflow(item_count, entry_bytes, budget, too_many)
  item_count / too_many + 1
}

// If some number of blocks is too many for the budget, no block size fits that makes as many.
proof fn small_blocks_overflow(item_count: Size, entry_bytes: Int, budget: Size, too_many: Int) {
  require entry_bytes >= 1, too_many >= 1, too_many * (too_many + 1) / 2 > budget / entry_bytes
  claim every size in 1..=item_count / too_many {
    table_bytes_for(item_count, size, entry_bytes) > budget
  } by {
    count = item_count / size
    prove count >= too_many
  }
}

// Returns the most blocks whose spans fit in this many entries.
fn most_blocks(entries: Size) -> Size {
  claim result * (result + 1) / 2 <= entries < (result + 1) * (result + 2) / 2

  ((8 * entries + 1).isqrt() - 1) / 2
}

// The blocks from first up to, but not including, end.
pub data Span { first: Size, end: Size }

// A range from..to is a span of whole blocks between two ragged ends, from..left_end and
// right_start..to. With no whole block, it's all one end.
pub data RangeCut { span: Span?, left_end: Size, right_start: Size }

pub inline fn cut_range(from: Size, to: Size, block_size: Int) -> RangeCut {
  require block_size >= 1
  claim if result.span is some(span) {
    span.first < span.end
      and result.left_end == span.first * block_size
      and result.right_start == span.end * block_size
      and from <= result.left_end < result.right_start <= to
  } else {
    result.left_end == to and result.right_start == to
  }

  span = whole_blocks(from, to, block_size)
    else return RangeCut { span: none, left_end: to, right_start: to }

  RangeCut { span, left_end: span.first * block_size, right_start: span.end * block_size }
}

// Returns all the blocks that lie wholly in from..to, or none if no block does.
fn whole_blocks(from: Size, to: Size, block_size: Int) -> Span? {
  require block_size >= 1
  claim if result is some(span) { span.first < span.end }
  claim every block: Size {
    (result is some(span) and span.first <= block < span.end)
      == (from <= block * block_size and (block + 1) * block_size <= to)
  }

  span = Span { first: from.ceil_div(block_size), end: to / block_size }
  if span.first < span.end { span } else { none }
}

// A table is a triangle, with a row for each end.
pub fn entry_for(span: Span) -> Int {
  require span.first < span.end

  span_count(span.end - 1) + span.first
}

pub fn span_count(block_count: Size) -> Size {
  claim result == spans_in(block_count)

  block_count * (block_count + 1) / 2
}

pub spec fn spans_in(block_count: Int) -> Int {
  opaque
  block_count * (block_count + 1) / 2
}

// A table's rows don't overlap.
pub proof fn rows_are_apart(row: Int, later: Int) {
  about spans_in(row), spans_in(later)
  claim if 0 <= row < later {
    0 <= spans_in(row) and spans_in(row) + row + 1 <= spans_in(later)
  }
}
