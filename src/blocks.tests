// Ten blocks have 55 spans, and nine have 45.
expect smallest_block_size(1000, 1, 55) == 91
expect smallest_block_size(1000, 1, 54) == 101
expect smallest_block_size(1000, 2, 109) == 101

expect smallest_block_size(1000, 1, 0) == 1001
expect smallest_block_size(1000, 1, Size.largest()) == 1
expect smallest_block_size(0, 1, 0) == 1

expect whole_blocks(5, 35, 10) == Span { first: 1, end: 3 }
expect whole_blocks(10, 20, 10) == Span { first: 1, end: 2 }
expect whole_blocks(11, 29, 10) is none
expect whole_blocks(10, 10, 10) is none

expect cut_range(5, 35, 10)
  == RangeCut { span: Span { first: 1, end: 3 }, left_end: 10, right_start: 30 }

expect cut_range(11, 29, 10) == RangeCut { span: none, left_end: 29, right_start: 29 }
