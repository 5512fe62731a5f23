expect Share(3, 10).lowest_count_above(10) == 4
expect Share(3, 10).lowest_count_above(9) == 3
expect Share(0, 1).lowest_count_above(9) == 1
expect Share(1, 1).lowest_count_above(9) == 10
expect Share(Int.max_value() - 1, Int.max_value()).lowest_count_above(1000) == 1000

test "a fraction outside 0 to 1 is refused" {
  (numerator, denominator) = each((-1, 2), (3, 2), (0, 0), (1, 0), (-1, -2))
  expect Share(numerator, denominator) fails BadShare { .. }
}

expect "{BadShare { numerator: 3, denominator: 2 }}" == "3/2 isn't a share from 0 to 1"
