// Why only a contender can win a span.

part of contenders

spec fn have_rising_ids(tallies: [Tally]) -> Bool {
  every later in 0..tallies.size {
    every earlier in 0..later { tallies[earlier].id < tallies[later].id }
  }
}

// Some value has at least this count in the block.
pub spec fn is_won_by(ids: Packed, block_size: Int, block: Int, count: Int) -> Bool {
  any id: Size {
    times_in(ids, id, block * block_size, (block + 1) * block_size) >= count
  }
}

pub spec fn are_weakest_wins(wins: [Size], ids: Packed, block_size: Int, block_count: Int) -> Bool {
  wins.size == block_count.ceil_div(group_blocks)
    and (every win in wins { win >= 1 })
    and every block in 0..block_count {
      is_won_by(ids, block_size, block, wins[block / group_blocks])
    }
}

pub spec fn are_numbers(numbers: [Size], contenders: [Tally]) -> Bool {
  (every number, tally in contenders { tally.id < numbers.size and numbers[tally.id] == number })
    and every id, number in numbers {
      number == contenders.size or (number < contenders.size and contenders[number].id == id)
    }
}

spec fn is_lowest_in(ids: Packed, id: Int, block_size: Int, block: Int) -> Bool {
  (from, to) = (block * block_size, (block + 1) * block_size)
  (any position in from..to { ids.at(position) == id })
    and every position in from..to { id <= ids.at(position) }
}

spec fn are_contenders(grid: Grid, weakest: Int) -> Bool {
  have_rising_ids(grid.contenders)
    and (every tally in grid.contenders {
      tally.count == times_in(grid.ids, tally.id, 0, grid.ids.size)
    })
    and every id: Size {
      (any tally in grid.contenders { tally.id == id })
        or (times_in(grid.ids, id, 0, grid.ids.size) < max(weakest, 2)
          and (weakest != 1 or every block in 0..grid.block_count {
            not is_lowest_in(grid.ids, id, grid.block_size, block)
          }))
    }
}

// The best of the ids up to `last`.
spec fn best_id(ids: Packed, from: Int, to: Int, last: Int) -> Int {
  opaque

  decreases last
  claim 0 <= result <= max(last, 0)
  claim every id in 0..=last {
    times_in(ids, id, from, to) < times_in(ids, result, from, to) + Int(id >= result)
  }

  if last <= 0 { return 0 }
  best = best_id(ids, from, to, last - 1)
  if times_in(ids, last, from, to) > times_in(ids, best, from, to) { last } else { best }
}

proof fn winner_is_contender(grid: Grid, weakest: Int, first: Int, end: Int, winner: Size) {
  spec from = first * grid.block_size
  spec to = end * grid.block_size

  require grid.block_size >= 1,
    grid.block_count * grid.block_size <= grid.ids.size,
    0 <= first < end <= grid.block_count
  require weakest >= 1,
    are_contenders(grid, weakest),
    is_won_by(grid.ids, grid.block_size, first, weakest)
  require is_winner(grid.ids, winner, from, to)

  claim any tally in grid.contenders { tally.id == winner }

  (ids, size) = (grid.ids, grid.block_size)

  // The winner has at least the count that wins the span's first block.
  prove weakest <= times_in(ids, winner, from, to) <= times_in(ids, winner, 0, ids.size)

  // If it occurs only once, it won a tie with every item in the span.
  if times_in(ids, winner, 0, ids.size) == 1 {
    position = first_in(ids, winner, from, to)
    block = position / size
    ids_in_range(ids, from, to)
    prove is_lowest_in(ids, winner, size, block)
  }
}

pub proof fn grid_counts(grid: Grid, first: Int, end: Int) {
  require grid.block_size >= 1, first <= end <= grid.block_count
  claim every contender, tally in grid.contenders {
    grid.count(contender, first, end)
      == times_in(grid.ids, tally.id, first * grid.block_size, end * grid.block_size)
  }
}

proof fn winners_are_contenders(grid: Grid, wins: [Size], weakest: Int) {
  require grid.block_size >= 1,
    grid.block_count * grid.block_size <= grid.ids.size,
    are_contenders(grid, weakest)
  require are_weakest_wins(wins, grid.ids, grid.block_size, grid.block_count)
  require wins.size == 0 or weakest >= 1, every win in wins { weakest <= win }
  claim grid.has_every_winner() and grid.has_totals()

  prove every end in 0..=grid.block_count {
    every first in 0..end {
      grid.contenders.size > 0
        and is_winner(
          grid.ids,
          grid.winner(first, end),
          first * grid.block_size,
          end * grid.block_size,
        )
    }
  } by {
    winner = best_id(grid.ids, first * grid.block_size, end * grid.block_size, 1 << 56)
    winner_is_contender(grid, weakest, first, end, winner)
    grid_counts(grid, first, end)
  }
}
