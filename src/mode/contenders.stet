// Chooses the contenders, which are the only values that can win a span of whole blocks.

import parallel
import ../counts { first_in, ids_in_range, is_winner, times_in }
import ../occurrences { Occurrences }
import ../packed { Packed }
import ../tally { Tally }
import ./grid { Grid }
import ./profiles { group_blocks }

part proofs/contenders

// They're numbered from 0, in the order of their ids.
pub data Contenders {
  tallies: List<Tally>,      // For the whole sequence.
  numbers: List<Size>,       // For each id.
  weakest_wins: List<Size>,  // For each group, the lowest count that wins one of its blocks.
}

pub spec fn Contenders.is_for(self, grid: Grid) -> Bool {
  identical(@tallies, grid.contenders)
    and grid.has_every_winner()
    and grid.has_totals()
    and are_numbers(@numbers, @tallies)
    and are_weakest_wins(@weakest_wins, grid.ids, grid.block_size, grid.block_count)
}

internal fn Contenders.new(
  occurrences: Occurrences,
  block_size: Size,
  block_count: Size,
) -> Contenders {
  spec ids = occurrences.ids
  proved require block_size >= 1 and block_count * block_size <= ids.size
  claim result.is_for(Grid { ids, block_size, block_count, contenders: result.tallies })

  weakest_wins = parallel.filled_by(block_count.ceil_div(group_blocks), group => {
    (first, end) = (group * group_blocks, min((group + 1) * group_blocks, block_count))
    weakest_win(occurrences, block_size, first, end)
  })

  weakest = weakest_wins.min() else 0
  tallies = find_contenders(occurrences, block_size, block_count, weakest)
  spec grid = Grid { ids, block_size, block_count, contenders: tallies }
  proof winners_are_contenders(grid, weakest_wins, weakest)
  numbers = numbers_of(tallies, occurrences.id_count())
  Contenders { tallies, numbers, weakest_wins }
}

// A span's winner occurs at least as often as the weakest winner of a block. If it occurs only once
// in the whole sequence, it won a tie with every item in the span, so it's the lowest in its block.
fn find_contenders(
  occurrences: Occurrences,
  block_size: Size,
  block_count: Size,
  weakest: Size,
) -> List<Tally> {
  spec ids = occurrences.ids
  proved require block_size >= 1 and block_count * block_size <= ids.size
  claim are_contenders(Grid { ids, block_size, block_count, contenders: result }, weakest)

  id_count = occurrences.id_count()
  var is_lowest = List.filled(id_count, false), contenders = List<Tally>()
  if weakest == 1 {
    for block in 0..block_count {
      invariant is_lowest.size == id_count and every done in 0..block {
        every id: Size {
          if is_lowest_in(ids, id, block_size, done) { id < id_count and is_lowest[id] }
        }
      }

      from = block * block_size
      is_lowest[occurrences.lowest_id(from, from + block_size, id_count)] = true
    }
  }

  for id in 0..id_count {
    invariant every tally in contenders {
      tally.id < id and tally.count == times_in(ids, tally.id, 0, ids.size)
    }

    invariant every done in 0..id {
      if times_in(ids, done, 0, ids.size) >= max(weakest, 2) or is_lowest[done] {
        any tally in contenders { tally.id == done }
      }
    }

    count = occurrences.total(id)
    if count >= max(weakest, 2) or is_lowest[id] { contenders.push(Tally { id, count }) }
  }

  proof ids_in_range(ids, 0, ids.size)
  contenders
}

// Returns the lowest count that wins one of the blocks first..end. A block needs no scan if an
// earlier block's winner has that count in it too.
fn weakest_win(occurrences: Occurrences, block_size: Size, first: Size, end: Size) -> Size {
  spec ids = occurrences.ids
  spec is_inside = block_size >= 1 and end * block_size <= ids.size
  claim if is_inside {
    result >= 1 and every block in first..end { is_won_by(ids, block_size, block, result) }
  }

  var weakest = block_size + 1, latest = 0
  for block in first..end {
    invariant if is_inside {
      weakest >= 1 and every done in first..block { is_won_by(ids, block_size, done, weakest) }
    }

    from = block * block_size
    prove if is_inside { times_in(ids, ids.at(from), from, from + block_size) >= 1 }

    if weakest == 1 or occurrences.count(latest, from, from + block_size) >= weakest { continue }
    winner = occurrences.scan_commonest(from, from + block_size)
    (weakest, latest) = (min(weakest, winner.count), winner.id)
  }

  weakest
}

// Returns each id's number as a contender, or the number after the last if it isn't one.
fn numbers_of(contenders: [Tally], id_count: Size) -> List<Size> {
  proved require have_rising_ids(contenders)
  claim are_numbers(result, contenders)

  var numbers = List<Size>.filled(id_count, contenders.size)
  for number, contender in contenders { numbers[contender.id] = number }

  numbers
}
