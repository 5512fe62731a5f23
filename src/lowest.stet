// Finds the lowest id in a short range, which is the one that wins a tie among all of its values.

import ./counts { are_below }
import ./packed { Packed }

const cell_size = 64

// The lowest id in each cell of the sequence.
pub type Lowest { by_cell: Packed }

pub spec fn Lowest.is_for(self, ids: Packed) -> Bool {
  opaque
  every cell in 0..ids.size.ceil_div(cell_size) { is_lowest_in_cell(ids, cell, @by_cell.at(cell)) }
}

spec fn is_lowest_in_cell(ids: Packed, cell: Int, id: Int) -> Bool {
  (from, to) = (cell * cell_size, min((cell + 1) * cell_size, ids.size))
  (every position in from..to { id <= ids.at(position) })
    and any position in from..to { id == ids.at(position) }
}

internal fn Lowest.new(ids: Packed, id_count: Size) -> Lowest {
  proved require are_below(ids, id_count)
  claim result.is_for(ids)

  var lowest = List.filled(ids.size.ceil_div(cell_size), 0)
  lowest.parallel_chunks(4096, (first, edit part) => {
    for n, edit id in part {
      from = (first + n) * cell_size
      id = ids.lowest(from, min(from + cell_size, ids.size), id_count)
    }
  })

  Lowest { by_cell: Packed.of(lowest, id_count) }
}

// Returns the lowest id in from..to, or `limit` if that's lower. `ids` is what this was made from.
internal fn Lowest.id_in(self, ids: Packed, from: Size, to: Size, limit: Size) -> Size {
  proved require @is_for(ids)
  claim if to <= ids.size { ids.is_lowest(result, from, to, limit) }

  prove every position in from..min(to, ids.size) {
    @by_cell.at(position / cell_size) <= ids.at(position)
  }

  if from >= to { return limit }
  (first, last) = (from / cell_size, (to - 1) / cell_size)
  var lowest = if first < last { @by_cell.lowest(first + 1, last, limit) } else { limit }
  if @by_cell.get(first) < lowest {
    lowest = ids.lowest(from, min((first + 1) * cell_size, to), lowest)
  }

  if @by_cell.get(last) < lowest { lowest = ids.lowest(max(last * cell_size, from), to, lowest) }
  lowest
}
