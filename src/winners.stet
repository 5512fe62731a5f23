// The table that has the commonest value of every span of whole blocks.

import ./blocks { Span, smallest_block_size, table_bytes_for }
import ./occurrences { Occurrences }
import ./packed { Packed, width_below }
import ./tally { Tally }

// The table holds only ids. A query has to count the winner in its own range anyway, so a stored
// count would spend the budget for nothing.
pub type Winners { pub readonly block_size: Int, ids: Packed }

pub fn Winners.new(occurrences: Occurrences, budget: Size) -> Winners {
  width = width_below(occurrences.id_count())
  block_size = smallest_block_size(occurrences.size(), width, budget)
  block_count = occurrences.size() / block_size

  var ids = Packed.zeros(block_count * (block_count + 1) / 2, width)
  for first in 0..block_count {
    var counts = List.filled(occurrences.id_count(), 0), leader = Tally { id: 0, count: 0 }
    for last in first..block_count {
      for position in last * block_size..(last + 1) * block_size {
        id = occurrences.id_at(position)
        counts[id] += 1
        tally = Tally { id, count: counts[id] }
        if tally.beats(leader) { leader = tally }
      }

      ids.set(entry_for(Span { first, end: last + 1 }), leader.id)
    }
  }

  Winners { block_size, ids }
}

pub fn Winners.id_for(self, span: Span) -> Size { @ids.get(entry_for(span)) }

pub fn Winners.byte_count(self) -> Size { @ids.byte_count() }

// The table is a triangle, with a row for each end.
fn entry_for(span: Span) -> Int {
  require span.first < span.end

  span.end * (span.end - 1) / 2 + span.first
}
