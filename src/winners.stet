// The table that has the commonest value of every span of whole blocks.

import parallel
import ./blocks { Span, smallest_block_size, table_bytes_for }
import ./counts { is_winner }
import ./groups { Groups, group_blocks }
import ./occurrences { Occurrences }
import ./packed { Packed, store_numbers, width_below }
import ./tiles { find_winners }

// The table holds only ids. A query has to count the winner in its own range anyway, so a stored
// count would spend the budget for nothing.
pub type Winners { pub readonly block_size: Int, ids: Packed }

pub fn Winners.new(occurrences: Occurrences, budget: Size) -> Winners {
  claim result.is_finest_within(budget, occurrences.size())
  claim result.entry_bytes() == width_below(occurrences.id_count())

  width = width_below(occurrences.id_count())
  block_size = smallest_block_size(occurrences.size(), width, budget)
  block_count = occurrences.size() / block_size

  groups = Groups(occurrences, block_size, block_count)

  // The spans that end in one group of blocks are next to each other, so each part is one group's.
  bounds = List.filled_by(groups.groups.size + 1, group => {
    width * span_count(min(group * group_blocks, block_count))
  })

  var bytes = List.filled(width * span_count(block_count), u8(0))
  parallel.parts(edit bytes, bounds, (group, edit part) => {
    find_winners(groups, group, (last, first, ids) => {
      at = width * entry_for(Span { first, end: last + 1 }) - bounds[group]
      store_numbers(edit part[at..at + width * ids.size], width, ids)
    })
  })

  Winners { block_size, ids: Packed.of_bytes(bytes, width) }
}

// Every span of whole blocks has its true winner.
pub spec fn Winners.is_for(self, ids: Packed) -> Bool {
  opaque
  @block_size >= 1 and every end in 0..=ids.size / @block_size {
    every first in 0..end {
      is_winner(ids, @ids.at(entry_at(first, end)), first * @block_size, end * @block_size)
    }
  }
}

spec fn entry_at(first: Int, end: Int) -> Int { (end - 1) * end / 2 + first }

pub fn Winners.id_for(self, span: Span) -> Size {
  claim every ids: Packed {
    if @is_for(ids) and span.end * @block_size <= ids.size {
      is_winner(ids, result, span.first * @block_size, span.end * @block_size)
    }
  } by {
    unfold @is_for(ids)
  }

  @ids.get(entry_for(span))
}

pub fn Winners.byte_count(self) -> Size { @ids.byte_count() }

pub spec fn Winners.entry_bytes(self) -> Int { @ids.width }

// The table has an entry for every span and fits the budget, and with smaller blocks it wouldn't.
pub spec fn Winners.is_finest_within(self, budget: Int, item_count: Int) -> Bool {
  @block_size >= 1
    and @byte_count() == table_bytes_for(item_count, @block_size, @entry_bytes())
    and @byte_count() <= budget
    and every smaller in 1..@block_size {
      table_bytes_for(item_count, smaller, @entry_bytes()) > budget
    }
}

// The table is a triangle, with a row for each end.
fn entry_for(span: Span) -> Int {
  require span.first < span.end

  span_count(span.end - 1) + span.first
}

fn span_count(block_count: Size) -> Size { block_count * (block_count + 1) / 2 }
