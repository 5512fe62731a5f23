// The table that has the commonest value of every span of whole blocks.

import parallel
import ../blocks { Span, entry_for, is_finest_table, smallest_block_size, span_count, spans_in }
import ../counts { is_winner }
import ../occurrences { Occurrences }
import ../packed { Packed, Width, number_at, store_from, width_below }
import ./grid { Grid }
import ./groups { Groups }
import ./profiles { group_blocks }
import ./tiles { TileFiller }

part proofs/winners

// The table holds only ids. A query has to count the winner in its own range anyway, so a stored
// count would spend the budget for nothing.
pub type Winners { pub readonly block_size: Int, ids: Packed }

pub fn Winners.new(occurrences: Occurrences, budget: Size) -> Winners {
  claim result.is_for(occurrences.ids)
  claim is_finest_table(
    result.block_size,
    result.byte_count(),
    occurrences.size(),
    result.entry_bytes(),
    budget,
  )
  claim result.entry_bytes() == width_below(occurrences.id_count())

  width = width_below(occurrences.id_count())
  block_size = smallest_block_size(occurrences.size(), width, budget)
  block_count = occurrences.size() / block_size

  groups = Groups(occurrences, block_size, block_count)
  grid: ProofOnly<Grid> = proof_only(
    Grid { ids: occurrences.ids, block_size, block_count, contenders: groups.contenders }
  )

  // The spans that end in one group of blocks are next to each other, so each part is one group's.
  bounds = List.filled_by(groups.groups.size + 1, group => {
    width * span_count(min(group * group_blocks, block_count))
  })

  var bytes = List.filled(width * span_count(block_count), u8(0))
  parallel.parts(edit bytes, bounds, (group, edit part) => {
    // An importer's proof doesn't find this by itself.
    invariant every done in 0..group {
      0 <= bounds[done] <= bounds[done + 1] <= bounds[group]
        and is_part(bytes[bounds[done]..bounds[done + 1]], width, grid, done)
    }

    fill_part(edit part, width, groups, group, grid)
  })

  winners = Winners { block_size, ids: Packed.of_bytes(bytes, width) }
  proof parts_make_table(winners, bounds, grid)
  winners
}

// Stores the winners of the spans that end in one group of blocks.
fn fill_part(edit part: [u8], width: Width, groups: Groups, late: Size, grid: ProofOnly<Grid>) {
  proved require groups.is_for(grid) and grid.has_every_winner()
  claim is_part(part, width, grid, late)

  first_row = late * group_blocks
  row_count = groups.groups[late].block_count

  var filler = TileFiller(groups, late, grid)
  for early in reverse 0..late + 1 {
    invariant filler.is_ready(groups, grid, late, early - 1)

    filler.fill_tile(groups, early, grid)
    first = early * group_blocks
    for last in 0..row_count {
      invariant every row in first_row..first_row + row_count {
        has_row(
          part,
          width,
          grid,
          late,
          row,
          if row < first_row + last { first } else { first + group_blocks },
        )
      }

      spec before = part
      ids = filler.tile[last][..if early == late { last + 1 } else { group_blocks }]
      at = entry_for(Span { first, end: first_row + last + 1 }) - span_count(first_row)
      store_from(edit part, width, at, ids)
      proof row_is_stored(before, part, width, grid, late, first_row + last, first, ids)
    }
  }
}

// Every span of whole blocks has its true winner.
pub spec fn Winners.is_for(self, ids: Packed) -> Bool {
  opaque
  @block_size >= 1 and every end in 0..=ids.size / @block_size {
    every first in 0..end {
      is_winner(ids, @ids.at(spans_in(end - 1) + first), first * @block_size, end * @block_size)
    }
  }
}

pub fn Winners.id_for(self, span: Span) -> Size {
  claim every ids: Packed {
    if @is_for(ids) and span.end * @block_size <= ids.size {
      is_winner(ids, result, span.first * @block_size, span.end * @block_size)
    }
  } by {
    unfold @is_for(ids)
  }

  @ids.get(entry_for(span))
}

pub fn Winners.byte_count(self) -> Size { @ids.byte_count() }

pub spec fn Winners.entry_bytes(self) -> Int { @ids.width }
