// The table that has the leaders of every span of whole blocks.

import parallel
import ./blocks { Span, entry_for, smallest_block_size, span_count }
import ./occurrences { Occurrences }
import ./packed { Packed, store_numbers, width_below }
import ./podium { Podium }
import ./tally { Tally }

// Each entry is `slots` ids. There may be no id to spare for marking an empty slot, so one holds 0.
// That's harmless, since a query counts each id for itself.
pub type Leaders { pub readonly block_size: Int, pub readonly slots: Size, ids: Packed }

// `is_ranked` says for each id whether it can be a leader.
pub fn Leaders.new(
  occurrences: Occurrences,
  is_ranked: [Bool],
  slots: Size,
  budget: Size,
) -> Leaders {
  width = width_below(occurrences.id_count())
  if slots == 0 {
    return Leaders { block_size: 1, slots, ids: Packed.zeros(0, width) }
  }

  entry_bytes = slots * width
  block_size = smallest_block_size(occurrences.size(), entry_bytes, budget)
  block_count = occurrences.size() / block_size

  blocks = parallel.filled_by(block_count, block => {
    occurrences.scan_frequent(block * block_size, (block + 1) * block_size, 1)
      .filter(tally => is_ranked[tally.id])
  })

  bounds = List.filled_by(block_count + 1, row => entry_bytes * span_count(row))
  var bytes = List.filled(bounds[block_count], u8(0))
  parallel.parts(edit bytes, bounds, (row, edit part) => {
    store_numbers(edit part, width, row_for(blocks[..row + 1], is_ranked.size, slots))
  })

  Leaders { block_size, slots, ids: Packed.of_bytes(bytes, width) }
}

// Returns the entries of the spans that end with the last of these blocks, by growing one span
// backward. Each block is the tallies of its ranked ids.
fn row_for(blocks: [List<Tally>], id_count: Size, slots: Size) -> List<Int> {
  var row = List.filled(blocks.size * slots, 0)
  var counts = List<Size>.filled(id_count, 0), leaders = List<Tally>()
  for first, block in reverse blocks {
    leaders = add_block(edit counts, leaders, block, slots)
    for slot, leader in leaders { row[first * slots + slot] = leader.id }
  }

  row
}

// Adds a block to a span's counts, and returns the longer span's leaders. Only those that led
// before or are in the block can lead now.
fn add_block(edit counts: [Size], leaders: [Tally], block: [Tally], slots: Size) -> List<Tally> {
  var podium = Podium(slots)
  for tally in block {
    counts[tally.id] += tally.count
    podium.offer(Tally { id: tally.id, count: counts[tally.id] })
  }

  // A leader whose count has changed is in the block, and has been offered.
  for leader in leaders {
    if counts[leader.id] == leader.count { podium.offer(leader) }
  }

  podium.finish()
}

// Returns a span's leaders, and perhaps some zeros.
pub fn Leaders.ids_for(self, span: Span) -> List<Size> {
  start = entry_for(span) * @slots
  List.filled_by(@slots, slot => @ids.get(start + slot))
}

pub fn Leaders.byte_count(self) -> Size { @ids.byte_count() }
