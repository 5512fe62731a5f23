// The table that has the commonest value of every span of whole blocks.

import ./blocks { Span, smallest_block_size, table_bytes_for }
import ./occurrences { Occurrences }
import ./packed { Packed, width_below }
import ./tally { Tally }

// The table holds only ids. A query has to count the winner in its own range anyway, so a stored
// count would spend the budget for nothing.
pub type Winners { pub readonly block_size: Int, ids: Packed }

pub fn Winners.new(occurrences: Occurrences, budget: Size) -> Winners {
  tested claim result.is_finest_within(budget, occurrences.size())
  tested claim result.entry_bytes() == width_below(occurrences.id_count())

  width = width_below(occurrences.id_count())
  block_size = smallest_block_size(occurrences.size(), width, budget)
  block_count = occurrences.size() / block_size

  var ids = Packed.zeros(block_count * (block_count + 1) / 2, width)
  var leaders = List<Tally>(), block_counts = List.filled(occurrences.id_count(), 0)
  for end in 1..=block_count {
    add_block(edit leaders, edit block_counts, occurrences, block_size)
    for first, leader in leaders { ids.set(entry_for(Span { first, end }), leader.id) }
  }

  Winners { block_size, ids }
}

pub fn Winners.id_for(self, span: Span) -> Size { @ids.get(entry_for(span)) }

pub fn Winners.byte_count(self) -> Size { @ids.byte_count() }

pub spec fn Winners.entry_bytes(self) -> Int { @ids.width }

// The table has an entry for every span and fits the budget, and with smaller blocks it wouldn't.
pub spec fn Winners.is_finest_within(self, budget: Int, item_count: Int) -> Bool {
  @block_size >= 1
    and @byte_count() == table_bytes_for(item_count, @block_size, @entry_bytes())
    and @byte_count() <= budget
    and every smaller in 1..@block_size {
      table_bytes_for(item_count, smaller, @entry_bytes()) > budget
    }
}

// The table is a triangle, with a row for each end.
fn entry_for(span: Span) -> Int {
  require span.first < span.end

  span.end * (span.end - 1) / 2 + span.first
}

// leaders[first] is the winner of the span from block `first` to the last block added. This adds
// the next block to every span, where only the old leader or a value in that block can win.
// block_counts is scratch space, with a 0 for each id before and after.
fn add_block(
  edit leaders: List<Tally>,
  edit block_counts: [Int],
  occurrences: Occurrences,
  block_size: Int,
) {
  from = leaders.size * block_size
  for position in from..from + block_size { block_counts[occurrences.id_at(position)] += 1 }

  leaders.push(Tally { id: 0, count: 0 })
  for edit leader in leaders { leader.count += block_counts[leader.id] }

  for position in reverse from..from + block_size {
    id = occurrences.id_at(position)
    if block_counts[id] == 0 { continue }
    block_counts[id] = 0
    challenge_spans(edit leaders, occurrences, position, block_size)
  }
}

// Gives the lead to the value at this position, which is its last in the newest block, wherever it
// has earned it.
//
// If the value has to reach back several blocks for as many occurrences as a span's leader has, it
// loses all the spans in between too, so they're skipped. Most values then visit few spans.
fn challenge_spans(
  edit leaders: [Tally],
  occurrences: Occurrences,
  position: Int,
  block_size: Int,
) {
  id = occurrences.id_at(position)
  history = occurrences.history_at(position)
  var first = leaders.size - 1
  while first >= 0 {
    if leaders[first].id != id {
      needed = leaders[first].needed_by(id)
      reach = history.nth_latest(needed) else return
      if reach < first * block_size {
        // In a near tie the reach is usually in the next block back. Trying that first lets the
        // processor carry on without waiting for a division.
        first -= 1
        if reach < first * block_size { first = reach / block_size }
        continue
      }

      count = occurrences.count_backward(position, first * block_size, needed)
        else panic("the value is within reach")
      leaders[first] = Tally { id, count }
    }

    first -= 1
  }
}
