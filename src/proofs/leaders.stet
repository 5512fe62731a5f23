// Why each span's leaders are found, and are stored where a query looks for them.

part of leaders

// These are the true tallies of all the ranked ids in from..to.
spec fn is_block(tallies: [Tally], contest: Contest, from: Int, to: Int) -> Bool {
  have_different_ids(tallies)
    and (every tally in tallies {
      contest.has(tally.id) and tally.count == times_in(contest.ids, tally.id, from, to) >= 1
    })
    and every id: Size {
      not contest.is_running(id, from, to) or any tally in tallies { tally.id == id }
    }
}

spec fn are_counts(counts: [Size], contest: Contest, from: Int, to: Int) -> Bool {
  counts.size == contest.is_ranked.size and every id, count in counts {
    not contest.has(id) or count == times_in(contest.ids, id, from, to)
  }
}

// The ids in the nth entry of some bytes.
spec fn entry_at(bytes: [u8], width: Int, slots: Size, nth: Int) -> [Int] {
  opaque

  claim result.size == slots
  claim every slot, id in result { id == number_at(bytes, width, nth * slots + slot) }

  range_list(0, slots).map(slot => number_at(bytes, width, nth * slots + slot))
}

// A row has the entries of the spans that end at block `end`, and start at block `from` or later.
spec fn has_entries(
  row: [u8],
  width: Width,
  contest: Contest,
  block_size: Int,
  from: Int,
  end: Int,
) -> Bool {
  every first in from..end {
    contest.is_entry(
      entry_at(row, width, contest.slots, first),
      first * block_size,
      end * block_size,
    )
  }
}

spec fn is_row(row: [u8], width: Width, contest: Contest, block_size: Int, end: Int) -> Bool {
  opaque
  has_entries(row, width, contest, block_size, 0, end)
}

proof fn entry_is_stored(
  before: [u8],
  row: [u8],
  width: Width,
  contest: Contest,
  block_size: Int,
  first: Size,
  end: Size,
  leaders: [Tally],
) {
  spec slots = contest.slots
  spec at = first * slots

  require first < end, row.size == end * slots * width
  require contest.are_leaders(leaders, first * block_size, end * block_size)
  require every index in at..at + leaders.size {
    number_at(row, width, index) == leaders[index - at].id
  }

  require every index in at + slots..row.size / width {
    number_at(row, width, index) == number_at(before, width, index)
  }

  require has_entries(before, width, contest, block_size, first + 1, end)

  claim has_entries(row, width, contest, block_size, first, end)

  leaders_make_entry(
    contest,
    leaders,
    entry_at(row, width, slots, first),
    first * block_size,
    end * block_size,
  )
}

proof fn rows_make_table(leaders: Leaders, bounds: [Int], contest: Contest) {
  spec bytes = leaders.ids.all_bytes()
  spec width = leaders.ids.width
  spec slots = leaders.slots
  spec block_size = leaders.block_size

  require slots == contest.slots, block_size >= 1, bounds.size == contest.ids.size / block_size + 1
  require every row, bound in bounds { bound == slots * width * spans_in(row) }
  require every row in 0..bounds.size - 1 {
    0 <= bounds[row] <= bounds[row + 1] <= bytes.size
      and is_row(bytes[bounds[row]..bounds[row + 1]], width, contest, block_size, row + 1)
  }

  claim leaders.is_for(contest)

  prove every end in 0..bounds.size {
    every first in 0..end {
      contest.is_entry(
        entry_at(bytes, width, slots, spans_in(end - 1) + first),
        first * block_size,
        end * block_size,
      )
    }
  } by {
    (row, start) = (bytes[bounds[end - 1]..bounds[end]], spans_in(end - 1))
    same_numbers(row, bytes, width, start * slots, end * slots)
    (entry, moved) =
      (entry_at(row, width, slots, first), entry_at(bytes, width, slots, start + first))
    entry_moves(contest, entry, moved, first * block_size, end * block_size)
  }
}
