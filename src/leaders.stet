// The table that has the leaders of every span of whole blocks.

import parallel
import ./blocks { Span, entry_for, smallest_block_size, span_count, spans_in, table_bytes_for }
import ./contest { Contest, entry_moves, leaders_extend, leaders_make_entry }
import ./counts { times_in }
import ./occurrences { Occurrences }
import ./packed { Packed, Width, number_at, same_numbers, store_from, width_below }
import ./podium { Podium }
import ./tally { Tally, have_different_ids }

part proofs/leaders

// Each entry is `slots` ids. There may be no id to spare for marking an empty slot, so one holds 0.
// That's harmless, since a query counts each id for itself.
pub type Leaders { pub readonly block_size: Int, pub readonly slots: Size, ids: Packed }

// `is_ranked` says for each id whether it can be a leader.
pub fn Leaders.new(
  occurrences: Occurrences,
  is_ranked: [Bool],
  slots: Size,
  budget: Size,
) -> Leaders {
  claim result.slots == slots and result.is_for(Contest { ids: occurrences.ids, is_ranked, slots })
  claim result.is_finest_within(
    budget,
    occurrences.size(),
    slots * width_below(occurrences.id_count()),
  )

  width = width_below(occurrences.id_count())
  if slots == 0 {
    return Leaders { block_size: 1, slots, ids: Packed.zeros(0, width) }
  }

  entry_bytes = slots * width
  block_size = smallest_block_size(occurrences.size(), entry_bytes, budget)
  block_count = occurrences.size() / block_size
  contest: ProofOnly<Contest> = proof_only(Contest { ids: occurrences.ids, is_ranked, slots })
  stride: ProofOnly<Int> = proof_only(block_size)

  blocks = parallel.filled_by(block_count, block => {
    tally_block(occurrences, is_ranked, block * block_size, (block + 1) * block_size, contest)
  })

  bounds = List.filled_by(block_count + 1, row => entry_bytes * span_count(row))
  var bytes = List.filled(bounds[block_count], u8(0))
  parallel.parts(edit bytes, bounds, (row, edit part) => {
    invariant every done in 0..row {
      0 <= bounds[done] <= bounds[done + 1] <= bounds[row]
        and is_row(bytes[bounds[done]..bounds[done + 1]], width, contest, block_size, done + 1)
    }

    fill_row(edit part, width, slots, blocks[..row + 1], is_ranked.size, stride, contest)
  })

  leaders = Leaders { block_size, slots, ids: Packed.of_bytes(bytes, width) }
  proof rows_make_table(leaders, bounds, contest)
  leaders
}

// Tallies the ranked ids in from..to. The best come first, so a podium soon turns the rest away.
fn tally_block(
  occurrences: Occurrences,
  is_ranked: [Bool],
  from: Size,
  to: Size,
  contest: ProofOnly<Contest>,
) -> List<Tally> {
  proved require identical(contest.ids, occurrences.ids) and contest.is_ranked == is_ranked
  claim is_block(result, contest, from, to)

  occurrences.scan_frequent(from, to, 1).filter(tally => is_ranked[tally.id])
}

// Stores the entries of the spans that end with the last of these blocks, by growing one span
// backward.
fn fill_row(
  edit row: [u8],
  width: Width,
  slots: Size,
  blocks: [List<Tally>],
  id_count: Size,
  block_size: ProofOnly<Int>,
  contest: ProofOnly<Contest>,
) {
  proved require slots == contest.slots and id_count == contest.is_ranked.size and block_size >= 1
  proved require row.size == blocks.size * slots * width
  proved require every nth, block in blocks {
    is_block(block, contest, nth * block_size, (nth + 1) * block_size)
  }

  claim is_row(row, width, contest, block_size, blocks.size)

  var counts = List<Size>.filled(id_count, 0), leaders = List<Tally>()
  for first, block in reverse blocks {
    // The counts and the leaders are those of the blocks that are done.
    invariant are_counts(counts, contest, first * block_size, blocks.size * block_size)
      and contest.are_leaders(leaders, first * block_size, blocks.size * block_size)

    leaders = add_block(
      edit counts,
      leaders,
      block,
      slots,
      proof_only(first),
      proof_only(blocks.size),
      block_size,
      contest,
    )

    spec before = row
    store_from(edit row, width, first * slots, leaders.map(leader => Int(leader.id)))
    proof entry_is_stored(before, row, width, contest, block_size, first, blocks.size, leaders)
  }
}

// Adds a block to a span's counts, and returns the longer span's leaders. Only those that led
// before or are in the block can lead now.
fn add_block(
  edit counts: [Size],
  leaders: [Tally],
  block: [Tally],
  slots: Size,
  first: ProofOnly<Int>,
  end: ProofOnly<Int>,
  block_size: ProofOnly<Int>,
  contest: ProofOnly<Contest>,
) -> List<Tally> {
  spec ids = contest.ids
  spec from = first * block_size
  spec start = (first + 1) * block_size
  spec to = end * block_size
  proved require slots == contest.slots
    and from <= start <= to
    and is_block(block, contest, from, start)
  proved require are_counts(counts, contest, start, to) and contest.are_leaders(leaders, start, to)
  claim are_counts(counts, contest, from, to) and contest.are_leaders(result, from, to)

  var podium = Podium(slots)
  for nth, tally in block {
    invariant podium.slots == slots and podium.offered.size == nth
    invariant every done, offer in podium.offered {
      offer.id == block[done].id and offer.count == times_in(ids, offer.id, from, to)
    }

    invariant counts.size == contest.is_ranked.size and every id in 0..counts.size {
      counts[id]
        == if any done in 0..nth { block[done].id == id } {
          times_in(ids, id, from, to)
        } else {
          (old counts)[id]
        }
    }

    counts[tally.id] += tally.count
    podium.offer(Tally { id: tally.id, count: counts[tally.id] })
  }

  prove are_counts(counts, contest, from, to)

  // A leader whose count has changed is in the block, and has been offered.
  for nth, leader in leaders {
    invariant every offer in podium.offered {
      contest.has(offer.id)
        and offer.count == times_in(ids, offer.id, from, to)
        and (times_in(ids, offer.id, from, start) >= 1
          or any done in 0..nth { leaders[done].id == offer.id })
    }

    if counts[leader.id] == leader.count { podium.offer(leader) }
  }

  spec (offered, entry) = (podium.offered, leaders.map(leader => Int(leader.id)))
  best = podium.finish()
  proof leaders_extend(contest, entry, start, to, offered, best, from, to)
  best
}

// Every span of whole blocks has a true entry.
pub spec fn Leaders.is_for(self, contest: Contest) -> Bool {
  opaque
  @block_size >= 1
    and @slots == contest.slots
    and (@slots == 0 or every end in 0..=contest.ids.size / @block_size {
      every first in 0..end {
        contest.is_entry(
          entry_at(@ids.all_bytes(), @ids.width, @slots, spans_in(end - 1) + first),
          first * @block_size,
          end * @block_size,
        )
      }
    })
}

// Returns a span's leaders, and perhaps some zeros.
pub fn Leaders.ids_for(self, span: Span) -> List<Int> {
  claim every contest: Contest {
    if @is_for(contest) and @slots >= 1 and span.end * @block_size <= contest.ids.size {
      contest.is_entry(result, span.first * @block_size, span.end * @block_size)
    }
  }

  start = entry_for(span) * @slots
  List.filled_by(@slots, slot => Int(@ids.get(start + slot)))
}

pub fn Leaders.byte_count(self) -> Size { @ids.byte_count() }

// The table has an entry for every span and fits the budget, and with smaller blocks it wouldn't.
pub spec fn Leaders.is_finest_within(self, budget: Int, item_count: Int, entry_bytes: Int) -> Bool {
  @block_size >= 1
    and @byte_count() == table_bytes_for(item_count, @block_size, entry_bytes)
    and @byte_count() <= budget
    and every smaller in 1..@block_size {
      table_bytes_for(item_count, smaller, entry_bytes) > budget
    }
}
