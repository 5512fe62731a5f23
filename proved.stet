// Names the types of item that the claims in rangemode.stet are proved for, which README.md gives
// as Int and Text. A generic function is only proved for the types that something calls it with, so
// this makes every public call with both. Nothing runs it, and users can't import it.

import ./rangemode { Sequence, Share }

pub fn for_int(items: [Int], left_out: [Int], arguments: Arguments) {
  make_every_call(items, left_out, arguments)
}

pub fn for_text(items: [Text], left_out: [Text], arguments: Arguments) {
  make_every_call(items, left_out, arguments)
}

// These are left open, so that the proofs cover any of them.
pub data Arguments { budget: Size, places: Int, share: Share, from: Int, to: Int }

fn make_every_call<T: Key + Copy + Owned>(items: [T], left_out: [T], arguments: Arguments) {
  Arguments { budget, places, share, from, to } = arguments
  sequence = Sequence<T>.new(items, budget)
  _ = (sequence.size(), sequence.get(from), sequence.block_size(), sequence.table_bytes())
  _ = sequence.mode(from, to)

  index = sequence.share_index(share)
  _ = (index.share(), index.above(from, to))

  ranking = sequence.ranking(places, budget, left_out)
  _ = (ranking.block_size(), ranking.table_bytes())
  _ = (ranking.standings(from, to), ranking.above(from, to, share))
}
