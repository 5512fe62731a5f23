part of spacing

// The value at this position last occurred at least `gap` before it, if at all.
spec fn is_clear(ids: Packed, position: Int, gap: Int) -> Bool {
  every earlier in 0..position {
    ids.at(earlier) != ids.at(position) or position - earlier >= gap
  }
}

// No gap that ends in stride n is below gaps[n].
spec fn are_gaps(ids: Packed, gaps: [Int], shift: Int) -> Bool {
  shift >= 0 and every position in 0..ids.size {
    0 <= position >> shift < gaps.size and is_clear(ids, position, gaps[position >> shift])
  }
}

// No gap that ends in stride n or n + 1 is below item n.
spec fn is_level(ids: Packed, gaps: Packed, shift: Int) -> Bool {
  shift >= 0 and every position in 0..ids.size {
    is_clear(ids, position, gaps.at(position >> shift))
      and (position >> shift == 0 or is_clear(ids, position, gaps.at((position >> shift) - 1)))
  }
}

spec fn has_latest(ids: Packed, latest: [Int], from: Int, to: Int) -> Bool {
  every position in from..to {
    ids.at(position) < latest.size and position <= latest[ids.at(position)]
  }
}

proof fn shift_once_more(number: Int, shift: Int) {
  require number >= 0, shift >= 0
  claim number >> (shift + 1) == (number >> shift) / 2
}

// A value's occurrences take up this much of a range.
pub proof fn gap_spreads(ids: Packed, gap: Int, id: Int, from: Int, to: Int) {
  require 0 <= from <= to, gap >= 1, are_apart(ids, gap, from, to)
  decreases to - from
  claim (times_in(ids, id, from, to) - 1) * gap < to - from

  first = first_in(ids, id, from, to)
  if first < to {
    next = min(first + gap, to)
    gap_spreads(ids, gap, id, next, to)
  }
}

proof fn gap_caps_count(ids: Packed, gap: Int, id: Int, from: Int, to: Int, length: Int) {
  require 0 <= from < to <= from + length, gap >= 1, are_apart(ids, gap, from, to)
  claim times_in(ids, id, from, to) <= (length - 1) / gap + 1

  gap_spreads(ids, gap, id, from, to)
}
