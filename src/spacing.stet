// How close together two occurrences of the same value come, in each part of the sequence. If
// values take turns, that caps every count in a range at about what its winner has.

import ./counts { first_in, times_in }
import ./packed { Packed }

part proofs/spacing

// The log of the shortest stride.
const base_shift = 10

// Each level's stride is twice the last one's. Its item n has the smallest gap that ends in stride
// n or n + 1, so it covers any range that starts in stride n and is at most a stride long.
pub type Spacing { levels: List<Packed> }

// Any two occurrences of a value in from..to are at least `gap` apart.
pub spec fn are_apart(ids: Packed, gap: Int, from: Int, to: Int) -> Bool {
  every later in from..to {
    every earlier in from..later { ids.at(earlier) != ids.at(later) or later - earlier >= gap }
  }
}

pub spec fn Spacing.is_for(self, ids: Packed) -> Bool {
  opaque
  every level, gaps in @levels { is_level(ids, gaps, base_shift + level) }
}

// No gap is counted as longer than id_count, since any more items than that include a repeat.
pub fn Spacing.new(ids: Packed, id_count: Size) -> Spacing {
  claim result.is_for(ids)

  stride_count = ids.size.ceil_div(1 << base_shift)
  var gaps = List<Int>.filled(stride_count, id_count)
  part_size = max(stride_count.ceil_div(ids.parts_for(id_count)), 1)
  gaps.parallel_chunks(part_size, (first, edit part) => {
    invariant every later in first..stride_count { gaps[later] <= id_count }
    invariant every position in 0..min(first << base_shift, ids.size) {
      is_clear(ids, position, gaps[position >> base_shift])
    }

    find_gaps(edit part, ids, id_count, first)
  })

  var levels = List<Packed>()
  loop {
    invariant are_gaps(ids, gaps, base_shift + levels.size)

    spec shift = base_shift + levels.size
    pairs = List.filled_by(gaps.size, n => gaps[n..].first_items(2).min() else id_count)
    levels.push(Packed.of(pairs, id_count + 1))
    prove every n in 0..gaps.size {
      pairs[n] <= gaps[n] and (n + 1 == gaps.size or pairs[n] <= gaps[n + 1])
    }

    prove is_level(ids, levels[levels.size - 1], shift)
    if pairs.size <= 1 { return Spacing { levels } }
    gaps = List.filled_by(pairs.size.ceil_div(2), n => pairs[2 * n])
    prove every position in 0..ids.size { position >> (shift + 1) == (position >> shift) / 2 } by {
      shift_once_more(position, shift)
    }
  }
}

// Sets gaps[n] to the smallest gap that ends in stride first + n.
fn find_gaps(edit gaps: [Int], ids: Packed, id_count: Size, first: Size) {
  proved require every gap in gaps { gap <= id_count }
  claim every position in first << base_shift..min((first + gaps.size) << base_shift, ids.size) {
    is_clear(ids, position, gaps[(position >> base_shift) - first])
  }

  start = first << base_shift
  var latest = List.filled(id_count, -id_count)
  ids.for_each(max(start - id_count, 0), start, (position, id) => {
    invariant latest.size == id_count
      and has_latest(ids, latest, max(start - id_count, 0), position)

    latest[id] = position
  })

  for n, edit gap in gaps {
    spec done = min((first + n) << base_shift, ids.size)

    invariant latest.size == id_count and has_latest(ids, latest, max(start - id_count, 0), done)
    invariant every position in start..done {
      is_clear(ids, position, gaps[(position >> base_shift) - first])
    }

    from = (first + n) << base_shift
    var smallest = gap
    ids.for_each(from, min(from + (1 << base_shift), ids.size), (position, id) => {
      invariant latest.size == id_count
        and has_latest(ids, latest, max(start - id_count, 0), position)
      invariant smallest <= id_count
        and every seen in from..position { is_clear(ids, seen, smallest) }

      smallest = min(smallest, position - replace(edit latest[id], position))
    })

    gap = smallest
  }
}

// Any two occurrences of a value in from..to are at least this far apart. The range can't be empty.
pub inline fn Spacing.gap_in(self, from: Size, to: Size) -> Size {
  claim every ids: Packed {
    if @is_for(ids) and to <= ids.size { are_apart(ids, result, from, to) }
  }

  level = ((to - from - 1) >> base_shift).bit_width()
  @levels[level].get(from >> (base_shift + level))
}

// Returns the most times that a value can occur in a range of at most this length, if any two of
// its occurrences are `gap` apart.
pub inline fn cap_by_gap(gap: Size, length: Size) -> Size {
  claim every ids: Packed {
    every from: Size {
      every to: Size {
        every id: Size {
          if from < to <= from + length and are_apart(ids, gap, from, to) {
            times_in(ids, id, from, to) <= result
          }
        }
      }
    }
  } by {
    gap_caps_count(ids, gap, id, from, to, length)
  }

  (length - 1) / gap + 1
}
