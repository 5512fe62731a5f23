// How close together two occurrences of the same value come, in each part of the sequence. If
// values take turns, that caps every count in a range at about what its winner has.

import ./packed { Packed }

// The log of the shortest stride.
const base_shift = 10

// Each level's stride is twice the last one's. Its item n has the smallest gap that ends in stride
// n or n + 1, so it covers any range that starts in stride n and is at most a stride long.
pub type Spacing { levels: List<Packed> }

// No gap is counted as longer than id_count, since any more items than that include a repeat.
pub fn Spacing.new(ids: Packed, id_count: Size) -> Spacing {
  stride_count = ids.size.ceil_div(1 << base_shift)
  var gaps = List<Int>.filled(stride_count, id_count)
  part_size = max(stride_count.ceil_div(ids.parts_for(id_count)), 1)
  gaps.parallel_chunks(part_size, (first, edit part) => find_gaps(edit part, ids, id_count, first))

  var levels = List<Packed>()
  loop {
    pairs = List.filled_by(gaps.size, n => gaps[n..].first_items(2).min() else id_count)
    levels.push(Packed.of(pairs, id_count + 1))
    if pairs.size <= 1 { return Spacing { levels } }
    gaps = List.filled_by(pairs.size.ceil_div(2), n => pairs[2 * n])
  }
}

// Sets gaps[n] to the smallest gap that ends in stride first + n.
fn find_gaps(edit gaps: [Int], ids: Packed, id_count: Size, first: Size) {
  start = first << base_shift
  var latest = List.filled(id_count, -id_count)
  ids.for_each(max(start - id_count, 0), start, (position, id) => { latest[id] = position })
  for n, edit gap in gaps {
    from = (first + n) << base_shift
    var smallest = gap
    ids.for_each(from, min(from + (1 << base_shift), ids.size), (position, id) => {
      smallest = min(smallest, position - replace(edit latest[id], position))
    })

    gap = smallest
  }
}

// Any two occurrences of a value in from..to are at least this far apart. The range can't be empty.
pub inline fn Spacing.gap_in(self, from: Size, to: Size) -> Size {
  level = ((to - from - 1) >> base_shift).bit_width()
  @levels[level].get(from >> (base_shift + level))
}
