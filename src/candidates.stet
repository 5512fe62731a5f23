// The index that finds every value above a share of a range.
//
// It has levels, whose strides double. A level serves the ranges that are at least one stride long
// and less than two. It has a window of three strides that starts at each multiple of the stride,
// so each of those ranges lies inside a window. A window's candidates are the values that occur in
// it often enough to be above the share of one stride. There are fewer than 3 / share of them, and
// a query counts each one.

import ./occurrences { Occurrences }
import ./packed { Packed }
import ./share { Share }
import ./tally { Tally }

const strides_per_window = 3

// Levels start at the first stride where a candidate needs this many occurrences. Below that, a
// window could have nearly as many candidates as a range has items, so the range is just scanned.
const lowest_indexed_count = 8

pub type Candidates { pub readonly share: Share, levels: List<Level> }

// A window's candidates are at starts[window]..starts[window + 1] in ids.
type Level { stride: Int, starts: Packed, ids: Packed }

pub fn Candidates.new(occurrences: Occurrences, share: Share) -> Candidates {
  var levels = List<Level>(), stride = 1
  while stride <= occurrences.size() {
    needed = share.lowest_count_above(stride)
    if needed >= lowest_indexed_count {
      levels.push(Level(occurrences, stride, needed, levels.last()))
    }

    stride *= 2
  }

  Candidates { share, levels }
}

// Returns the tallies of the values above the share of from..to, best first.
pub fn Candidates.above(self, occurrences: Occurrences, from: Size, to: Size) -> List<Tally> {
  require from <= to <= occurrences.size()

  needed = @share.lowest_count_above(to - from)
  level = @levels.last_where(level => level.stride <= to - from) else {
    if from == to or (to - from - 1) / occurrences.gap_in(from, to) + 1 < needed { return [] }
    return occurrences.scan_frequent(from, to, needed)
  }

  var tallies = count_each(occurrences, level.ids_for(from / level.stride), from, to, needed)
  tallies.sort_with((a, b) => a.beats(b))
  tallies
}

// `below` is the level with half this stride, if there is one.
fn Level.new(occurrences: Occurrences, stride: Int, needed: Int, below: read Level?) -> Level {
  var starts: List<Size> = [0], ids = List<Size>()
  for window in 0..occurrences.size().ceil_div(stride) {
    from = window * stride
    to = min(from + strides_per_window * stride, occurrences.size())
    tallies = match below {
      some(level) => count_each(occurrences, level.ids_for_double(window), from, to, needed)
      none => occurrences.scan_frequent(from, to, needed)
    }

    for tally in tallies { ids.push(tally.id) }
    starts.push(ids.size)
  }

  Level {
    stride,
    starts: Packed.of(starts, ids.size + 1),
    ids: Packed.of(ids, occurrences.id_count()),
  }
}

fn Level.window_count(self) -> Size { @starts.size - 1 }

fn Level.ids_for(self, window: Int) -> List<Size> {
  start = @starts.get(window)
  List.filled_by(@starts.get(window + 1) - start, offset => @ids.get(start + offset))
}

// A window of the next level up is two of this level's, end to end. A value that's above the share
// of two strides there is above the share of one in at least one half, so it's a candidate here.
fn Level.ids_for_double(self, double_window: Int) -> List<Size> {
  left = 2 * double_window
  right = left + strides_per_window
  var ids = @ids_for(left)
  if right < @window_count() { ids.append(@ids_for(right)) }
  ids.sort()
  ids.dedup()
  ids
}

// Tallies those of the ids that occur at least `needed` times in from..to.
fn count_each(
  occurrences: Occurrences,
  ids: [Size],
  from: Int,
  to: Int,
  needed: Int,
) -> List<Tally> {
  var tallies = List<Tally>()
  for id in ids {
    count = occurrences.count(id, from, to)
    if count >= needed { tallies.push(Tally { id, count }) }
  }

  tallies
}
