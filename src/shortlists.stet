// Lists the commonest values in windows of every scale, so that a query can tell which few values
// could be common in its range.
//
// There are levels, whose strides double. A level serves the ranges that are at least one stride
// long and less than two. It has a window of three strides that starts at each multiple of the
// stride, so each of those ranges lies inside a window. No value occurs more often in the range
// than it does in that window.

import parallel
import ./occurrences { Occurrences }
import ./packed { Packed, Width, store, width_below }
import ./tally { Tally, sort_best_first }

const strides_per_window = 3

// A scanned level's stride is at most 2 to this power, so that a window's counts fit in a u32.
pub const highest_scanned_shift = 30

// The windows that one core takes at a time, when it makes a level from the one below.
const windows_per_part = 256

// What a level's windows list: the values that occur at least `needed` times, up to `room` of them.
// Most levels are merged from the one below, which is faster than scanning the items but keeps its
// high floors. With `may_rescan`, a level is scanned afresh if those floors have got in the way.
pub data Plan { needed: Int, room: Size, may_rescan: Bool }

pub type Shortlists { first_shift: Size, levels: List<Level> }

// A window's numbers are at starts[window]..starts[window + 1]. They're a count and an id for each
// listed value, best first, and then the window's floor.
type Level { starts: Packed, numbers: Packed }

// One window's values, best first. Any value that isn't listed occurs at most floor() times there.
pub type Shortlist { numbers: read Packed, start: Size, pub readonly size: Size }

pub inline fn Shortlist.count_at(self, nth: Size) -> Size { @numbers.get(@start + 2 * nth) }

pub inline fn Shortlist.id_at(self, nth: Size) -> Size { @numbers.get(@start + 2 * nth + 1) }

pub inline fn Shortlist.floor(self) -> Size { @count_at(@size) }

// The first level has a stride of 2^first_shift, and is always scanned.
pub fn Shortlists.new(
  occurrences: Occurrences,
  first_shift: Size,
  plan_for: fn(Size) -> Plan,
) -> Shortlists {
  var levels = List<Level>(), was_merged = false
  for shift in first_shift..occurrences.size().bit_width() {
    stride = 1 << shift
    plan = plan_for(stride)
    highest_count = max(plan.needed, min(strides_per_window * stride, occurrences.size()))
    width = width_below(max(highest_count + 1, occurrences.id_count()))
    wants_scan = plan.may_rescan
      and was_merged
      and shift <= highest_scanned_shift
      and levels[levels.size - 1].has_high_floors()
    was_merged = false
    parts = if occurrences.cap_for(strides_per_window * stride) < plan.needed {
      empty_level(occurrences.size().ceil_div(stride), plan, width)
    } else if levels.last() is some(below) and not wants_scan {
      was_merged = true
      merge_level(occurrences, stride, plan, width, below)
    } else {
      scan_level(occurrences, stride, plan, width)
    }

    levels.push(Level(parts, width))
  }

  Shortlists { first_shift, levels }
}

// Returns the shortlist of a window that holds from..to, or none if the range is too short for one.
pub inline fn Shortlists.around(self, from: Size, to: Size) -> Shortlist? {
  shift = (to - from).bit_width() - 1
  if shift < @first_shift { return none }
  @levels[shift - @first_shift].shortlist(from >> shift)
}

inline fn Level.shortlist(self, window: Size) -> Shortlist {
  (start, end) = @starts.get_two(window)
  Shortlist { numbers: @numbers, start, size: (end - start) / 2 }
}

// Whether many windows have a floor that their commonest value might not beat in a range, which
// can be as little as a third of the window.
fn Level.has_high_floors(self) -> Bool {
  window_count = @starts.size - 1
  var high_count = 0
  for window in 0..window_count {
    shortlist = @shortlist(window)
    high_count += Int(5 * shortlist.floor() > shortlist.count_at(0))
  }

  16 * high_count > window_count
}

fn Level.new(parts: [Part], width: Width) -> Level {
  number_count = parts.sum(part => part.bytes.size) / width
  var starts = Packed.zeros(parts.sum(part => part.ends.size) + 1, width_below(number_count + 1))
  var bytes = List<u8>(), window = 0
  bytes.reserve_exact(number_count * width)
  for part in parts {
    start = bytes.size / width
    for end in part.ends {
      window += 1
      starts.set(window, start + end)
    }

    bytes.extend(part.bytes)
  }

  Level { starts, numbers: Packed.of_bytes(bytes, width) }
}

// Some consecutive windows of a level that's being made, and where each one's numbers end.
type Part { width: Width, bytes: List<u8> = [], ends: List<Size> = [] }

// Adds a window, in which any value that has no tally occurs at most `untallied` times.
fn Part.add(edit self, edit tallies: [Tally], untallied: Size, plan: Plan) {
  sort_best_first(edit tallies)
  floor = max(max(untallied, plan.needed - 1), tallies.get(plan.room)?.count else 0)
  listed = tallies[..tallies.count(tally => tally.count > floor)]
  start = @ends.last() else 0
  end = start + 2 * listed.size + 1
  @bytes.grow_to(end * @width, 0)
  for nth, tally in listed {
    store(edit @bytes, @width, start + 2 * nth, tally.count)
    store(edit @bytes, @width, start + 2 * nth + 1, tally.id)
  }

  store(edit @bytes, @width, end - 1, floor)
  @ends.push(end)
}

// Makes a level in which no value occurs often enough to be listed.
fn empty_level(window_count: Size, plan: Plan, width: Width) -> List<Part> {
  var part = Part { width }, tallies = List<Tally>()
  for _ in 0..window_count { part.add(edit tallies, 0, plan) }
  [part]
}

// Makes a level by sliding a window over the items.
fn scan_level(occurrences: Occurrences, stride: Size, plan: Plan, width: Width) -> List<Part> {
  require stride <= 1 << highest_scanned_shift

  size = occurrences.size()
  window_count = size.ceil_div(stride)
  part_count = min(occurrences.part_count(), window_count)
  parallel.filled_by(part_count, number => {
    var part = Part { width }, tallies = List<Tally>()
    var counts = List.filled(occurrences.id_count(), u32(0))

    // The ids whose counts are at least plan.needed.
    var listed = List.filled(min(strides_per_window * stride / plan.needed, counts.size) + 1, 0)
    var listed_count = 0
    first = window_count * number / part_count
    var counted_to = first * stride
    for window in first..window_count * (number + 1) / part_count {
      (from, to) = (window * stride, min((window + strides_per_window) * stride, size))
      listed_count =
        count_in(edit counts, edit listed, listed_count, occurrences, counted_to, to, plan.needed)
      counted_to = to

      tallies.clear()
      for id in listed[..listed_count] { tallies.push(Tally { id, count: counts[id] }) }
      part.add(edit tallies, 0, plan)

      occurrences.for_each(from, min(from + stride, size), (_, id) => { counts[id] -= 1 })
      listed_count = 0
      for tally in tallies {
        listed[listed_count] = tally.id
        listed_count += Int(counts[tally.id] >= plan.needed)
      }
    }

    part
  })
}

// Counts the items in from..to, and puts each id that reaches `needed` after the first listed_count
// in `listed`. Returns how many are listed then.
fn count_in(
  edit counts: [u32],
  edit listed: [Int],
  listed_count: Size,
  occurrences: Occurrences,
  from: Size,
  to: Size,
  needed: Int,
) -> Size {
  var next = listed_count
  occurrences.for_each(from, to, (_, id) => {
    counts[id] += 1
    if counts[id] == needed {
      listed[next] = id
      next += 1
    }
  })

  next
}

// Makes a level from the one below. Each window is two of that level's, end to end, so a value
// that neither half lists occurs at most as often as their floors together.
fn merge_level(
  occurrences: Occurrences,
  stride: Size,
  plan: Plan,
  width: Width,
  below: Level,
) -> List<Part> {
  size = occurrences.size()
  window_count = size.ceil_div(stride)
  parallel.filled_by(window_count.ceil_div(windows_per_part), number => {
    var part = Part { width }, tallies = List<Tally>(), listed = Map<Size, Halves>()
    for window in number * windows_per_part..min((number + 1) * windows_per_part, window_count) {
      (from, to) = (window * stride, min((window + strides_per_window) * stride, size))
      middle = min(from + strides_per_window * stride / 2, size)
      left = below.shortlist(2 * window)
      var floors = left.floor()
      listed.clear()
      for nth in 0..left.size {
        listed[left.id_at(nth)] = Halves { left: left.count_at(nth) }
      }

      if middle < size {
        right = below.shortlist(2 * window + strides_per_window)
        floors += right.floor()
        for nth in 0..right.size {
          listed.get_or_insert(right.id_at(nth), Halves {}).right = right.count_at(nth)
        }
      }

      tallies.clear()
      for id, halves in listed {
        in_left = halves.left else occurrences.count(id, from, middle)
        in_right = halves.right else occurrences.count(id, middle, to)
        tallies.push(Tally { id, count: in_left + in_right })
      }

      part.add(edit tallies, floors, plan)
    }

    part
  })
}

// A value's counts in the halves of a window that list it.
data Halves { left: Size? = none, right: Size? = none }
