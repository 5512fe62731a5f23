// Lists the commonest values in windows of every scale, so that a query can tell which few values
// could be common in its range.
//
// There are levels, whose strides double. A level serves the ranges that are at least one stride
// long and less than two. It has a window of three strides that starts at each multiple of the
// stride, so each of those ranges lies inside a window. No value occurs more often in the range
// than it does in that window.

import parallel
import ../counts { are_below, first_in, times_in }
import ../occurrences { Occurrences }
import ../packed { Packed, Width, number_at, same_numbers, store, width_below }
import ../tally { Tally, are_best_first, have_different_ids, is_sorting_of, sort_best_first }
import ./listing { Listing, listing_moves }

part proofs/shortlists

const strides_per_window = 3

// A scanned level's stride is at most 2 to this power, so that a window's counts fit in a u32.
pub const highest_scanned_shift = 30

// The windows that one core takes at a time, when it makes a level from the one below.
const windows_per_part = 256

// What a level's windows list: the values that occur at least `needed` times, up to `room` of them.
// Most levels are merged from the one below, which is faster than scanning the items but keeps its
// high floors. With `may_rescan`, a level is scanned afresh if those floors have got in the way.
pub data LevelPlan { needed: Int, room: Size, may_rescan: Bool } where needed >= 1

pub type Shortlists { first_shift: Size, levels: List<Level> }

// Every window of every level is true of these ids.
pub spec fn Shortlists.is_for(self, ids: Packed) -> Bool {
  every nth, level in @levels {
    identical(level.windows, Windows { ids, stride: 1 << (@first_shift + nth) })
  }
}

// No floor is above this in the level whose stride is 2^shift. It's 0 if there's no such level.
pub spec fn Shortlists.highest_floor(self, shift: Int) -> Int {
  if 0 <= shift - @first_shift < @levels.size {
    @levels[shift - @first_shift].highest_floor
  } else {
    0
  }
}

// A window's numbers are at starts[window]..starts[window + 1]. They're a count and an id for each
// listed value, best first, and then the window's floor.
type Level {
  starts: Packed,
  numbers: Packed,
  windows: ProofOnly<Windows>,
  highest_floor: ProofOnly<Int>,
}
  claim are_level(
    @starts,
    @numbers.all_bytes(),
    @numbers.width,
    @starts.size - 1,
    @windows,
    @highest_floor,
  )
  claim @highest_floor >= 0

// One window's values, best first. Any value that isn't listed occurs at most floor() times there.
pub type Shortlist { numbers: read Packed, start: Size, pub readonly size: Size }

pub spec fn Shortlist.listing(self) -> Listing {
  Listing { bytes: @numbers.all_bytes(), width: @numbers.width, start: @start, size: @size }
}

pub inline fn Shortlist.count_at(self, nth: Size) -> Size {
  claim result == @listing().count(nth)

  @numbers.get(@start + 2 * nth)
}

pub inline fn Shortlist.id_at(self, nth: Size) -> Size {
  claim result == @listing().id(nth)

  @numbers.get(@start + 2 * nth + 1)
}

pub inline fn Shortlist.floor(self) -> Size { @count_at(@size) }

// The first level has a stride of 2^first_shift, and is always scanned.
pub fn Shortlists.new(
  occurrences: Occurrences,
  first_shift: Size,
  plan_for: fn(Size) -> LevelPlan,
) -> Shortlists {
  claim result.is_for(occurrences.ids)

  // If there's room for every value, a floor only rises by merging.
  claim every shift in 0..63 {
    result.highest_floor(shift) == 0
      or plan_for(1 << shift).room < occurrences.id_count()
      or result.highest_floor(shift)
        <= max(plan_for(1 << shift).needed - 1, 2 * result.highest_floor(shift - 1))
  }

  var levels = List<Level>(), was_merged = false
  for shift in first_shift..occurrences.size().bit_width() {
    invariant levels.size == shift - first_shift

    invariant every nth, level in levels {
      plan_for(1 << (first_shift + nth)).room < occurrences.id_count()
        or level.highest_floor <= max(
          plan_for(1 << (first_shift + nth)).needed - 1,
          if nth == 0 { 0 } else { 2 * levels[nth - 1].highest_floor },
        )
    }

    stride = 1 << shift
    plan = plan_for(stride)
    highest_count = max(plan.needed, min(strides_per_window * stride, occurrences.size()))
    width = width_below(max(highest_count + 1, occurrences.id_count()))
    wants_scan = plan.may_rescan
      and was_merged
      and shift <= highest_scanned_shift
      and levels[levels.size - 1].has_high_floors()
    was_merged = false
    parts = if occurrences.cap_for(strides_per_window * stride) < plan.needed {
      empty_level(occurrences, stride, plan, width)
    } else if levels.last() is some(below) and not wants_scan {
      was_merged = true
      merge_level(occurrences, stride, plan, width, below)
    } else {
      scan_level(occurrences, stride, plan, width)
    }

    levels.push(Level(parts, width, proof_only(Windows { ids: occurrences.ids, stride })))
  }

  Shortlists { first_shift, levels }
}

// Returns the shortlist of a window that holds from..to, or none if the range is too short for one.
pub inline fn Shortlists.around(self, from: Size, to: Size) -> Shortlist? {
  claim if result is some(shortlist) {
    from < to
      and shortlist.listing().floor() <= @highest_floor((to - from).bit_width() - 1)
      and every ids: Packed {
        if @is_for(ids) and to <= ids.size { shortlist.listing().caps(ids, from, to) }
      }
  }

  shift = (to - from).bit_width() - 1
  if shift < @first_shift { return none }
  shortlist = @levels[shift - @first_shift].shortlist(from >> shift)

  shortlist
}

inline fn Level.shortlist(self, window: Size) -> Shortlist {
  claim @windows.has(window, result.listing(), @highest_floor)

  (start, end) = @starts.get_two(window)
  Shortlist { numbers: @numbers, start, size: (end - start) / 2 }
}

// Whether many windows have a floor that their commonest value might not beat in a range, which
// can be as little as a third of the window.
fn Level.has_high_floors(self) -> Bool {
  window_count = @starts.size - 1
  var high_count = 0
  for window in 0..window_count {
    shortlist = @shortlist(window)
    high_count += Int(5 * shortlist.floor() > shortlist.count_at(0))
  }

  16 * high_count > window_count
}

fn Level.new(parts: [LevelPart], width: Width, windows: ProofOnly<Windows>) -> Level {
  proved require are_joined(parts, width, windows)
  claim identical(result.windows, windows)
  claim result.highest_floor == 0
    or any part in parts { result.highest_floor == part.highest_floor }

  number_count = parts.sum(part => part.bytes.size) / width
  var starts = Packed.zeros(parts.sum(part => part.ends.size) + 1, width_below(number_count + 1))
  var bytes = List<u8>(), window = 0
  bytes.reserve_exact(number_count * width)
  var highest_floor: ProofOnly<Int> = proof_only(0)
  for nth, part in parts {
    invariant window == if nth == 0 { 0 } else { parts[nth - 1].end_window() }
    invariant 0 <= window < starts.size and bytes.size == starts.at(window) * width
    invariant window == parts[..nth].sum(done => done.ends.size)
      and starts.size == parts.sum(each => each.ends.size) + 1
    invariant are_level(starts, bytes, width, window, windows, highest_floor)

    spec (old_starts, old_bytes) = (starts, bytes)
    start = bytes.size / width
    for done, end in part.ends {
      invariant window == part.first_window + done
        and starts.size == old_starts.size
        and window < starts.size
      invariant has_starts_of(starts, old_starts, part, done)

      window += 1
      starts.set(window, start + end)
    }

    bytes.extend(part.bytes)
    proof part_joins(old_starts, old_bytes, highest_floor, part, starts, bytes)
    highest_floor = proof_only(max(highest_floor, part.highest_floor))
  }

  Level { starts, numbers: Packed.of_bytes(bytes, width), windows, highest_floor }
}

// Some consecutive windows of a level that's being made, and where each one's numbers end.
type LevelPart {
  width: Width,
  bytes: List<u8> = [],
  ends: List<Size> = [],
  windows: ProofOnly<Windows>,
  first_window: ProofOnly<Size>,
  highest_floor: ProofOnly<Int> = proof_only(0),
}
  claim @highest_floor >= 0 and @bytes.size == start_of(@ends, @ends.size) * @width
  claim are_part(@ends, @bytes, @width, @first_window, @windows, @highest_floor)

fn LevelPart.new(
  occurrences: Occurrences,
  stride: Size,
  first_window: Size,
  width: Width,
) -> LevelPart {
  LevelPart {
    width,
    windows: proof_only(Windows { ids: occurrences.ids, stride }),
    first_window: proof_only(first_window),
  }
}

// Adds a window, in which any value that has no tally occurs at most `untallied` times.
fn LevelPart.add(edit self, edit tallies: [Tally], untallied: Size, plan: LevelPlan) {
  spec lowest_floor = max(untallied, plan.needed - 1)
  proved require @windows.are_tallies(@end_window(), tallies, lowest_floor)
  claim @is_at(old @windows, old @first_window, (old self).end_window() + 1, old @width)
  claim is_sorting_of(tallies, old tallies)
  claim if are_below(@windows.ids, plan.room) {
    @highest_floor <= max(old @highest_floor, lowest_floor)
  }

  sort_best_first(edit tallies)
  floor = max(max(untallied, plan.needed - 1), tallies.get(plan.room)?.count else 0)
  proof if are_below(@windows.ids, plan.room) {
    room_for_all(@windows, @end_window(), tallies, lowest_floor, plan.room)
  }

  listed = tallies[..tallies.count(tally => tally.count > floor)]
  proof best_come_first(tallies, floor)
  start = @ends.last() else 0
  append_numbers(edit @bytes, @width, start, listed, floor)
  @ends.push(start + 2 * listed.size + 1)
  @highest_floor = proof_only(max(@highest_floor, floor))
  proof window_joins(old self, @bytes, tallies, listed.size, lowest_floor, floor)
}

inline fn append_numbers(
  edit bytes: List<u8>,
  width: Width,
  start: Size,
  listed: [Tally],
  floor: Size,
) {
  spec end = start + 2 * listed.size + 1
  proved require bytes.size == start * width
  claim bytes.size == end * width and number_at(bytes, width, end - 1) == floor
  claim every index in 0..start {
    number_at(bytes, width, index) == number_at(old bytes, width, index)
  }

  claim are_stored(bytes, width, start, listed, listed.size)

  bytes.grow_to((start + 2 * listed.size + 1) * width, 0)
  for nth, tally in listed {
    invariant bytes.size == end * width and are_stored(bytes, width, start, listed, nth)
    invariant every index in 0..start {
      number_at(bytes, width, index) == number_at(old bytes, width, index)
    }

    store(edit bytes, width, start + 2 * nth, tally.count)
    store(edit bytes, width, start + 2 * nth + 1, tally.id)
  }

  store(edit bytes, width, start + 2 * listed.size, floor)
}

// Makes a level in which no value occurs often enough to be listed.
fn empty_level(
  occurrences: Occurrences,
  stride: Size,
  plan: LevelPlan,
  width: Width,
) -> List<LevelPart> {
  spec windows = Windows { ids: occurrences.ids, stride }
  proved require occurrences.is_cap(plan.needed - 1, strides_per_window * stride)
  claim are_joined(result, width, windows)
  claim every part in result { part.has_floors_within(occurrences, plan, 0) }

  var part = LevelPart(occurrences, stride, 0, width), tallies = List<Tally>()
  for window in 0..occurrences.size().ceil_div(stride) {
    invariant part.is_at(windows, 0, window, width) and tallies.size == 0

    part.add(edit tallies, 0, plan)
  }

  [part]
}

// Makes a level by sliding a window over the items.
fn scan_level(
  occurrences: Occurrences,
  stride: Size,
  plan: LevelPlan,
  width: Width,
) -> List<LevelPart> {
  require stride <= 1 << highest_scanned_shift
  claim are_joined(result, width, Windows { ids: occurrences.ids, stride })
  claim every part in result { part.has_floors_within(occurrences, plan, 0) }

  window_count = occurrences.size().ceil_div(stride)
  part_count = min(occurrences.part_count(), window_count)
  parallel.filled_by(part_count, number => {
    (first, end) = (window_count * number / part_count, window_count * (number + 1) / part_count)
    scan_part(occurrences, stride, plan, width, first, end)
  })
}

// Makes the windows first..end of a scanned level.
fn scan_part(
  occurrences: Occurrences,
  stride: Size,
  plan: LevelPlan,
  width: Width,
  first: Size,
  end: Size,
) -> LevelPart {
  spec windows = Windows { ids: occurrences.ids, stride }
  require first <= end, first * stride <= occurrences.size()
  claim result.is_at(windows, first, end, width) and result.has_floors_within(occurrences, plan, 0)

  size = occurrences.size()
  var part = LevelPart(occurrences, stride, first, width), tallies = List<Tally>()
  var counts = List.filled(occurrences.id_count(), u32(0))

  // The ids whose counts are at least plan.needed.
  var listed = List.filled(min(strides_per_window * stride / plan.needed, counts.size) + 1, 0)
  var listed_count = 0, counted_to = first * stride
  for window in first..end {
    invariant part.is_at(windows, first, window, width)
      and part.has_floors_within(occurrences, plan, 0)

    (from, to) = (window * stride, min((window + strides_per_window) * stride, size))
    listed_count = count_entering(
      edit counts,
      edit listed,
      listed_count,
      occurrences,
      counted_to,
      to,
      plan.needed,
    )
    counted_to = to

    tallies.clear()
    for id in listed[..listed_count] { tallies.push(Tally { id, count: counts[id] }) }

    proof listed_are_tallies(windows, window, occurrences, counts, listed, tallies, plan.needed)
    spec (old_counts, unsorted) = (counts, tallies)
    part.add(edit tallies, 0, plan)

    count_leaving(edit counts, occurrences, from, min(from + stride, size))
    prove every id, count in counts {
      count < plan.needed or any tally in unsorted { tally.id == id }
    }

    listed_count = relist(edit listed, tallies, counts, plan.needed)
  }

  part
}

// Counts the items in from..to, and puts each id that reaches `needed` after the first listed_count
// in `listed`. Returns how many are listed then.
fn count_entering(
  edit counts: [u32],
  edit listed: [Int],
  listed_count: Size,
  occurrences: Occurrences,
  from: Size,
  to: Size,
  needed: Int,
) -> Size {
  proved require are_listed(listed, listed_count, counts, needed)
  claim are_listed(listed, result, counts, needed) and from <= to
  claim every id, count in counts {
    count == (old counts)[id] + times_in(occurrences.ids, id, from, to)
  }

  var next = listed_count
  occurrences.for_each(from, to, (position, id) => {
    invariant every each, count in counts {
      count == (old counts)[each] + times_in(occurrences.ids, each, from, position)
    }

    counts[id] += 1
    if counts[id] == needed {
      listed[next] = id
      next += 1
    }
  })

  next
}

// Takes the items in from..to off the counts.
inline fn count_leaving(edit counts: [u32], occurrences: Occurrences, from: Size, to: Size) {
  claim from <= to
  claim every id, count in counts {
    count == (old counts)[id] - times_in(occurrences.ids, id, from, to)
  }

  occurrences.for_each(from, to, (position, id) => {
    invariant every each, count in counts {
      count == (old counts)[each] - times_in(occurrences.ids, each, from, position)
    }

    counts[id] -= 1
  })
}

// Lists those of the tallies' ids that still have `needed`, and returns how many do.
inline fn relist(edit listed: [Int], tallies: [Tally], counts: [u32], needed: Int) -> Size {
  proved require have_different_ids(tallies)
  proved require every id, count in counts {
    count < needed or any tally in tallies { tally.id == id }
  }

  claim are_listed(listed, result, counts, needed)

  var listed_count = 0
  for nth, tally in tallies {
    invariant every place in 0..listed_count {
      any done in 0..nth { tallies[done].id == listed[place] }
    }

    listed[listed_count] = tally.id
    listed_count += Int(counts[tally.id] >= needed)
  }

  listed_count
}

// Makes a level from the one below. Each window is two of that level's, end to end, so a value
// that neither half lists occurs at most as often as their floors together.
fn merge_level(
  occurrences: Occurrences,
  stride: Size,
  plan: LevelPlan,
  width: Width,
  below: Level,
) -> List<LevelPart> {
  proved require below.is_below(occurrences, stride)
  claim are_joined(result, width, Windows { ids: occurrences.ids, stride })
  claim every part in result {
    part.has_floors_within(occurrences, plan, 2 * below.highest_floor)
  }

  window_count = occurrences.size().ceil_div(stride)
  parallel.filled_by(window_count.ceil_div(windows_per_part), number => {
    (first, end) = (number * windows_per_part, min((number + 1) * windows_per_part, window_count))
    merge_part(occurrences, stride, plan, width, below, first, end)
  })
}

// Makes the windows first..end of a merged level.
fn merge_part(
  occurrences: Occurrences,
  stride: Size,
  plan: LevelPlan,
  width: Width,
  below: Level,
  first: Size,
  end: Size,
) -> LevelPart {
  spec windows = Windows { ids: occurrences.ids, stride }
  require first <= end, (end - 1) * stride <= occurrences.size()
  proved require below.is_below(occurrences, stride)
  claim result.is_at(windows, first, end, width)
  claim result.has_floors_within(occurrences, plan, 2 * below.highest_floor)

  size = occurrences.size()
  var part = LevelPart(occurrences, stride, first, width)
  var tallies = List<Tally>()
  var listed = Map<Size, Halves>()
  for window in first..end {
    invariant part.is_at(windows, first, window, width)
    invariant part.has_floors_within(occurrences, plan, 2 * below.highest_floor)

    (from, to) = (window * stride, min((window + strides_per_window) * stride, size))
    middle = min(from + strides_per_window * stride / 2, size)
    prove from == windows.edge(window) == below.windows.edge(2 * window) and from <= middle <= to
    prove middle == below.windows.edge(2 * window + strides_per_window)
    prove to == below.windows.edge(2 * window + 2 * strides_per_window)
    left = below.shortlist(2 * window)
    proof unfold left.listing().is_exact(occurrences.ids, from, middle)
    var floors = left.floor()
    listed.clear()
    for nth in 0..left.size {
      invariant are_halves(listed, occurrences.ids, from, middle, to)
      invariant every done in 0..nth { has_id(listed, left.listing().id(done)) }

      listed[left.id_at(nth)] = Halves { left: left.count_at(nth) }
    }

    prove every id: Size {
      listed.has(id) or times_in(occurrences.ids, id, from, middle) <= floors
    }

    if middle < size {
      right = below.shortlist(2 * window + strides_per_window)
      proof unfold right.listing().is_exact(occurrences.ids, middle, to)
      for nth in 0..right.size {
        invariant are_halves(listed, occurrences.ids, from, middle, to)
        invariant every id: Size {
          listed.has(id) or times_in(occurrences.ids, id, from, middle) <= floors
        }

        invariant every done in 0..nth { has_id(listed, right.listing().id(done)) }

        listed.get_or_insert(right.id_at(nth), Halves {}).right = right.count_at(nth)
      }

      floors += right.floor()
    }

    prove every id: Size {
      listed.has(id) or times_in(occurrences.ids, id, from, to) <= floors
    }

    add_halves(edit tallies, listed, occurrences, from, middle, to)
    part.add(edit tallies, floors, plan)
  }

  part
}

// Replaces the tallies with those of the listed values in from..to.
inline fn add_halves(
  edit tallies: List<Tally>,
  listed: Map<Size, Halves>,
  occurrences: Occurrences,
  from: Size,
  middle: Size,
  to: Size,
) {
  proved require from <= middle <= to <= occurrences.size()
    and are_halves(listed, occurrences.ids, from, middle, to)
  claim have_different_ids(tallies)
  claim every tally in tallies { tally.count == times_in(occurrences.ids, tally.id, from, to) }
  claim every id: Size {
    not listed.has(id) or any tally in tallies { tally.id == id }
  }

  tallies.clear()
  for nth in 0..listed.size {
    invariant tallies.size == nth and every done, tally in tallies {
      tally.id == listed.key_at(done)
        and tally.count == times_in(occurrences.ids, tally.id, from, to)
    }

    (id, halves) = (listed.key_at(nth), listed.value_at(nth))
    in_left = halves.left else occurrences.count(id, from, middle)
    in_right = halves.right else occurrences.count(id, middle, to)
    tallies.push(Tally { id, count: in_left + in_right })
  }
}

// A value's counts in the halves of a window that list it.
data Halves { left: Size? = none, right: Size? = none }
