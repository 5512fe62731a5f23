// Packs windows into the parts of a level, which different cores can make, and joins those parts.

part of shortlists

// Some consecutive windows of a level that's being made, and where each one's numbers end.
type LevelPart {
  width: Width,
  bytes: List<u8> = [],
  ends: List<Size> = [],
  windows: ProofOnly<Windows>,
  first_window: ProofOnly<Size>,
  highest_floor: ProofOnly<Int> = proof_only(0),
}
  claim @highest_floor >= 0 and @bytes.size == start_of(@ends, @ends.size) * @width
  claim are_part(@ends, @bytes, @width, @first_window, @windows, @highest_floor)

fn LevelPart.new(
  occurrences: Occurrences,
  stride: Size,
  first_window: Size,
  width: Width,
) -> LevelPart {
  LevelPart {
    width,
    windows: proof_only(Windows { ids: occurrences.ids, stride }),
    first_window: proof_only(first_window),
  }
}

// Adds a window, in which any value that has no tally occurs at most `untallied` times.
fn LevelPart.add(edit self, edit tallies: [Tally], untallied: Size, plan: LevelPlan) {
  spec lowest_floor = max(untallied, plan.needed - 1)
  proved require @windows.are_tallies(@end_window(), tallies, lowest_floor)
  claim @is_at(old @windows, old @first_window, (old self).end_window() + 1, old @width)
  claim is_sorting_of(tallies, old tallies)
  claim if are_below(@windows.ids, plan.room) {
    @highest_floor <= max(old @highest_floor, lowest_floor)
  }

  sort_best_first(edit tallies)
  floor = max(max(untallied, plan.needed - 1), tallies.get(plan.room)?.count else 0)
  proof if are_below(@windows.ids, plan.room) {
    room_for_all(@windows, @end_window(), tallies, lowest_floor, plan.room)
  }

  listed = tallies[..tallies.count(tally => tally.count > floor)]
  proof best_come_first(tallies, floor)
  start = @ends.last() else 0
  append_numbers(edit @bytes, @width, start, listed, floor)
  @ends.push(start + 2 * listed.size + 1)
  @highest_floor = proof_only(max(@highest_floor, floor))
  proof window_joins(old self, @bytes, tallies, listed.size, lowest_floor, floor)
}

inline fn append_numbers(
  edit bytes: List<u8>,
  width: Width,
  start: Size,
  listed: [Tally],
  floor: Size,
) {
  spec end = start + 2 * listed.size + 1
  proved require bytes.size == start * width
  claim bytes.size == end * width and number_at(bytes, width, end - 1) == floor
  claim every index in 0..start {
    number_at(bytes, width, index) == number_at(old bytes, width, index)
  }

  claim are_stored(bytes, width, start, listed, listed.size)

  bytes.grow_to((start + 2 * listed.size + 1) * width, 0)
  for nth, tally in listed {
    invariant bytes.size == end * width and are_stored(bytes, width, start, listed, nth)
    invariant every index in 0..start {
      number_at(bytes, width, index) == number_at(old bytes, width, index)
    }

    store(edit bytes, width, start + 2 * nth, tally.count)
    store(edit bytes, width, start + 2 * nth + 1, tally.id)
  }

  store(edit bytes, width, start + 2 * listed.size, floor)
}

fn Level.new(parts: [LevelPart], width: Width, windows: ProofOnly<Windows>) -> Level {
  proved require are_joined(parts, width, windows)
  claim identical(result.windows, windows)
  claim result.highest_floor == 0
    or any part in parts { result.highest_floor == part.highest_floor }

  number_count = parts.sum(part => part.bytes.size) / width
  var starts = Packed.zeros(parts.sum(part => part.ends.size) + 1, width_below(number_count + 1))
  var bytes = List<u8>(), window = 0
  bytes.reserve_exact(number_count * width)
  var highest_floor: ProofOnly<Int> = proof_only(0)
  for nth, part in parts {
    invariant window == if nth == 0 { 0 } else { parts[nth - 1].end_window() }
    invariant 0 <= window < starts.size and bytes.size == starts.at(window) * width
    invariant window == parts[..nth].sum(done => done.ends.size)
      and starts.size == parts.sum(each => each.ends.size) + 1
    invariant are_level(starts, bytes, width, window, windows, highest_floor)

    spec (old_starts, old_bytes) = (starts, bytes)
    start = bytes.size / width
    for done, end in part.ends {
      invariant window == part.first_window + done
        and starts.size == old_starts.size
        and window < starts.size
      invariant has_starts_of(starts, old_starts, part, done)

      window += 1
      starts.set(window, start + end)
    }

    bytes.extend(part.bytes)
    proof part_joins(old_starts, old_bytes, highest_floor, part, starts, bytes)
    highest_floor = proof_only(max(highest_floor, part.highest_floor))
  }

  Level { starts, numbers: Packed.of_bytes(bytes, width), windows, highest_floor }
}
