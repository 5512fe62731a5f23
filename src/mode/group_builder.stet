// Makes the groups, by counting each block's contenders and then sorting those counts into
// profiles.

part of groups

// Each batch of groups has its own scratch space, and can have its own core.
const batch_count = 8

internal fn Groups.new(occurrences: Occurrences, block_size: Size, block_count: Size) -> Groups {
  spec ids = occurrences.ids
  proved require block_size >= 1 and block_count * block_size <= ids.size
  claim result.is_for(Grid { ids, block_size, block_count, contenders: result.contenders })
  claim Grid { ids, block_size, block_count, contenders: result.contenders }.has_every_winner()

  contenders = Contenders(occurrences, block_size, block_count)
  group_count = block_count.ceil_div(group_blocks)
  batch_size = max(group_count.ceil_div(batch_count), 1)
  batches = parallel.filled_by(group_count.ceil_div(batch_size), batch => {
    (first, end) = (batch * batch_size, min((batch + 1) * batch_size, group_count))
    build_batch(occurrences, block_size, block_count, contenders, first, end)
  })

  var groups = List<Group>()
  for nth, batch in take batches {
    invariant groups.size == min(nth * batch_size, group_count)

    groups.append(batch)
  }

  Groups { groups, contenders: contenders.tallies }
}

// Makes the groups first..end.
fn build_batch(
  occurrences: Occurrences,
  block_size: Size,
  block_count: Size,
  contenders: Contenders,
  first: Size,
  end: Size,
) -> List<Group> {
  spec grid = Grid { ids: occurrences.ids, block_size, block_count, contenders: contenders.tallies }
  require first <= end
  proved require block_size >= 1 and contenders.is_for(grid)
  claim result.size == end - first
  claim every nth, group in result { group.is_for(grid, (first + nth) * group_blocks) }

  Contenders { tallies, numbers, weakest_wins } = contenders
  var builder = GroupBuilder(tallies.size, min(block_count, group_blocks) * block_size)
  var groups = List<Group>()
  for number in first..end {
    invariant builder.runs.size == 0
      and builder.is_clear(tallies.size)
      and groups.size == number - first

    weakest = weakest_wins[number]
    first_block = number * group_blocks
    own_blocks = min(block_count - first_block, group_blocks)
    for block in 0..own_blocks {
      spec before = builder
      from = (first_block + block) * block_size
      builder.add_block(occurrences, numbers, from, from + block_size, u8(block))
      proof block_is_added(before, builder, grid, numbers, first_block, block)
    }

    spec full = builder
    group = builder.finish(own_blocks, weakest, tallies)
    proof group_is_true(group, full, grid, weakest_wins, number)
    groups.push(group)
  }

  groups
}

// Gathers one group after another. `counts` has an item for each contender, and one more that all
// the other values share. They're 0 between calls. `owners` has the contender of each run.
type GroupBuilder { counts: List<Int>, owners: Packed, runs: List<Run> = [], seen: List<Size> = [] }

fn GroupBuilder.new(contender_count: Size, group_size: Size) -> GroupBuilder {
  GroupBuilder {
    counts: List.filled(contender_count + 1, 0),
    owners: Packed.zeros(group_size, width_below(contender_count)),
  }
}

fn GroupBuilder.add_block(
  edit self,
  occurrences: Occurrences,
  numbers: [Size],
  from: Size,
  to: Size,
  block: u8,
) {
  spec last = old @counts.size - 1
  proved require @is_clear(last)
  claim @is_clear(last) and @extends(old self, block)
  claim every contender in 0..last {
    added_runs(@owners, @runs, contender, old @runs.size, @runs.size)
      == times_numbered(occurrences.ids, numbers, contender, from, to)
  }

  @seen.grow_to(min(to - from, @counts.size) + 1, 0)
  seen_count = count_block(edit @counts, edit @seen, occurrences, numbers, from, to)
  @counts[@counts.size - 1] = 0
  for nth in 0..seen_count {
    invariant @counts.size == last + 1 and @counts[last] == 0 and @extends(old self, block)

    invariant every contender in 0..last {
      added_runs(@owners, @runs, contender, old @runs.size, @runs.size) + @counts[contender]
        == times_numbered(occurrences.ids, numbers, contender, from, to)
    }

    contender = @seen[nth]
    count = replace(edit @counts[contender], 0)
    add_runs(edit @owners, edit @runs, contender, block, count, proof_only(old @runs.size))
  }
}

// Counts each contender in from..to, lists them in `seen`, and returns how many there are.
inline fn count_block(
  edit counts: [Int],
  edit seen: [Size],
  occurrences: Occurrences,
  numbers: [Size],
  from: Size,
  to: Size,
) -> Size {
  proved require every count in counts { count == 0 }
  claim result <= seen.size
    and have_counted(counts, seen, result, occurrences.ids, numbers, from, to)

  var seen_count = 0
  occurrences.for_each(from, to, (position, id) => {
    invariant 0 <= seen_count <= seen.size
      and have_counted(counts, seen, seen_count, occurrences.ids, numbers, from, position)

    contender = numbers[id]
    seen[seen_count] = contender
    seen_count += Int(counts[contender] == 0)
    counts[contender] += 1
  })

  seen_count
}

// Adds runs for a contender's count in one block. The block's own runs start at `start`.
inline fn add_runs(
  edit owners: Packed,
  edit runs: List<Run>,
  contender: Size,
  block: u8,
  count: Int,
  start: ProofOnly<Int>,
) {
  proved require count >= 0 and 0 <= start <= runs.size
  claim are_extended(old owners, old runs, owners, runs, block)
  claim every nth in old runs.size..runs.size { owners.at(nth) == contender and count > 0 }
  claim every each: Int {
    added_runs(owners, runs, each, start, runs.size)
      == added_runs(old owners, old runs, each, start, old runs.size)
        + if each == contender { count } else { 0 }
  }

  var left = count
  while left > 0 {
    invariant every each: Int {
      added_runs(owners, runs, each, start, runs.size)
        == added_runs(old owners, old runs, each, start, old runs.size)
          + if each == contender { count - left } else { 0 }
    }

    spec (old_owners, old_runs) = (owners, runs)
    part = u8(min(left, 255))
    owners.set(runs.size, contender)
    runs.push(Run { block, count: part })
    left -= part
    proof same_added_runs(old_owners, old_runs, owners, runs, start, old_runs.size)
  }
}

// Makes a group of the blocks that were added.
fn GroupBuilder.finish(edit self, block_count: Size, weakest_win: Size, totals: [Tally]) -> Group {
  proved require @is_clear(totals.size)
  claim @is_clear(totals.size) and @runs.size == 0
  claim result.block_count == block_count and result.weakest_win == weakest_win
  claim result.is_made_of(old @owners, old @runs, totals)

  spec (owners, runs) = (@owners, @runs)
  var contenders = list_owners(edit @counts, @owners, @runs.size)
  magnitude_ends = sort_by_magnitude(edit contenders, totals)
  sorted = sort_runs(edit @counts, contenders, @owners, @runs)
  spec ends = @counts
  @runs.clear()
  var profiles = Profiles(), recent = List<Size>.filled(contenders.size, 0), end = 0
  var profile_numbers = List<Size>()
  profile_numbers.reserve_exact(contenders.size)
  for member, contender in contenders {
    invariant @counts.size == ends.size and end == end_of(ends, contenders, member - 1)
    invariant every later in member..contenders.size {
      @counts[contenders[later]] == ends[contenders[later]]
    }

    invariant every each, count in @counts {
      count == 0 or any later in member..contenders.size { contenders[later] == each }
    }

    invariant profile_numbers.size == member and every done, number in profile_numbers {
      profiles.has(number, owned_runs(owners, runs, contenders[done], runs.size))
    }

    begin = replace(edit end, replace(edit @counts[contender], 0))
    profile_numbers.push(profiles.number_for(sorted[begin..end], edit recent))
  }

  group = Group {
    block_count,
    weakest_win,
    contenders: Packed.of(contenders, @counts.size),
    profile_numbers: Packed.of(profile_numbers, profiles.totals.size),
    magnitude_ends,
    runs: profiles.runs[..].list(),
    starts: Packed.of(profiles.starts, profiles.runs.size + 1),
    totals: Packed.of(profiles.totals, (profiles.totals.max() else 0) + 1),
  }

  prove every number in 0..profiles.totals.size {
    identical(group.run_list(number), profiles.run_list(number))
  } by {
    unfold group.run_list(number)
  }

  prove every member, contender in contenders {
    group.contender(member) == contender and group.profile(member) == profile_numbers[member]
  }

  group
}

// Returns the owners of the first `size` runs, once each, and counts each one's runs.
inline fn list_owners(edit counts: [Int], owners: Packed, size: Size) -> List<Size> {
  proved require every count in counts { count == 0 }
  claim size <= owners.size and are_owners(result, counts, owners, size)

  var contenders = List<Size>()
  owners.for_each(0, size, (nth, contender) => {
    invariant are_owners(contenders, counts, owners, nth)

    if counts[contender] == 0 { contenders.push(contender) }
    counts[contender] += 1
  })

  contenders
}

// Sorts contenders by falling magnitude, and returns how many have at least each magnitude.
inline fn sort_by_magnitude(edit contenders: [Size], totals: [Tally]) -> [Size; 64] {
  claim is_permutation(contenders, old contenders) and are_by_magnitude(contenders, totals, result)

  contenders.sort_by_int(contender => 63 - totals[contender].count.bit_width())
  var magnitude_ends: [Size; 64] = [0; 64]
  for member, contender in contenders {
    invariant every done in 0..member {
      contenders[done] < totals.size
        and done < magnitude_ends[totals[contenders[done]].count.bit_width()]
    }

    magnitude_ends[totals[contender].count.bit_width()] = member + 1
  }

  spec own_ends = magnitude_ends
  for magnitude in reverse 0..63 {
    invariant every low in magnitude..64 {
      every high in low..64 { magnitude_ends[low] >= own_ends[high] }
    }

    magnitude_ends[magnitude] = max(magnitude_ends[magnitude], magnitude_ends[magnitude + 1])
  }

  magnitude_ends
}

// A counting sort by contender, which leaves the end of each one's runs in `counts`.
inline fn sort_runs(
  edit counts: [Int],
  contenders: [Size],
  owners: Packed,
  runs: [Run],
) -> List<Run> {
  proved require are_owners(contenders, counts, owners, runs.size)
  claim every each, count in counts { count == 0 or contenders.has(each) }
  claim every member, contender in contenders {
    identical(
      slice_of(result, end_of(counts, contenders, member - 1), end_of(counts, contenders, member)),
      owned_runs(owners, runs, contender, runs.size),
    )
  }

  var sorted = List.filled(runs.size, Run { block: 0, count: 0 }), start = 0
  for member, contender in contenders {
    invariant start >= 0 and are_starts(counts, contenders, member, owners, runs.size, start)
    invariant every later in member..contenders.size {
      counts[contenders[later]] == (old counts)[contenders[later]]
    }

    start += replace(edit counts[contender], start)
  }

  spec starts = counts
  proof starts_are_apart(starts, contenders, old counts, owners, runs.size, start)
  owners.for_each(0, runs.size, (nth, contender) => {
    invariant every each, count in counts {
      count == starts[each] + times_before(owners, each, nth)
    }

    invariant are_sorted(sorted, starts, owners, runs, nth)

    prove contender == owners.at(nth)

    sorted[counts[contender]] = runs[nth]
    counts[contender] += 1
  })

  prove every member, contender in contenders {
    end_of(counts, contenders, member - 1) == starts[contender]
      and identical(
        slice_of(sorted, starts[contender], counts[contender]),
        owned_runs(owners, runs, contender, runs.size),
      )
  } by {
    sorted_are_owned(sorted, starts, owners, runs, contender, runs.size)
  }

  sorted
}
