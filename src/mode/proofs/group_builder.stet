// Why a group's profiles have the true counts.

part of groups

// Gathering the runs

// How many items in from..to have this contender's number.
spec fn times_numbered(ids: Packed, numbers: [Size], contender: Int, from: Int, to: Int) -> Int {
  decreases to - from
  claim result >= 0

  if to <= from { return 0 }
  times_numbered(ids, numbers, contender, from, to - 1)
    + Int(ids.at(to - 1) < numbers.size and numbers[ids.at(to - 1)] == contender)
}

spec fn have_counted(
  counts: [Int],
  seen: [Size],
  seen_count: Int,
  ids: Packed,
  numbers: [Size],
  from: Int,
  to: Int,
) -> Bool {
  every contender, count in counts {
    count == times_numbered(ids, numbers, contender, from, to)
      and (count == 0 or any nth in 0..min(seen_count, seen.size) { seen[nth] == contender })
  }
}

proof fn numbers_count_ids(
  ids: Packed,
  numbers: [Size],
  contenders: [Tally],
  contender: Int,
  from: Int,
  to: Int,
) {
  require are_numbers(numbers, contenders), 0 <= contender < contenders.size, 0 <= from <= to
  decreases to - from
  claim times_numbered(ids, numbers, contender, from, to)
    == times_in(ids, contenders[contender].id, from, to)

  if from < to {
    numbers_count_ids(ids, numbers, contenders, contender, from, to - 1)
  }
}

// The occurrences in a contender's runs among start..end.
spec fn added_runs(owners: Packed, runs: [Run], contender: Int, start: Int, end: Int) -> Int {
  decreases end

  if not 0 <= start < end <= runs.size { return 0 }
  added_runs(owners, runs, contender, start, end - 1)
    + if owners.at(end - 1) == contender { Int(runs[end - 1].count) } else { 0 }
}

// A contender's runs among the first `end`.
spec fn owned_runs(owners: Packed, runs: [Run], contender: Int, end: Int) -> [Run] {
  decreases end
  claim end > runs.size or result.size == times_before(owners, contender, end)

  if not 0 < end <= runs.size { return [] }
  before = owned_runs(owners, runs, contender, end - 1)
  if owners.at(end - 1) == contender { before + [runs[end - 1]] } else { before }
}

// The earlier runs are as they were, and any new ones are in this block.
spec fn are_extended(
  old_owners: Packed,
  old_runs: [Run],
  owners: Packed,
  runs: [Run],
  block: Int,
) -> Bool {
  old_runs.size <= runs.size
    and (old_runs.size == runs.size or runs.size <= owners.size)
    and owners.size == old_owners.size
    and (every nth in 0..old_runs.size {
      runs[nth] == old_runs[nth] and owners.at(nth) == old_owners.at(nth)
    })
    and every nth in old_runs.size..runs.size { runs[nth].block == block }
}

spec fn GroupBuilder.extends(self, before: GroupBuilder, block: Int) -> Bool {
  are_extended(before.owners, before.runs, @owners, @runs, block)
}

spec fn GroupBuilder.is_clear(self, contender_count: Int) -> Bool {
  @counts.size == contender_count + 1
    and contender_count >= 0
    and every count in @counts { count == 0 }
}

// These are a contender's runs in the first `count` blocks of a group that starts at block `first`.
spec fn are_runs_of(runs: [Run], grid: Grid, contender: Int, first: Int, count: Int) -> Bool {
  are_rising(runs) and (every run in runs { run.block < count }) and every block in 0..=256 {
    sum_before(runs, block) == grid.count(contender, first, first + min(block, count))
  }
}

spec fn GroupBuilder.has_blocks(self, grid: Grid, first: Int, count: Int) -> Bool {
  every contender in 0..grid.contenders.size {
    are_runs_of(owned_runs(@owners, @runs, contender, @runs.size), grid, contender, first, count)
  }
}

proof fn same_added_runs(
  old_owners: Packed,
  old_runs: [Run],
  owners: Packed,
  runs: [Run],
  start: Int,
  end: Int,
) {
  require end <= old_runs.size <= runs.size
  require every nth in 0..end {
    runs[nth] == old_runs[nth] and owners.at(nth) == old_owners.at(nth)
  }

  decreases end
  claim every each: Int {
    added_runs(owners, runs, each, start, end) == added_runs(old_owners, old_runs, each, start, end)
  }

  if end > 0 {
    same_added_runs(old_owners, old_runs, owners, runs, start, end - 1)
  }
}

proof fn same_owned_runs(
  before: GroupBuilder,
  builder: GroupBuilder,
  block: Int,
  contender: Int,
  end: Int,
) {
  require builder.extends(before, block), end <= before.runs.size
  decreases end
  claim identical(
    owned_runs(builder.owners, builder.runs, contender, end),
    owned_runs(before.owners, before.runs, contender, end),
  )

  if end > 0 { same_owned_runs(before, builder, block, contender, end - 1) }
}

// What runs that are all in one block add to a contender's earlier ones.
proof fn runs_are_added(
  owners: Packed,
  runs: [Run],
  contender: Int,
  block: Int,
  start: Int,
  end: Int,
) {
  spec before = owned_runs(owners, runs, contender, start)
  spec after = owned_runs(owners, runs, contender, end)

  require 0 <= start <= end <= runs.size, every nth in start..end { runs[nth].block == block }
  require are_rising(before), every run in before { run.block < block }
  decreases end

  claim are_rising(after) and every run in after { run.block <= block }
  claim every each in 0..=256 {
    sum_before(after, each)
      == sum_before(before, each)
        + if block < each { added_runs(owners, runs, contender, start, end) } else { 0 }
  }

  if start < end {
    runs_are_added(owners, runs, contender, block, start, end - 1)
  }
}

proof fn block_is_added(
  before: GroupBuilder,
  builder: GroupBuilder,
  grid: Grid,
  numbers: [Size],
  first: Int,
  block: Int,
) {
  spec from = (first + block) * grid.block_size

  require first >= 0,
    block >= 0,
    first + block < grid.block_count,
    grid.block_size >= 1,
    are_numbers(numbers, grid.contenders)
  require before.has_blocks(grid, first, block), builder.extends(before, block)
  require every contender in 0..grid.contenders.size {
    added_runs(builder.owners, builder.runs, contender, before.runs.size, builder.runs.size)
      == times_numbered(grid.ids, numbers, contender, from, from + grid.block_size)
  }

  claim builder.has_blocks(grid, first, block + 1)

  grid_counts(grid, first + block, first + block + 1)
  prove every contender in 0..grid.contenders.size {
    are_runs_of(
      owned_runs(builder.owners, builder.runs, contender, builder.runs.size),
      grid,
      contender,
      first,
      block + 1,
    )
  } by {
    numbers_count_ids(grid.ids, numbers, grid.contenders, contender, from, from + grid.block_size)
    same_owned_runs(before, builder, block, contender, before.runs.size)
    prove are_runs_of(
      owned_runs(before.owners, before.runs, contender, before.runs.size),
      grid,
      contender,
      first,
      block,
    )
    runs_are_added(
      builder.owners, builder.runs, contender, block, before.runs.size, builder.runs.size,
    )
  }
}

// Sorting them

spec fn are_different(contenders: [Size]) -> Bool {
  every later in 0..contenders.size {
    every earlier in 0..later { contenders[earlier] != contenders[later] }
  }
}

spec fn are_owners(contenders: [Size], counts: [Int], owners: Packed, end: Int) -> Bool {
  are_different(contenders)
    and (every nth in 0..end { owners.at(nth) < counts.size })
    and (every contender in contenders { contender < counts.size and counts[contender] > 0 })
    and every each, count in counts {
      count == times_before(owners, each, end) and (count == 0 or contenders.has(each))
    }
}

spec fn are_by_magnitude(contenders: [Size], totals: [Tally], magnitude_ends: [Size]) -> Bool {
  magnitude_ends.size == 64 and every member, contender in contenders {
    contender < totals.size and every magnitude in 0..=totals[contender].count.bit_width() {
      member < magnitude_ends[magnitude]
    }
  }
}

// Where a member's runs end once they're sorted, or 0 for the one before the first.
spec fn end_of(counts: [Int], contenders: [Size], member: Int) -> Int {
  if 0 <= member < contenders.size and contenders[member] < counts.size {
    counts[contenders[member]]
  } else {
    0
  }
}

// The first `count` members' runs lie end to end, up to `end`.
spec fn are_starts(
  starts: [Int],
  contenders: [Size],
  count: Int,
  owners: Packed,
  size: Int,
  end: Int,
) -> Bool {
  count <= contenders.size
    and (if count <= 0 { end == 0 } else { end_of(starts, contenders, 0) == 0 })
    and every member in 0..count {
      own_end = end_of(starts, contenders, member) + times_before(owners, contenders[member], size)
      end_of(starts, contenders, member) >= 0
        and own_end <= end
        and own_end
          == (if member + 1 < count { end_of(starts, contenders, member + 1) } else { end })
        and every later in member + 1..count { own_end <= end_of(starts, contenders, later) }
    }
}

spec fn sorted_place(starts: [Int], owners: Packed, nth: Int) -> Int {
  (starts.get(owners.at(nth)) else 0) + times_before(owners, owners.at(nth), nth)
}

proof fn starts_are_apart(
  starts: [Int],
  contenders: [Size],
  counts: [Int],
  owners: Packed,
  size: Int,
  end: Int,
) {
  require starts.size == counts.size, are_owners(contenders, counts, owners, size)
  require are_starts(starts, contenders, contenders.size, owners, size, end)
  claim every nth in 0..size {
    every done in 0..nth {
      sorted_place(starts, owners, done) != sorted_place(starts, owners, nth)
    }
  } by {
    prove times_before(owners, owners.at(done), done + 1)
      == times_before(owners, owners.at(done), done) + 1
    prove times_before(owners, owners.at(nth), nth + 1)
      == times_before(owners, owners.at(nth), nth) + 1
    prove contenders.has(owners.at(done)) and contenders.has(owners.at(nth))
  }
}

spec fn are_sorted(sorted: [Run], starts: [Int], owners: Packed, runs: [Run], end: Int) -> Bool {
  end <= runs.size and sorted.size == runs.size and every nth in 0..end {
    0 <= sorted_place(starts, owners, nth) < sorted.size
      and sorted[sorted_place(starts, owners, nth)] == runs[nth]
  }
}

proof fn sorted_are_owned(
  sorted: [Run],
  starts: [Int],
  owners: Packed,
  runs: [Run],
  contender: Size,
  end: Int,
) {
  spec owned = owned_runs(owners, runs, contender, end)

  require are_sorted(sorted, starts, owners, runs, runs.size),
    0 <= end <= runs.size,
    contender < starts.size,
    starts[contender] >= 0
  decreases end

  claim identical(slice_of(sorted, starts[contender], starts[contender] + owned.size), owned)
  claim owned.size == 0 or starts[contender] + owned.size <= sorted.size

  if end > 0 {
    sorted_are_owned(sorted, starts, owners, runs, contender, end - 1)
  }
}

// The group has a member for each owner of a run, whose profile is that owner's runs.
spec fn Group.is_made_of(self, owners: Packed, runs: [Run], totals: [Tally]) -> Bool {
  @run_list(0).size == 0
    and (every member in 0..@member_count() {
      contender = @contender(member)
      contender < totals.size
        and identical(@run_list(@profile(member)), owned_runs(owners, runs, contender, runs.size))
        and @totals.at(@profile(member)) == sum_before(@run_list(@profile(member)), 256)
        and (every magnitude in 0..=totals[contender].count.bit_width() {
          member < @magnitude_ends[magnitude]
        })
        and every earlier in 0..member { @contender(earlier) != contender }
    })
    and every contender in 0..totals.size {
      times_before(owners, contender, runs.size) == 0
        or any member in 0..@member_count() { @contender(member) == contender }
    }
}

proof fn group_is_true(group: Group, builder: GroupBuilder, grid: Grid, wins: [Size], number: Int) {
  spec first = number * group_blocks

  require 0 <= number < wins.size,
    are_weakest_wins(wins, grid.ids, grid.block_size, grid.block_count)
  require grid.block_size >= 1, grid.has_every_winner(), group.weakest_win == wins[number]
  require group.block_count == min(grid.block_count - first, group_blocks)
  require builder.has_blocks(grid, first, group.block_count),
    group.is_made_of(builder.owners, builder.runs, grid.contenders)

  claim group.is_for(grid, first)

  // Nothing is counted after the last block.
  prove every contender in 0..grid.contenders.size {
    every block in group.block_count..=group_blocks {
      grid.before(contender, first + block) == grid.before(contender, first + group.block_count)
    }
  }

  prove every member in 0..group.member_count() {
    group.fits(grid, first, group.contender(member), group.profile(member))
  } by {
    (contender, profile) = (group.contender(member), group.profile(member))
    prove are_runs_of(group.run_list(profile), grid, contender, first, group.block_count)
    prove every block in 0..=group_blocks {
      group.before(profile, block) == grid.count(contender, first, first + block)
    }
  }

  prove every needed: Size {
    every contender, tally in grid.contenders {
      if tally.count >= needed and grid.count(contender, first, first + group_blocks) > 0 {
        any member in 0..min(group.visit_count(needed), group.member_count()) {
          group.contender(member) == contender
        }
      }
    }
  } by {
    owned = owned_runs(builder.owners, builder.runs, contender, builder.runs.size)
    prove sum_before(owned, group_blocks) == grid.count(contender, first, first + group.block_count)
  }
}
