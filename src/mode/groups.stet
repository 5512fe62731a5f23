// What the table's build needs to know about each group of consecutive blocks: which values are in
// it, and how often they occur in each block. Values with the same counts can share a profile.

import parallel
import ../counts { first_in, ids_in_range, is_winner, times_before, times_in }
import ../occurrences { Occurrences }
import ../packed { Packed, width_below }
import ../tally { Tally }
import ./grid { Grid }

part proofs/contenders, proofs/groups

pub const group_blocks = 64

// Each batch of groups has its own scratch space, and can have its own core.
const batch_count = 8

// Only a contender can win a span. They're numbered from 0, in the order of their ids,
// and have their tallies for the whole sequence here.
pub data Groups { groups: List<Group>, contenders: List<Tally> }

pub spec fn Groups.is_for(self, grid: Grid) -> Bool {
  identical(@contenders, grid.contenders)
    and grid.has_totals()
    and @groups.size == grid.block_count.ceil_div(group_blocks)
    and every number, group in @groups { group.is_for(grid, number * group_blocks) }
}

pub type Group {
  pub readonly block_count: Size,
  pub readonly weakest_win: Size,  // The lowest count that wins one of its blocks.

  // The contenders that occur in it, by falling magnitude, and each one's profile. A magnitude is
  // the bit width of the contender's total, and the first magnitude_ends[n] have at least n.
  contenders: Packed,
  profile_numbers: Packed,
  magnitude_ends: [Size; 64],

  // Profile n is runs[starts[n]..starts[n + 1]]. Profile 0 is empty, for a value that isn't there.
  runs: List<Run>,
  starts: Packed,
  totals: Packed,
}

// Occurrences in one block of a group. A larger count takes several runs.
pub data Run { block: u8, count: u8 }

// The occurrences that these runs have before a block.
pub spec fn sum_before(runs: [Run], block: Int) -> Int {
  runs.sum(run => if run.block < block { Int(run.count) } else { 0 })
}

pub spec fn are_rising(runs: [Run]) -> Bool {
  every later in 0..runs.size {
    every earlier in 0..later { runs[earlier].block <= runs[later].block }
  }
}

pub spec fn Group.member_count(self) -> Int { @contenders.size }

pub spec fn Group.contender(self, member: Int) -> Int { @contenders.at(member) }

pub spec fn Group.profile(self, member: Int) -> Int { @profile_numbers.at(member) }

pub spec fn Group.run_list(self, profile: Int) -> [Run] {
  opaque
  slice_of(@runs, @starts.at(profile), @starts.at(profile + 1))
}

// How often a value with this profile occurs before one of the group's blocks.
pub spec fn Group.before(self, profile: Int, block: Int) -> Int {
  opaque

  claim result >= 0 and (block > 0 or result == 0)

  sum_before(@run_list(profile), block)
}

// The profile has this contender's true counts, in a group that starts at block `first`.
pub spec fn Group.fits(self, grid: Grid, first: Int, contender: Int, profile: Int) -> Bool {
  are_rising(@run_list(profile))
    and @totals.at(profile) == grid.count(contender, first, first + group_blocks)
    and every block in 0..=group_blocks {
      @before(profile, block) == grid.count(contender, first, first + block)
    }
}

// How many members for_each visits.
pub spec fn Group.visit_count(self, needed: Size) -> Int { @magnitude_ends[needed.bit_width()] }

// This is true of the group that starts at block `first`.
pub spec fn Group.is_for(self, grid: Grid, first: Int) -> Bool {
  opaque
  @block_count == min(grid.block_count - first, group_blocks)
    and @weakest_win >= 1
    and (every block in first..first + @block_count {
      grid.count(grid.best(block, block + 1), block, block + 1) >= @weakest_win
    })
    and @run_list(0).size == 0
    and @has_true_members(grid, first)
    and every needed: Size { @visits_all(grid, first, needed) }
}

pub spec fn Group.has_true_members(self, grid: Grid, first: Int) -> Bool {
  every member in 0..@member_count() {
    @contender(member) < grid.contenders.size
      and @fits(grid, first, @contender(member), @profile(member))
      and every earlier in 0..member { @contender(earlier) != @contender(member) }
  }
}

// for_each leaves out no contender that's in the group and has `needed` in the whole sequence.
pub spec fn Group.visits_all(self, grid: Grid, first: Int, needed: Size) -> Bool {
  every contender, tally in grid.contenders {
    if tally.count >= needed and grid.count(contender, first, first + group_blocks) > 0 {
      any member in 0..min(@visit_count(needed), @member_count()) {
        @contender(member) == contender
      }
    }
  }
}

internal fn Groups.new(occurrences: Occurrences, block_size: Size, block_count: Size) -> Groups {
  spec ids = occurrences.ids
  proved require block_size >= 1 and block_count * block_size <= ids.size
  claim result.is_for(Grid { ids, block_size, block_count, contenders: result.contenders })
  claim Grid { ids, block_size, block_count, contenders: result.contenders }.has_every_winner()

  group_count = block_count.ceil_div(group_blocks)
  weakest_wins = parallel.filled_by(group_count, group => {
    weakest_win(
      occurrences,
      block_size,
      group * group_blocks,
      min((group + 1) * group_blocks, block_count),
    )
  })

  weakest = weakest_wins.min() else 0
  contenders = find_contenders(occurrences, block_size, block_count, weakest)
  spec grid = Grid { ids, block_size, block_count, contenders }
  proof winners_are_contenders(grid, weakest_wins, weakest)
  numbers = numbers_of(contenders, occurrences.id_count())
  batch_size = max(group_count.ceil_div(batch_count), 1)
  batches = parallel.filled_by(group_count.ceil_div(batch_size), batch => {
    (first, end) = (batch * batch_size, min((batch + 1) * batch_size, group_count))
    build_batch(occurrences, block_size, block_count, contenders, numbers, weakest_wins, first, end)
  })

  var groups = List<Group>()
  for nth, batch in take batches {
    invariant groups.size == min(nth * batch_size, group_count)

    groups.append(batch)
  }

  Groups { groups, contenders }
}

// Returns each id's number as a contender, or the number after the last if it isn't one.
fn numbers_of(contenders: [Tally], id_count: Size) -> List<Size> {
  proved require have_rising_ids(contenders)
  claim are_numbers(result, contenders)

  var numbers = List<Size>.filled(id_count, contenders.size)
  for number, contender in contenders { numbers[contender.id] = number }

  numbers
}

// Makes the groups first..end.
fn build_batch(
  occurrences: Occurrences,
  block_size: Size,
  block_count: Size,
  contenders: [Tally],
  numbers: [Size],
  weakest_wins: [Size],
  first: Size,
  end: Size,
) -> List<Group> {
  spec grid = Grid { ids: occurrences.ids, block_size, block_count, contenders }
  require first <= end
  proved require block_size >= 1 and are_numbers(numbers, contenders) and grid.has_every_winner()
  proved require are_weakest_wins(weakest_wins, occurrences.ids, block_size, block_count)
  claim result.size == end - first
  claim every nth, group in result { group.is_for(grid, (first + nth) * group_blocks) }

  var builder = GroupBuilder(contenders.size, min(block_count, group_blocks) * block_size)
  var groups = List<Group>()
  for number in first..end {
    invariant builder.runs.size == 0
      and builder.is_clear(contenders.size)
      and groups.size == number - first

    weakest = weakest_wins[number]
    first_block = number * group_blocks
    own_blocks = min(block_count - first_block, group_blocks)
    for block in 0..own_blocks {
      spec before = builder
      from = (first_block + block) * block_size
      builder.add_block(occurrences, numbers, from, from + block_size, u8(block))
      proof block_is_added(before, builder, grid, numbers, first_block, block)
    }

    spec full = builder
    group = builder.finish(own_blocks, weakest, contenders)
    proof group_is_true(group, full, grid, weakest_wins, number)
    groups.push(group)
  }

  groups
}

// A span's winner occurs at least as often as the weakest winner of a block. If it occurs only once
// in the whole sequence, it won a tie with every item in the span, so it's the lowest in its block.
fn find_contenders(
  occurrences: Occurrences,
  block_size: Size,
  block_count: Size,
  weakest: Size,
) -> List<Tally> {
  spec ids = occurrences.ids
  proved require block_size >= 1 and block_count * block_size <= ids.size
  claim are_contenders(Grid { ids, block_size, block_count, contenders: result }, weakest)

  id_count = occurrences.id_count()
  var is_lowest = List.filled(id_count, false), contenders = List<Tally>()
  if weakest == 1 {
    for block in 0..block_count {
      invariant is_lowest.size == id_count and every done in 0..block {
        every id: Size {
          if is_lowest_in(ids, id, block_size, done) { id < id_count and is_lowest[id] }
        }
      }

      from = block * block_size
      is_lowest[occurrences.lowest_id(from, from + block_size, id_count)] = true
    }
  }

  for id in 0..id_count {
    invariant every tally in contenders {
      tally.id < id and tally.count == times_in(ids, tally.id, 0, ids.size)
    }

    invariant every done in 0..id {
      if times_in(ids, done, 0, ids.size) >= max(weakest, 2) or is_lowest[done] {
        any tally in contenders { tally.id == done }
      }
    }

    count = occurrences.total(id)
    if count >= max(weakest, 2) or is_lowest[id] { contenders.push(Tally { id, count }) }
  }

  proof ids_in_range(ids, 0, ids.size)
  contenders
}

// Returns the lowest count that wins one of the blocks first..end. A block needs no scan if an
// earlier block's winner has that count in it too.
fn weakest_win(occurrences: Occurrences, block_size: Size, first: Size, end: Size) -> Size {
  spec ids = occurrences.ids
  spec is_inside = block_size >= 1 and end * block_size <= ids.size
  claim if is_inside {
    result >= 1 and every block in first..end { is_won_by(ids, block_size, block, result) }
  }

  var weakest = block_size + 1, latest = 0
  for block in first..end {
    invariant if is_inside {
      weakest >= 1 and every done in first..block { is_won_by(ids, block_size, done, weakest) }
    }

    from = block * block_size
    prove if is_inside { times_in(ids, ids.at(from), from, from + block_size) >= 1 }

    if weakest == 1 or occurrences.count(latest, from, from + block_size) >= weakest { continue }
    winner = occurrences.scan_commonest(from, from + block_size)
    (weakest, latest) = (min(weakest, winner.count), winner.id)
  }

  weakest
}

// Calls visit with each contender that occurs in this group, after its place among them and before
// its profile. It may leave out those that occur fewer than `needed` times in the whole sequence.
pub inline fn Group.for_each(self, needed: Size, visit: fn(Int, Size, Size)) {
  @contenders.for_each(0, @magnitude_ends[needed.bit_width()], (member, contender) => {
    visit(member, contender, @profile_numbers.get(member))
  })
}

pub fn Group.profile_count(self) -> Size { @totals.size }

// How often a value with this profile occurs in the whole group.
pub inline fn Group.total(self, profile: Size) -> Size { @totals.get(profile) }

pub inline fn Group.runs_of(self, profile: Size) -> [Run] {
  claim identical(result, @run_list(profile))

  (start, end) = @starts.get_two(profile)
  @runs[start..end]
}

// Returns how often a value with this profile occurs in each block.
pub inline fn Group.block_counts(self, profile: Size) -> [Int; group_blocks] {
  claim every block in 0..group_blocks {
    result[block] == @before(profile, block + 1) - @before(profile, block)
  } by {
    unfold @before(profile, block)
    unfold @before(profile, block + 1)
  }

  runs = @runs_of(profile)
  var counts = [0; group_blocks]
  for nth, run in runs {
    invariant every block in 0..group_blocks {
      counts[block] == sum_before(runs[..nth], block + 1) - sum_before(runs[..nth], block)
    }

    counts[run.block] += run.count
  }

  counts
}

// Gathers one group after another. `counts` has an item for each contender, and one more that all
// the other values share. They're 0 between calls. `owners` has the contender of each run.
type GroupBuilder { counts: List<Int>, owners: Packed, runs: List<Run> = [], seen: List<Size> = [] }

fn GroupBuilder.new(contender_count: Size, group_size: Size) -> GroupBuilder {
  GroupBuilder {
    counts: List.filled(contender_count + 1, 0),
    owners: Packed.zeros(group_size, width_below(contender_count)),
  }
}

fn GroupBuilder.add_block(
  edit self,
  occurrences: Occurrences,
  numbers: [Size],
  from: Size,
  to: Size,
  block: u8,
) {
  spec last = old @counts.size - 1
  proved require @is_clear(last)
  claim @is_clear(last) and @extends(old self, block)
  claim every contender in 0..last {
    added_runs(@owners, @runs, contender, old @runs.size, @runs.size)
      == times_numbered(occurrences.ids, numbers, contender, from, to)
  }

  @seen.grow_to(min(to - from, @counts.size) + 1, 0)
  seen_count = count_block(edit @counts, edit @seen, occurrences, numbers, from, to)
  @counts[@counts.size - 1] = 0
  for nth in 0..seen_count {
    invariant @counts.size == last + 1 and @counts[last] == 0 and @extends(old self, block)

    invariant every contender in 0..last {
      added_runs(@owners, @runs, contender, old @runs.size, @runs.size) + @counts[contender]
        == times_numbered(occurrences.ids, numbers, contender, from, to)
    }

    contender = @seen[nth]
    count = replace(edit @counts[contender], 0)
    add_runs(edit @owners, edit @runs, contender, block, count, proof_only(old @runs.size))
  }
}

// Counts each contender in from..to, lists them in `seen`, and returns how many there are.
inline fn count_block(
  edit counts: [Int],
  edit seen: [Size],
  occurrences: Occurrences,
  numbers: [Size],
  from: Size,
  to: Size,
) -> Size {
  proved require every count in counts { count == 0 }
  claim result <= seen.size
    and have_counted(counts, seen, result, occurrences.ids, numbers, from, to)

  var seen_count = 0
  occurrences.for_each(from, to, (position, id) => {
    invariant 0 <= seen_count <= seen.size
      and have_counted(counts, seen, seen_count, occurrences.ids, numbers, from, position)

    contender = numbers[id]
    seen[seen_count] = contender
    seen_count += Int(counts[contender] == 0)
    counts[contender] += 1
  })

  seen_count
}

// Adds runs for a contender's count in one block. The block's own runs start at `start`.
inline fn add_runs(
  edit owners: Packed,
  edit runs: List<Run>,
  contender: Size,
  block: u8,
  count: Int,
  start: ProofOnly<Int>,
) {
  proved require count >= 0 and 0 <= start <= runs.size
  claim are_extended(old owners, old runs, owners, runs, block)
  claim every nth in old runs.size..runs.size { owners.at(nth) == contender and count > 0 }
  claim every each: Int {
    added_runs(owners, runs, each, start, runs.size)
      == added_runs(old owners, old runs, each, start, old runs.size)
        + if each == contender { count } else { 0 }
  }

  var left = count
  while left > 0 {
    invariant every each: Int {
      added_runs(owners, runs, each, start, runs.size)
        == added_runs(old owners, old runs, each, start, old runs.size)
          + if each == contender { count - left } else { 0 }
    }

    spec (old_owners, old_runs) = (owners, runs)
    part = u8(min(left, 255))
    owners.set(runs.size, contender)
    runs.push(Run { block, count: part })
    left -= part
    proof same_added_runs(old_owners, old_runs, owners, runs, start, old_runs.size)
  }
}

// Makes a group of the blocks that were added.
fn GroupBuilder.finish(edit self, block_count: Size, weakest_win: Size, totals: [Tally]) -> Group {
  proved require @is_clear(totals.size)
  claim @is_clear(totals.size) and @runs.size == 0
  claim result.block_count == block_count and result.weakest_win == weakest_win
  claim result.is_made_of(old @owners, old @runs, totals)

  spec (owners, runs) = (@owners, @runs)
  var contenders = list_owners(edit @counts, @owners, @runs.size)
  magnitude_ends = sort_by_magnitude(edit contenders, totals)
  sorted = sort_runs(edit @counts, contenders, @owners, @runs)
  spec ends = @counts
  @runs.clear()
  var profiles = Profiles {}, recent = List<Size>.filled(contenders.size, 0), end = 0
  var profile_numbers = List<Size>()
  profile_numbers.reserve_exact(contenders.size)
  for member, contender in contenders {
    invariant @counts.size == ends.size and end == end_of(ends, contenders, member - 1)
    invariant every later in member..contenders.size {
      @counts[contenders[later]] == ends[contenders[later]]
    }

    invariant every each, count in @counts {
      count == 0 or any later in member..contenders.size { contenders[later] == each }
    }

    invariant profile_numbers.size == member and every done, number in profile_numbers {
      profiles.has(number, owned_runs(owners, runs, contenders[done], runs.size))
    }

    begin = replace(edit end, replace(edit @counts[contender], 0))
    profile_numbers.push(profiles.number_for(sorted[begin..end], edit recent))
  }

  group = Group {
    block_count,
    weakest_win,
    contenders: Packed.of(contenders, @counts.size),
    profile_numbers: Packed.of(profile_numbers, profiles.totals.size),
    magnitude_ends,
    runs: profiles.runs[..].list(),
    starts: Packed.of(profiles.starts, profiles.runs.size + 1),
    totals: Packed.of(profiles.totals, (profiles.totals.max() else 0) + 1),
  }

  prove every number in 0..profiles.totals.size {
    identical(group.run_list(number), profiles.run_list(number))
  } by {
    unfold group.run_list(number)
  }

  prove every member, contender in contenders {
    group.contender(member) == contender and group.profile(member) == profile_numbers[member]
  }

  group
}

// Returns the owners of the first `size` runs, once each, and counts each one's runs.
inline fn list_owners(edit counts: [Int], owners: Packed, size: Size) -> List<Size> {
  proved require every count in counts { count == 0 }
  claim size <= owners.size and are_owners(result, counts, owners, size)

  var contenders = List<Size>()
  owners.for_each(0, size, (nth, contender) => {
    invariant are_owners(contenders, counts, owners, nth)

    if counts[contender] == 0 { contenders.push(contender) }
    counts[contender] += 1
  })

  contenders
}

// Sorts contenders by falling magnitude, and returns how many have at least each magnitude.
inline fn sort_by_magnitude(edit contenders: [Size], totals: [Tally]) -> [Size; 64] {
  claim is_permutation(contenders, old contenders) and are_by_magnitude(contenders, totals, result)

  contenders.sort_by_int(contender => 63 - totals[contender].count.bit_width())
  var magnitude_ends: [Size; 64] = [0; 64]
  for member, contender in contenders {
    invariant every done in 0..member {
      contenders[done] < totals.size
        and done < magnitude_ends[totals[contenders[done]].count.bit_width()]
    }

    magnitude_ends[totals[contender].count.bit_width()] = member + 1
  }

  spec own_ends = magnitude_ends
  for magnitude in reverse 0..63 {
    invariant every low in magnitude..64 {
      every high in low..64 { magnitude_ends[low] >= own_ends[high] }
    }

    magnitude_ends[magnitude] = max(magnitude_ends[magnitude], magnitude_ends[magnitude + 1])
  }

  magnitude_ends
}

// A counting sort by contender, which leaves the end of each one's runs in `counts`.
inline fn sort_runs(
  edit counts: [Int],
  contenders: [Size],
  owners: Packed,
  runs: [Run],
) -> List<Run> {
  proved require are_owners(contenders, counts, owners, runs.size)
  claim every each, count in counts { count == 0 or contenders.has(each) }
  claim every member, contender in contenders {
    identical(
      slice_of(result, end_of(counts, contenders, member - 1), end_of(counts, contenders, member)),
      owned_runs(owners, runs, contender, runs.size),
    )
  }

  var sorted = List.filled(runs.size, Run { block: 0, count: 0 }), start = 0
  for member, contender in contenders {
    invariant start >= 0 and are_starts(counts, contenders, member, owners, runs.size, start)
    invariant every later in member..contenders.size {
      counts[contenders[later]] == (old counts)[contenders[later]]
    }

    start += replace(edit counts[contender], start)
  }

  spec starts = counts
  proof starts_are_apart(starts, contenders, old counts, owners, runs.size, start)
  owners.for_each(0, runs.size, (nth, contender) => {
    invariant every each, count in counts {
      count == starts[each] + times_before(owners, each, nth)
    }

    invariant are_sorted(sorted, starts, owners, runs, nth)

    prove contender == owners.at(nth)

    sorted[counts[contender]] = runs[nth]
    counts[contender] += 1
  })

  prove every member, contender in contenders {
    end_of(counts, contenders, member - 1) == starts[contender]
      and identical(
        slice_of(sorted, starts[contender], counts[contender]),
        owned_runs(owners, runs, contender, runs.size),
      )
  } by {
    sorted_are_owned(sorted, starts, owners, runs, contender, runs.size)
  }

  sorted
}

// A group's profiles, before they're packed.
type Profiles { runs: List<Run> = [], starts: List<Size> = [0, 0], totals: List<Size> = [0] }
  claim @totals.size >= 1
    and @starts.size == @totals.size + 1
    and @starts[0] == 0
    and @starts[1] == 0
  claim @starts[@totals.size] == @runs.size and every start in @starts { start <= @runs.size }
  claim every number, total in @totals {
    total == sum_before(slice_of(@runs, @starts[number], @starts[number + 1]), 256)
  }

// Returns a profile that has these runs. `recent` is a cache of profiles by their hashes. If it has
// lost one, a second copy is added, which only costs time.
fn Profiles.number_for(edit self, runs: [Run], edit recent: [Size]) -> Size {
  claim @has(result, runs) and @totals.size >= old @totals.size
  claim every number in 0..old @totals.size {
    identical(@run_list(number), (old self).run_list(number))
  }

  var hash: u64 = 0, total = 0
  for nth, run in runs {
    invariant total == sum_before(runs[..nth], 256)

    hash = (hash +% u64(run.block) * 256 +% u64(run.count)) *% 0x9e37_79b9_7f4a_7c15
    total += run.count
  }

  edit cached = recent[Int(hash.mul_high(u64(recent.size)))]
  if @runs[@starts[cached]..@starts[cached + 1]] != runs {
    cached = @totals.size
    @runs.extend(runs)
    @starts.push(@runs.size)
    @totals.push(total)
  }

  cached
}
