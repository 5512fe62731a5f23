// What the table's build needs to know about each group of consecutive blocks: which contenders are
// in it, and how often they occur in each block. This file reads a group, and group_builder.stet
// makes them.

import parallel
import ../counts { times_before, times_in }
import ../occurrences { Occurrences }
import ../packed { Packed, width_below }
import ../tally { Tally }
import ./contenders { Contenders, are_numbers, are_weakest_wins, grid_counts }
import ./grid { Grid }
import ./profiles { Profiles, Run, are_rising, group_blocks, slice_of, sum_before }

part group_builder, proofs/group_builder

// The contenders have their tallies for the whole sequence.
pub data Groups { groups: List<Group>, contenders: List<Tally> }

pub spec fn Groups.is_for(self, grid: Grid) -> Bool {
  identical(@contenders, grid.contenders)
    and grid.has_totals()
    and @groups.size == grid.block_count.ceil_div(group_blocks)
    and every number, group in @groups { group.is_for(grid, number * group_blocks) }
}

pub type Group {
  pub readonly block_count: Size,
  pub readonly weakest_win: Size,  // The lowest count that wins one of its blocks.

  // The contenders that occur in it, by falling magnitude, and each one's profile. A magnitude is
  // the bit width of the contender's total, and the first magnitude_ends[n] have at least n.
  contenders: Packed,
  profile_numbers: Packed,
  magnitude_ends: [Size; 64],

  // Profile n is runs[starts[n]..starts[n + 1]]. Profile 0 is empty, for a value that isn't there.
  runs: List<Run>,
  starts: Packed,
  totals: Packed,
}

pub spec fn Group.member_count(self) -> Int { @contenders.size }

pub spec fn Group.contender(self, member: Int) -> Int { @contenders.at(member) }

pub spec fn Group.profile(self, member: Int) -> Int { @profile_numbers.at(member) }

pub spec fn Group.run_list(self, profile: Int) -> [Run] {
  opaque
  slice_of(@runs, @starts.at(profile), @starts.at(profile + 1))
}

// How often a value with this profile occurs before one of the group's blocks.
pub spec fn Group.before(self, profile: Int, block: Int) -> Int {
  opaque

  claim result >= 0 and (block > 0 or result == 0)

  sum_before(@run_list(profile), block)
}

// The profile has this contender's true counts, in a group that starts at block `first`.
pub spec fn Group.fits(self, grid: Grid, first: Int, contender: Int, profile: Int) -> Bool {
  are_rising(@run_list(profile))
    and @totals.at(profile) == grid.count(contender, first, first + group_blocks)
    and every block in 0..=group_blocks {
      @before(profile, block) == grid.count(contender, first, first + block)
    }
}

// How many members for_each visits.
pub spec fn Group.visit_count(self, needed: Size) -> Int { @magnitude_ends[needed.bit_width()] }

// This is true of the group that starts at block `first`.
pub spec fn Group.is_for(self, grid: Grid, first: Int) -> Bool {
  opaque
  @block_count == min(grid.block_count - first, group_blocks)
    and @weakest_win >= 1
    and (every block in first..first + @block_count {
      grid.count(grid.best(block, block + 1), block, block + 1) >= @weakest_win
    })
    and @run_list(0).size == 0
    and @has_true_members(grid, first)
    and every needed: Size { @visits_all(grid, first, needed) }
}

pub spec fn Group.has_true_members(self, grid: Grid, first: Int) -> Bool {
  every member in 0..@member_count() {
    @contender(member) < grid.contenders.size
      and @fits(grid, first, @contender(member), @profile(member))
      and every earlier in 0..member { @contender(earlier) != @contender(member) }
  }
}

// for_each leaves out no contender that's in the group and has `needed` in the whole sequence.
pub spec fn Group.visits_all(self, grid: Grid, first: Int, needed: Size) -> Bool {
  every contender, tally in grid.contenders {
    if tally.count >= needed and grid.count(contender, first, first + group_blocks) > 0 {
      any member in 0..min(@visit_count(needed), @member_count()) {
        @contender(member) == contender
      }
    }
  }
}

// Calls visit with each contender that occurs in this group, after its place among them and before
// its profile. It may leave out those that occur fewer than `needed` times in the whole sequence.
pub inline fn Group.for_each(self, needed: Size, visit: fn(Int, Size, Size)) {
  @contenders.for_each(0, @magnitude_ends[needed.bit_width()], (member, contender) => {
    visit(member, contender, @profile_numbers.get(member))
  })
}

pub fn Group.profile_count(self) -> Size { @totals.size }

// How often a value with this profile occurs in the whole group.
pub inline fn Group.total(self, profile: Size) -> Size { @totals.get(profile) }

pub inline fn Group.runs_of(self, profile: Size) -> [Run] {
  claim identical(result, @run_list(profile))

  (start, end) = @starts.get_two(profile)
  @runs[start..end]
}

// Returns how often a value with this profile occurs in each block.
pub inline fn Group.block_counts(self, profile: Size) -> [Int; group_blocks] {
  claim every block in 0..group_blocks {
    result[block] == @before(profile, block + 1) - @before(profile, block)
  } by {
    unfold @before(profile, block)
    unfold @before(profile, block + 1)
  }

  runs = @runs_of(profile)
  var counts = [0; group_blocks]
  for nth, run in runs {
    invariant every block in 0..group_blocks {
      counts[block] == sum_before(runs[..nth], block + 1) - sum_before(runs[..nth], block)
    }

    counts[run.block] += run.count
  }

  counts
}
