// A profile says how often a value occurs in each block of a group. Values that have the same
// counts share one.

pub const group_blocks = 64

// Occurrences in one block of a group. A larger count takes several runs.
pub data Run { block: u8, count: u8 }

// The occurrences that these runs have before a block.
pub spec fn sum_before(runs: [Run], block: Int) -> Int {
  runs.sum(run => if run.block < block { Int(run.count) } else { 0 })
}

pub spec fn are_rising(runs: [Run]) -> Bool {
  every later in 0..runs.size {
    every earlier in 0..later { runs[earlier].block <= runs[later].block }
  }
}

pub spec fn slice_of(runs: [Run], start: Int, end: Int) -> [Run] {
  if 0 <= start <= end <= runs.size { runs[start..end] } else { [] }
}

// A group's profiles, before they're packed.
pub type Profiles {
  pub readonly runs: List<Run> = [],
  pub readonly starts: List<Size> = [0, 0],
  pub readonly totals: List<Size> = [0],
}
  claim @totals.size >= 1
    and @starts.size == @totals.size + 1
    and @starts[0] == 0
    and @starts[1] == 0
  claim @starts[@totals.size] == @runs.size and every start in @starts { start <= @runs.size }
  claim every number, total in @totals {
    total == sum_before(slice_of(@runs, @starts[number], @starts[number + 1]), 256)
  }

pub spec fn Profiles.run_list(self, number: Int) -> [Run] {
  if 0 <= number < @totals.size {
    slice_of(@runs, @starts[number], @starts[number + 1])
  } else {
    []
  }
}

pub spec fn Profiles.has(self, number: Int, runs: [Run]) -> Bool {
  0 <= number < @totals.size and identical(@run_list(number), runs)
}

// Starts with just profile 0, which is empty.
pub fn Profiles.new() -> Profiles { Profiles {} }

// Returns a profile that has these runs. `recent` is a cache of profiles by their hashes. If it has
// lost one, a second copy is added, which only costs time.
pub fn Profiles.number_for(edit self, runs: [Run], edit recent: [Size]) -> Size {
  claim @has(result, runs) and @totals.size >= old @totals.size
  claim every number in 0..old @totals.size {
    identical(@run_list(number), (old self).run_list(number))
  }

  var hash: u64 = 0, total = 0
  for nth, run in runs {
    invariant total == sum_before(runs[..nth], 256)

    hash = (hash +% u64(run.block) * 256 +% u64(run.count)) *% 0x9e37_79b9_7f4a_7c15
    total += run.count
  }

  edit cached = recent[Int(hash.mul_high(u64(recent.size)))]
  if @runs[@starts[cached]..@starts[cached + 1]] != runs {
    cached = @totals.size
    @runs.extend(runs)
    @starts.push(@runs.size)
    @totals.push(total)
  }

  cached
}
