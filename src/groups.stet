// What the table's build needs to know about each group of consecutive blocks: which values are in
// it, and how often they occur in each block. Values with the same counts can share a profile.

import parallel
import ./occurrences { Occurrences }
import ./packed { Packed, width_below }
import ./tally { Tally }

pub const group_blocks = 64

// Each batch of groups has its own scratch space, and can have its own core.
const batch_count = 8

// Only a contender can win a span. They're numbered from 0, in the order of their ids,
// and have their tallies for the whole sequence here.
pub data Groups { groups: List<Group>, contenders: List<Tally> }

pub type Group {
  pub readonly block_count: Size,
  pub readonly weakest_win: Size,  // The lowest count that wins one of its blocks.

  // The contenders that occur in it, by falling rank, and each one's profile. A rank is the bit
  // width of the contender's total, and the first rank_ends[n] have a rank of at least n.
  contenders: Packed,
  profile_numbers: Packed,
  rank_ends: [Size; 64],

  // Profile n is runs[starts[n]..starts[n + 1]]. Profile 0 is empty, for a value that isn't there.
  runs: List<Run>,
  starts: Packed,
  totals: Packed,
}

// Occurrences in one block of a group. A larger count takes several runs.
pub data Run { block: u8, count: u8 }

pub fn Groups.new(occurrences: Occurrences, block_size: Size, block_count: Size) -> Groups {
  group_count = block_count.ceil_div(group_blocks)
  weakest_wins = parallel.filled_by(group_count, group => {
    weakest_win(
      occurrences,
      block_size,
      group * group_blocks,
      min((group + 1) * group_blocks, block_count),
    )
  })

  contenders = find_contenders(occurrences, block_size, block_count, weakest_wins.min() else 0)
  var numbers = List<Size>.filled(occurrences.id_count(), contenders.size)
  for number, contender in contenders { numbers[contender.id] = number }

  batch_size = max(group_count.ceil_div(batch_count), 1)
  batches = parallel.filled_by(group_count.ceil_div(batch_size), batch => {
    var builder = Builder(contenders.size, min(block_count, group_blocks) * block_size)
    var groups = List<Group>()
    for group in batch * batch_size..min((batch + 1) * batch_size, group_count) {
      first = group * group_blocks
      own_blocks = min(block_count - first, group_blocks)
      for block in 0..own_blocks {
        from = (first + block) * block_size
        builder.add_block(occurrences, numbers, from, from + block_size, u8(block))
      }

      groups.push(builder.finish(own_blocks, weakest_wins[group], contenders))
    }

    groups
  })

  var groups = List<Group>()
  for batch in take batches { groups.append(batch) }
  Groups { groups, contenders }
}

// A span's winner occurs at least as often as the weakest winner of a block. If it occurs only once
// in the whole sequence, it won a tie with every item in the span, so it's the lowest in its block.
fn find_contenders(
  occurrences: Occurrences,
  block_size: Size,
  block_count: Size,
  weakest: Size,
) -> List<Tally> {
  id_count = occurrences.id_count()
  var is_lowest = List.filled(id_count, false), contenders = List<Tally>()
  if weakest == 1 {
    for from in 0..block_count * block_size by block_size {
      is_lowest[occurrences.lowest_id(from, from + block_size, id_count)] = true
    }
  }

  for id in 0..id_count {
    count = occurrences.total(id)
    if count >= max(weakest, 2) or is_lowest[id] { contenders.push(Tally { id, count }) }
  }

  contenders
}

// Returns the lowest count that wins one of the blocks first..end. A block needs no scan if an
// earlier block's winner has that count in it too.
fn weakest_win(occurrences: Occurrences, block_size: Size, first: Size, end: Size) -> Size {
  var weakest = block_size + 1, latest = 0
  for from in first * block_size..end * block_size by block_size {
    if weakest == 1 or occurrences.count(latest, from, from + block_size) >= weakest { continue }
    winner = occurrences.scan_commonest(from, from + block_size)
    (weakest, latest) = (min(weakest, winner.count), winner.id)
  }

  weakest
}

// Calls visit with each contender that occurs in this group and its profile, but may leave out
// those that occur fewer than `needed` times in the whole sequence.
pub inline fn Group.for_each(self, needed: Size, visit: fn(Size, Size)) {
  @contenders.for_each(0, @rank_ends[needed.bit_width()], (member, contender) => {
    visit(contender, @profile_numbers.get(member))
  })
}

pub fn Group.profile_count(self) -> Size { @totals.size }

// How often a value with this profile occurs in the whole group.
pub inline fn Group.total(self, profile: Size) -> Size { @totals.get(profile) }

pub inline fn Group.runs_of(self, profile: Size) -> [Run] {
  (start, end) = @starts.get_two(profile)
  @runs[start..end]
}

// Returns how often a value with this profile occurs in each block.
pub inline fn Group.block_counts(self, profile: Size) -> [Int; group_blocks] {
  var counts = [0; group_blocks]
  for run in @runs_of(profile) { counts[run.block] += run.count }
  counts
}

// Gathers one group after another. `counts` has an item for each contender, and one more that all
// the other values share. They're 0 between calls. `owners` has the contender of each run.
type Builder { counts: List<Int>, owners: Packed, runs: List<Run> = [], seen: List<Size> = [] }

fn Builder.new(contender_count: Size, group_size: Size) -> Builder {
  Builder {
    counts: List.filled(contender_count + 1, 0),
    owners: Packed.zeros(group_size, width_below(contender_count)),
  }
}

fn Builder.add_block(
  edit self,
  occurrences: Occurrences,
  numbers: [Size],
  from: Size,
  to: Size,
  block: u8,
) {
  @seen.grow_to(min(to - from, @counts.size) + 1, 0)
  edit counts = @counts[..]
  edit seen = @seen[..]
  var seen_count = 0
  occurrences.for_each(from, to, (_, id) => {
    contender = numbers[id]
    seen[seen_count] = contender
    seen_count += Int(counts[contender] == 0)
    counts[contender] += 1
  })

  counts[counts.size - 1] = 0
  for contender in seen[..seen_count] {
    var left = replace(edit counts[contender], 0)
    while left > 0 {
      count = u8(min(left, 255))
      @owners.set(@runs.size, contender)
      @runs.push(Run { block, count })
      left -= count
    }
  }
}

// Makes a group of the blocks that were added.
fn Builder.finish(edit self, block_count: Size, weakest_win: Size, totals: [Tally]) -> Group {
  var contenders = List<Size>(), rank_ends: [Size; 64] = [0; 64]
  @owners.for_each(0, @runs.size, (_, contender) => {
    if @counts[contender] == 0 {
      contenders.push(contender)
      rank_ends[totals[contender].count.bit_width()] += 1
    }

    @counts[contender] += 1
  })

  contenders.sort_by_int(contender => 63 - totals[contender].count.bit_width())
  for rank in reverse 0..63 { rank_ends[rank] += rank_ends[rank + 1] }

  // A counting sort by contender, which leaves the end of each one's runs in `counts`.
  var sorted = List.filled(@runs.size, Run { block: 0, count: 0 }), start = 0
  for contender in contenders { start += replace(edit @counts[contender], start) }
  @owners.for_each(0, @runs.size, (nth, contender) => {
    sorted[@counts[contender]] = @runs[nth]
    @counts[contender] += 1
  })

  @runs.clear()
  var profiles = Profiles {}, recent = List<Size>.filled(contenders.size, 0), end = 0
  profile_numbers = contenders.map(contender => {
    begin = replace(edit end, replace(edit @counts[contender], 0))
    profiles.number_for(sorted[begin..end], edit recent)
  })

  Group {
    block_count,
    weakest_win,
    contenders: Packed.of(contenders, @counts.size),
    profile_numbers: Packed.of(profile_numbers, profiles.totals.size),
    rank_ends,
    runs: profiles.runs[..].list(),
    starts: Packed.of(profiles.starts, profiles.runs.size + 1),
    totals: Packed.of(profiles.totals, (profiles.totals.max() else 0) + 1),
  }
}

// A group's profiles, before they're packed.
type Profiles { runs: List<Run> = [], starts: List<Size> = [0, 0], totals: List<Size> = [0] }

// Returns a profile that has these runs. `recent` is a cache of profiles by their hashes. If it has
// lost one, a second copy is added, which only costs time.
fn Profiles.number_for(edit self, runs: [Run], edit recent: [Size]) -> Size {
  var hash: u64 = 0, total = 0
  for run in runs {
    hash = (hash +% u64(run.block) * 256 +% u64(run.count)) *% 0x9e37_79b9_7f4a_7c15
    total += run.count
  }

  edit cached = recent[Int(hash.mul_high(u64(recent.size)))]
  if @runs[@starts[cached]..@starts[cached + 1]] != runs {
    cached = @totals.size
    @runs.extend(runs)
    @starts.push(@runs.size)
    @totals.push(total)
  }

  cached
}
