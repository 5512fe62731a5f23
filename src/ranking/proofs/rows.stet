// Why each span's leaders are found from the runners, and are stored in their row.

part of rows

// The ids in the nth entry of some bytes.
pub spec fn entry_at(bytes: [u8], width: Int, slots: Size, nth: Int) -> [Int] {
  opaque

  claim result.size == slots
  claim every slot, id in result { id == number_at(bytes, width, nth * slots + slot) }

  range_list(0, slots).map(slot => number_at(bytes, width, nth * slots + slot))
}

// A row has the entries of the spans that end at block `end`, and start at block `from` or later.
spec fn has_entries(
  bytes: [u8],
  width: Width,
  blocked: BlockedContest,
  from: Int,
  end: Int,
) -> Bool {
  every first in from..end {
    blocked.contest.is_entry(
      entry_at(bytes, width, blocked.contest.slots, first),
      blocked.edge(first),
      blocked.edge(end),
    )
  }
}

pub spec fn is_row(bytes: [u8], width: Width, blocked: BlockedContest, row: Int) -> Bool {
  opaque
  has_entries(bytes, width, blocked, 0, row + 1)
}

// These are all the runners that a row needs.
pub spec fn are_for_row(runners: [Runner], blocked: BlockedContest, row: Int) -> Bool {
  are_runners(runners, blocked)
    and cover(runners, blocked, row, row + 1)
    and every runner in runners { runner.block <= row }
}

proof fn entry_is_stored(
  before: [u8],
  bytes: [u8],
  width: Width,
  blocked: BlockedContest,
  first: Size,
  end: Size,
  leaders: [Tally],
) {
  spec slots = blocked.contest.slots
  spec at = first * slots

  require first < end, bytes.size == end * slots * width
  require blocked.are_leaders(leaders, first, end)
  require every index in at..at + leaders.size {
    number_at(bytes, width, index) == leaders[index - at].id
  }

  require every index in at + slots..bytes.size / width {
    number_at(bytes, width, index) == number_at(before, width, index)
  }

  require has_entries(before, width, blocked, first + 1, end)

  claim has_entries(bytes, width, blocked, first, end)

  leaders_make_entry(
    blocked.contest,
    leaders,
    entry_at(bytes, width, slots, first),
    blocked.edge(first),
    blocked.edge(end),
  )
}

// No runner from block `first` on beats this tally, which is at most its id's true one.
spec fn is_best_runner(
  leader: Tally,
  runners: [Runner],
  blocked: BlockedContest,
  first: Int,
  end: Int,
) -> Bool {
  opaque
  is_within(leader, blocked, first, end) and every runner in runners {
    runner.block < first or is_behind(runner, leader, blocked, end)
  }
}

spec fn is_within(leader: Tally, blocked: BlockedContest, first: Int, end: Int) -> Bool {
  (leader.id == 0 and leader.count == 0)
    or (blocked.contest.has(leader.id)
      and 1 <= leader.count <= blocked.count(leader.id, first, end))
}

spec fn is_behind(runner: Runner, leader: Tally, blocked: BlockedContest, end: Int) -> Bool {
  blocked.before(runner.id, end) - runner.before < leader.count + Int(leader.id <= runner.id)
}

// With one slot, the best runner is the span's leader.
proof fn best_runner_leads(
  leader: Tally,
  runners: [Runner],
  blocked: BlockedContest,
  first: Size,
  end: Size,
  entry: [Int],
) {
  require blocked.contest.slots == 1, first < end, cover(runners, blocked, end - 1, end)
  require is_best_runner(leader, runners, blocked, first, end),
    entry.size == 1,
    entry[0] == leader.id
  claim blocked.is_cutoff(leader, first, end)
  claim blocked.contest.is_entry(entry, blocked.edge(first), blocked.edge(end))

  (from, to) = (blocked.edge(first), blocked.edge(end))
  leaders = if leader.count == 0 { [leader][..0] } else { [leader][..] }
  if leader.count > 0 { tallies_make_cutoff(blocked, leaders, leader, first, end) }

  best_are_leaders(blocked.contest, leaders, leaders, from, to)
}

// These are true tallies in first..end of ids that are in its first block, and `offers` has their
// counts. Any other id has the count that it had before.
spec fn are_offers(
  offered: [Tally],
  offers: [Size],
  before: [Size],
  blocked: BlockedContest,
  first: Int,
  end: Int,
) -> Bool {
  offers.size == before.size
    and have_different_ids(offered)
    and (every tally in offered {
      blocked.contest.has(tally.id)
        and tally.count
          == blocked.count(tally.id, first, end)
          > blocked.count(tally.id, first + 1, end)
        and tally.id < offers.size
        and offers[tally.id] == tally.count
    })
    and every id, count in offers {
      count == before[id] or any tally in offered { tally.id == id }
    }
}

// Each id that can lead first..end and is in its first block was offered.
spec fn has_newcomers(offered: [Tally], blocked: BlockedContest, first: Int, end: Int) -> Bool {
  every id: Size {
    not blocked.can_lead(id, first, end)
      or blocked.count(id, first, first + 1) == 0
      or any tally in offered { tally.id == id }
  }
}

spec fn are_recorded(tallies: [Tally], offers: [Size]) -> Bool {
  every tally in tallies { tally.id < offers.size and offers[tally.id] == tally.count }
}

// The runners from `left` on are those from block `first` on.
spec fn runners_split_at(runners: [Runner], left: Int, first: Int) -> Bool {
  0 <= left <= runners.size
    and every nth, runner in runners { (nth >= left) == (runner.block >= first) }
}

// An id that's not in a span's first block can only lead it if it leads the rest.
proof fn others_led_before(blocked: BlockedContest, leaders: [Tally], first: Size, end: Size) {
  require first < end, blocked.are_leaders(leaders, first + 1, end)
  claim every id: Size {
    if blocked.can_lead(id, first, end) and blocked.count(id, first, first + 1) == 0 {
      any leader in leaders {
        leader.id == id and leader.count == blocked.count(id, first, end)
      }
    }
  } by {
    if not any leader in leaders { leader.id == id } {
      too_many_rivals(blocked.contest, leaders, id, blocked.edge(first), blocked.edge(end))
    }
  }
}

proof fn leaders_stay(blocked: BlockedContest, leaders: [Tally], first: Size, end: Size) {
  require first < end,
    blocked.are_leaders(leaders, first + 1, end),
    has_newcomers(leaders[..0], blocked, first, end)
  claim blocked.are_leaders(leaders, first, end)

  others_led_before(blocked, leaders, first, end)
  best_are_leaders(blocked.contest, leaders, leaders, blocked.edge(first), blocked.edge(end))
}
