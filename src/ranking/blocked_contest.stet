// What the claims mean by a span's counts and its cutoff, as a ranking's table is built. None of it
// is ever built.

import ../counts { times_before, times_in }
import ../tally { Tally, have_different_ids }
import ./contest { Contest, too_many_rivals }

// A contest whose sequence is cut into blocks.
pub spec data BlockedContest { contest: Contest, block_size: Size }

// Where a block starts.
pub spec fn BlockedContest.edge(self, block: Int) -> Int {
  opaque

  claim block != 0 or result == 0

  block * @block_size
}

pub proof fn edges_rise(blocked: BlockedContest, block: Int, later: Int) {
  about blocked.edge(block), blocked.edge(later)
  claim if block <= later { blocked.edge(block) <= blocked.edge(later) }
}

// How often an id occurs before a block.
pub spec fn BlockedContest.before(self, id: Int, block: Int) -> Int {
  times_before(@contest.ids, id, @edge(block))
}

// How often it occurs in the blocks first..end.
pub spec fn BlockedContest.count(self, id: Int, first: Int, end: Int) -> Int {
  times_in(@contest.ids, id, @edge(first), @edge(end))
}

pub spec fn BlockedContest.can_lead(self, id: Int, first: Int, end: Int) -> Bool {
  @contest.can_lead(id, @edge(first), @edge(end))
}

pub spec fn BlockedContest.are_leaders(self, tallies: [Tally], first: Int, end: Int) -> Bool {
  @contest.are_leaders(tallies, @edge(first), @edge(end))
}

// No id that this tally beats can lead a span that includes the blocks first..end.
pub spec fn BlockedContest.is_cutoff(self, cutoff: Tally, first: Int, end: Int) -> Bool {
  opaque

  claim if cutoff.id == 0 and cutoff.count == 0 { result }

  every start: Size {
    every stop: Size {
      every id: Size {
        if start <= first and end <= stop and @can_lead(id, start, stop) {
          @count(id, start, stop) >= cutoff.count + Int(cutoff.id < id)
        }
      }
    }
  }
}

pub proof fn cutoff_lasts(
  blocked: BlockedContest,
  cutoff: Tally,
  first: Int,
  end: Int,
  start: Int,
  stop: Int,
) {
  about blocked.is_cutoff(cutoff, first, end), blocked.is_cutoff(cutoff, start, stop)
  claim if start <= first and end <= stop and blocked.is_cutoff(cutoff, first, end) {
    blocked.is_cutoff(cutoff, start, stop)
  }
}

pub proof fn leader_reaches(
  blocked: BlockedContest,
  cutoff: Tally,
  first: Int,
  end: Int,
  id: Size,
  start: Size,
  stop: Size,
) {
  require blocked.is_cutoff(cutoff, first, end),
    start <= first,
    end <= stop,
    blocked.can_lead(id, start, stop)
  claim blocked.count(id, start, stop) >= cutoff.count + Int(cutoff.id < id)
}

// A tally is a cutoff if the slots can be filled with ids that reach it.
pub proof fn tallies_make_cutoff(
  blocked: BlockedContest,
  tallies: [Tally],
  cutoff: Tally,
  first: Int,
  end: Int,
) {
  require have_different_ids(tallies), tallies.size >= blocked.contest.slots
  require every tally in tallies {
    blocked.contest.has(tally.id)
      and tally.count <= blocked.count(tally.id, first, end)
      and not cutoff.beats(tally)
  }

  claim blocked.is_cutoff(cutoff, first, end)

  prove every start: Size {
    every stop: Size {
      every id: Size {
        if start <= first
            and end <= stop
            and blocked.count(id, start, stop) < cutoff.count + Int(cutoff.id < id) {
          not blocked.can_lead(id, start, stop)
        }
      }
    }
  } by {
    too_many_rivals(blocked.contest, tallies, id, blocked.edge(start), blocked.edge(stop))
  }
}
