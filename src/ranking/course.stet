// What the claims mean by a span's counts and its cutoff, as a ranking's table is built. None of it
// is ever built.

import ../counts { times_before, times_in }
import ../tally { Tally, have_different_ids }
import ./contest { Contest, too_many_rivals }

// A contest whose sequence is cut into blocks.
pub spec data Course { contest: Contest, block_size: Size }

// Where a block starts.
pub spec fn Course.edge(self, block: Int) -> Int {
  opaque

  claim block != 0 or result == 0

  block * @block_size
}

pub proof fn edges_rise(course: Course, block: Int, later: Int) {
  about course.edge(block), course.edge(later)
  claim if block <= later { course.edge(block) <= course.edge(later) }
}

// How often an id occurs before a block.
pub spec fn Course.before(self, id: Int, block: Int) -> Int {
  times_before(@contest.ids, id, @edge(block))
}

// How often it occurs in the blocks first..end.
pub spec fn Course.count(self, id: Int, first: Int, end: Int) -> Int {
  times_in(@contest.ids, id, @edge(first), @edge(end))
}

pub spec fn Course.can_lead(self, id: Int, first: Int, end: Int) -> Bool {
  @contest.can_lead(id, @edge(first), @edge(end))
}

pub spec fn Course.are_leaders(self, tallies: [Tally], first: Int, end: Int) -> Bool {
  @contest.are_leaders(tallies, @edge(first), @edge(end))
}

// No id that this tally beats can lead a span that includes the blocks first..end.
pub spec fn Course.is_cutoff(self, cutoff: Tally, first: Int, end: Int) -> Bool {
  opaque

  claim if cutoff.id == 0 and cutoff.count == 0 { result }

  every start: Size {
    every stop: Size {
      every id: Size {
        if start <= first and end <= stop and @can_lead(id, start, stop) {
          @count(id, start, stop) >= cutoff.count + Int(cutoff.id < id)
        }
      }
    }
  }
}

pub proof fn cutoff_lasts(
  course: Course,
  cutoff: Tally,
  first: Int,
  end: Int,
  start: Int,
  stop: Int,
) {
  about course.is_cutoff(cutoff, first, end), course.is_cutoff(cutoff, start, stop)
  claim if start <= first and end <= stop and course.is_cutoff(cutoff, first, end) {
    course.is_cutoff(cutoff, start, stop)
  }
}

pub proof fn leader_reaches(
  course: Course,
  cutoff: Tally,
  first: Int,
  end: Int,
  id: Size,
  start: Size,
  stop: Size,
) {
  require course.is_cutoff(cutoff, first, end),
    start <= first,
    end <= stop,
    course.can_lead(id, start, stop)
  claim course.count(id, start, stop) >= cutoff.count + Int(cutoff.id < id)
}

// A tally is a cutoff if the slots can be filled with ids that reach it.
pub proof fn tallies_make_cutoff(
  course: Course,
  tallies: [Tally],
  cutoff: Tally,
  first: Int,
  end: Int,
) {
  require have_different_ids(tallies), tallies.size >= course.contest.slots
  require every tally in tallies {
    course.contest.has(tally.id)
      and tally.count <= course.count(tally.id, first, end)
      and not cutoff.beats(tally)
  }

  claim course.is_cutoff(cutoff, first, end)

  prove every start: Size {
    every stop: Size {
      every id: Size {
        if start <= first
            and end <= stop
            and course.count(id, start, stop) < cutoff.count + Int(cutoff.id < id) {
          not course.can_lead(id, start, stop)
        }
      }
    }
  } by {
    too_many_rivals(course.contest, tallies, id, course.edge(start), course.edge(stop))
  }
}
