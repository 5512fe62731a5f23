// What the claims mean by the leaders of a range, and by a table's entry. None of it is ever built.

import ../counts { times_in }
import ../packed { Packed }
import ../tally { Tally, are_best_first, have_different_ids }
import ./podium { are_best_of }

// A sequence, whether each of its ids can be a leader, and how many can at once.
pub spec data Contest { ids: Packed, is_ranked: List<Bool>, slots: Size }

pub spec fn Contest.has(self, id: Int) -> Bool { 0 <= id < @is_ranked.size and @is_ranked[id] }

// How many ranked items come before a position.
pub spec fn Contest.total_before(self, end: Int) -> Int {
  decreases end

  if end <= 0 { 0 } else { @total_before(end - 1) + Int(@has(@ids.at(end - 1))) }
}

pub spec fn Contest.beats(self, id: Int, other: Int, from: Int, to: Int) -> Bool {
  times_in(@ids, id, from, to) >= times_in(@ids, other, from, to) + Int(id >= other)
}

// The id is ranked, and occurs in from..to.
pub spec fn Contest.is_running(self, id: Int, from: Int, to: Int) -> Bool {
  @has(id) and times_in(@ids, id, from, to) >= 1
}

// These are the true tallies of ranked ids, best first. Any other in from..to lost to them all, and
// had no slot left.
pub spec fn Contest.are_leaders(self, tallies: [Tally], from: Int, to: Int) -> Bool {
  are_best_first(tallies)
    and tallies.size <= @slots
    and (every tally in tallies {
      @has(tally.id) and tally.count == times_in(@ids, tally.id, from, to) >= 1
    })
    and every id: Size {
      not @is_running(id, from, to)
        or (any tally in tallies { tally.id == id })
        or (tallies.size == @slots and every tally in tallies { @beats(tally.id, id, from, to) })
    }
}

// These are the true tallies of all the ranked ids that occur at least `needed` times, best first.
pub spec fn Contest.are_frequent(self, tallies: [Tally], from: Int, to: Int, needed: Int) -> Bool {
  are_best_first(tallies)
    and (every tally in tallies {
      @has(tally.id) and tally.count == times_in(@ids, tally.id, from, to) >= needed
    })
    and every id: Size {
      not @has(id)
        or times_in(@ids, id, from, to) < needed
        or any tally in tallies { tally.id == id }
    }
}

// The rivals are enough different ranked ids to fill the slots, and they all beat this one.
pub spec fn Contest.shuts_out(self, rivals: [Int], id: Int, from: Int, to: Int) -> Bool {
  rivals.size == @slots and every nth, rival in rivals {
    @has(rival)
      and @beats(rival, id, from, to)
      and every earlier in 0..nth { rivals[earlier] != rival }
  }
}

// No id that's missing from the entry can lead from..to.
pub spec fn Contest.is_entry(self, entry: [Int], from: Int, to: Int) -> Bool {
  opaque
  every id: Size {
    not @is_running(id, from, to) or entry.has(id) or @shuts_out(entry, id, from, to)
  }
}

// An entry stays one wherever it's copied, and whatever is in its spare slots.
pub proof fn entry_moves(contest: Contest, entry: [Int], moved: [Int], from: Int, to: Int) {
  require contest.is_entry(entry, from, to), entry.size <= moved.size <= contest.slots
  require every slot, id in entry { moved[slot] == id }
  claim contest.is_entry(moved, from, to)
}

pub proof fn leaders_make_entry(
  contest: Contest,
  leaders: [Tally],
  entry: [Int],
  from: Int,
  to: Int,
) {
  require contest.are_leaders(leaders, from, to), leaders.size <= entry.size <= contest.slots
  require every slot, leader in leaders { entry[slot] == leader.id }
  claim contest.is_entry(entry, from, to)
}

// To find a range's leaders, it's enough to try the entry of a part of it, and the ids that occur
// outside that part.
pub proof fn leaders_extend(
  contest: Contest,
  entry: [Int],
  start: Int,
  end: Int,
  offered: [Tally],
  best: [Tally],
  from: Int,
  to: Int,
) {
  spec ids = contest.ids

  require from <= start <= end <= to, contest.is_entry(entry, start, end)
  require are_best_of(best, offered, contest.slots)
  require every tally in offered {
    contest.has(tally.id) and tally.count == times_in(ids, tally.id, from, to)
  }

  require every id: Size {
    if contest.has(id)
        and (entry.has(id) or times_in(ids, id, from, to) > times_in(ids, id, start, end)) {
      any tally in offered { tally.id == id }
    }
  }

  claim contest.are_leaders(best, from, to)

  prove every id: Size {
    not contest.is_running(id, from, to)
      or (any tally in best { tally.id == id })
      or (best.size == contest.slots
        and every tally in best { contest.beats(tally.id, id, from, to) })
  } by {
    if contest.is_running(id, from, to) and not any tally in offered { tally.id == id } {
      prove contest.shuts_out(entry, id, from, to)
      stays_shut_out(contest, entry, id, offered, best, from, to)
    }
  }
}

// If an id is shut out by some that were offered, it is by the best of those that were offered.
proof fn stays_shut_out(
  contest: Contest,
  rivals: [Int],
  id: Size,
  offered: [Tally],
  best: [Tally],
  from: Int,
  to: Int,
) {
  require contest.is_running(id, from, to), contest.shuts_out(rivals, id, from, to)
  require are_best_of(best, offered, contest.slots)
  require every tally in offered { tally.count == times_in(contest.ids, tally.id, from, to) }
  require every rival in rivals {
    any tally in offered { tally.id == rival }
  }

  claim best.size == contest.slots and every tally in best { contest.beats(tally.id, id, from, to) }

  best_ids = best.map(tally => Int(tally.id))
  if every rival in rivals { best_ids.has(rival) } { pigeonhole(rivals, rival => rival, best_ids) }
}

// Leaders that are as many as the ranked ids are all of those ids.
pub proof fn all_can_lead(contest: Contest, leaders: [Tally], from: Int, to: Int) {
  require contest.are_leaders(leaders, from, to)
  require leaders.size == contest.is_ranked.count(is_in => is_in)
  claim every id: Size {
    not contest.has(id) or any leader in leaders { leader.id == id }
  }

  ranked = ranked_ids(contest.is_ranked, contest.is_ranked.size)
  pigeonhole(leaders, leader => Int(leader.id), ranked)
}

// The ranked ids that are below `end`.
spec fn ranked_ids(is_ranked: [Bool], end: Int) -> [Int] {
  require 0 <= end <= is_ranked.size
  decreases end
  claim result.size == is_ranked[..end].count(is_in => is_in)
  claim every id in 0..end { not is_ranked[id] or result.has(id) }

  if end == 0 { return [] }
  if is_ranked[end - 1] {
    ranked_ids(is_ranked, end - 1) + [end - 1]
  } else {
    ranked_ids(is_ranked, end - 1)
  }
}

// A ranked id that isn't a leader has at most the ranked items that no leader has.
pub proof fn others_have_the_rest(contest: Contest, leaders: [Tally], from: Int, to: Int) {
  spec total = contest.total_before(to) - contest.total_before(from)

  require 0 <= from <= to, contest.are_leaders(leaders, from, to)

  claim every id: Size {
    not contest.has(id)
      or (any leader in leaders { leader.id == id })
      or times_in(contest.ids, id, from, to) <= total - leaders.sum(leader => leader.count)
  } by {
    if contest.has(id) and not any leader in leaders { leader.id == id } {
      counts_fit_total(contest, leaders, id, from, to)
    }
  }
}

// If a range's total is its length, no id that's left out occurs in it.
pub proof fn only_ranked_occur(contest: Contest, from: Int, to: Int) {
  spec total = contest.total_before(to) - contest.total_before(from)

  require 0 <= from <= to
  decreases to - from

  claim total <= to - from
  claim every id: Size {
    total < to - from or contest.has(id) or times_in(contest.ids, id, from, to) == 0
  }

  if from < to { only_ranked_occur(contest, from, to - 1) }
}

// Each tally's id is left out in turn, which takes its count from the total.
proof fn counts_fit_total(contest: Contest, tallies: [Tally], other: Int, from: Int, to: Int) {
  require 0 <= from <= to, contest.has(other), have_different_ids(tallies)
  require every tally in tallies {
    contest.has(tally.id)
      and tally.id != other
      and tally.count == times_in(contest.ids, tally.id, from, to)
  }

  decreases tallies.size
  claim times_in(contest.ids, other, from, to) + tallies.sum(tally => tally.count)
    <= contest.total_before(to) - contest.total_before(from)

  if tallies.last() is some(last) {
    leaving_out_lowers_total(contest, last.id, from, to)
    counts_fit_total(contest.without(last.id), tallies[..tallies.size - 1], other, from, to)
  } else {
    // What's left of the total still includes the other id's items.
    leaving_out_lowers_total(contest, other, from, to)
  }
}

spec fn Contest.without(self, id: Int) -> Contest {
  Contest {
    ..self,
    is_ranked: range_list(0, @is_ranked.size).map(each => @has(each) and each != id),
  }
}

proof fn leaving_out_lowers_total(contest: Contest, id: Int, from: Int, to: Int) {
  spec rest = contest.without(id)

  require 0 <= from <= to, contest.has(id)
  decreases to - from

  claim 0
    <= rest.total_before(to) - rest.total_before(from)
    == contest.total_before(to) - contest.total_before(from) - times_in(contest.ids, id, from, to)

  if from < to { leaving_out_lowers_total(contest, id, from, to - 1) }
}

// The ranked ids that beat this one in from..to.
spec fn Contest.rivals_of(self, id: Int, from: Int, to: Int) -> [Int] {
  opaque

  claim every nth, rival in result {
    @has(rival)
      and @beats(rival, id, from, to)
      and every earlier in 0..nth { result[earlier] < rival }
  }

  claim every other in 0..@is_ranked.size {
    not (@has(other) and @beats(other, id, from, to)) or result.has(other)
  }

  range_list(0, @is_ranked.size).filter(other => @has(other) and @beats(other, id, from, to))
}

// The id is in from..to, and too few beat it there to fill the slots.
pub spec fn Contest.can_lead(self, id: Int, from: Int, to: Int) -> Bool {
  opaque

  claim if result { @is_running(id, from, to) }

  @is_running(id, from, to) and @rivals_of(id, from, to).size < @slots
}

pub proof fn too_many_rivals(contest: Contest, rivals: [Tally], id: Int, from: Int, to: Int) {
  require have_different_ids(rivals), rivals.size >= contest.slots
  require every rival in rivals {
    contest.has(rival.id) and contest.beats(rival.id, id, from, to)
  }

  claim not contest.can_lead(id, from, to)

  pigeonhole(rivals, rival => Int(rival.id), contest.rivals_of(id, from, to))
}

// Every id that can lead from..to has its true tally here. Any other tally may be too low.
pub spec fn Contest.are_enough(self, tallies: [Tally], from: Int, to: Int) -> Bool {
  (every tally in tallies {
    @has(tally.id) and tally.count <= times_in(@ids, tally.id, from, to)
  })
    and every id: Size {
      not @can_lead(id, from, to) or any tally in tallies {
        tally.id == id and tally.count == times_in(@ids, id, from, to)
      }
    }
}

// To find a range's leaders, it's enough to try the ids that can lead it.
pub proof fn best_are_leaders(
  contest: Contest,
  offered: [Tally],
  best: [Tally],
  from: Int,
  to: Int,
) {
  require from <= to, have_different_ids(offered)
  require contest.are_enough(offered, from, to), are_best_of(best, offered, contest.slots)
  claim contest.are_leaders(best, from, to)

  prove every id: Size {
    if contest.is_running(id, from, to) and not contest.can_lead(id, from, to) {
      is_below(contest, best, id, from, to)
    }
  } by {
    loses_to_best(contest, offered, best, id, from, to)
  }
}

// The tallies fill the slots, and each beats this id's true one.
spec fn is_below(contest: Contest, tallies: [Tally], id: Int, from: Int, to: Int) -> Bool {
  tallies.size == contest.slots and every tally in tallies {
    tally.count >= times_in(contest.ids, id, from, to) + Int(tally.id >= id)
  }
}

// If one of an id's rivals can't lead either, the best beat that one. Otherwise they were all
// offered.
proof fn loses_to_best(
  contest: Contest,
  offered: [Tally],
  best: [Tally],
  id: Size,
  from: Int,
  to: Int,
) {
  require from <= to,
    have_different_ids(offered),
    contest.are_enough(offered, from, to),
    are_best_of(best, offered, contest.slots)
  require contest.is_running(id, from, to), not contest.can_lead(id, from, to)
  decreases (to - from - times_in(contest.ids, id, from, to), id)
  claim is_below(contest, best, id, from, to)

  rivals = contest.rivals_of(id, from, to)
  if rivals.first_where(rival => not contest.can_lead(rival, from, to)) is some(rival) {
    loses_to_best(contest, offered, best, rival, from, to)
  } else {
    best_ids = best.map(tally => Int(tally.id))
    if rivals.first_where(rival => not best_ids.has(rival)) is some(rival) {
      prove contest.can_lead(rival, from, to)
    } else {
      pigeonhole(rivals, rival => rival, best_ids)
    }
  }
}
