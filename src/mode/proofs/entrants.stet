// Why the winner of each of a tile's spans is among its entrants.
//
// No entrant's count for a span is above its value's true count, and the winner has an entrant
// whose count is true. So the best entrant is the winner.

part of tiles

// One tile. A span of it is named by its first block in the early group and its last in the late.
spec data Contest { grid: Grid, early: Group, late: Group, early_number: Int, late_number: Int }

spec fn Contest.early_start(self) -> Int { @early_number * group_blocks }

spec fn Contest.late_start(self) -> Int { @late_number * group_blocks }

spec fn Contest.is_true(self) -> Bool {
  0 <= @early_number <= @late_number
    and @late_start() < @grid.block_count
    and @grid.has_totals()
    and @early.is_for(@grid, @early_start())
    and @late.is_for(@grid, @late_start())
}

spec fn Contest.has_span(self, first: Int, last: Int) -> Bool {
  0 <= first < group_blocks
    and 0 <= last < @late.block_count
    and (first <= last or @early_number < @late_number)
}

spec fn Contest.count(self, contender: Int, first: Int, last: Int) -> Int {
  @grid.count(contender, @early_start() + first, @late_start() + last + 1)
}

spec fn Contest.best(self, first: Int, last: Int) -> Int {
  @grid.best(@early_start() + first, @late_start() + last + 1)
}

// The count that `compete` works out for an entrant.
spec fn count_for(entrant: Entrant, early: Group, late: Group, first: Int, last: Int) -> Int {
  entrant.tally.count - early.before(entrant.early, first) + late.before(entrant.late, last + 1)
}

spec fn Contest.is_sound(self, entrant: Entrant) -> Bool {
  opaque
  entrant.tally.id < @grid.contenders.size
    and are_rising(@late.run_list(entrant.late))
    and every last in 0..group_blocks {
      every first in 0..group_blocks {
        if @has_span(first, last) {
          count_for(entrant, @early, @late, first, last) <= @count(entrant.tally.id, first, last)
        }
      }
    }
}

spec fn Contest.are_sound(self, entrants: [Entrant]) -> Bool {
  every entrant in entrants {
    @is_sound(entrant) and are_rising(@late.run_list(entrant.late))
  }
}

// The entrant does as well in a span as its true winner.
spec fn Contest.matches_winner(self, entrant: Entrant, first: Int, last: Int) -> Bool {
  best = @best(first, last)
  count_for(entrant, @early, @late, first, last)
    >= @count(best, first, last) + Int(entrant.tally.id > best)
}

spec fn Contest.has_winner(self, entrants: [Entrant], first: Int, last: Int) -> Bool {
  any entrant in entrants { @matches_winner(entrant, first, last) }
}

spec fn Contest.has_all_winners(self, entrants: [Entrant]) -> Bool {
  every last in 0..group_blocks {
    every first in 0..group_blocks {
      if @has_span(first, last) { @has_winner(entrants, first, last) }
    }
  }
}

// The entrants have the winner of each span that this contender wins.
spec fn Contest.has_entered(self, entrants: [Entrant], contender: Int) -> Bool {
  opaque
  every last in 0..group_blocks {
    every first in 0..group_blocks {
      if @has_span(first, last) and @best(first, last) == contender {
        @has_winner(entrants, first, last)
      }
    }
  }
}

spec fn have_falling_ids(entrants: [Entrant]) -> Bool {
  every later in 0..entrants.size {
    every earlier in 0..later { entrants[earlier].tally.id >= entrants[later].tally.id }
  }
}

proof fn group_facts(group: Group, grid: Grid, first: Int, needed: Size) {
  require group.is_for(grid, first)
  claim group.has_true_members(grid, first) and group.visits_all(grid, first, needed)
  claim group.block_count == min(grid.block_count - first, group_blocks) and group.weakest_win >= 1
  claim group.run_list(0).size == 0
  claim every block: Int { group.before(0, block) == 0 }
}

// A span's winner has at least the weakest win of each of the two groups.
proof fn span_facts(contest: Contest, first: Int, last: Int) {
  spec best = contest.best(first, last)

  require contest.is_true(), contest.has_span(first, last)

  claim contest.count(best, first, last) >= max(contest.early.weakest_win, contest.late.weakest_win)
  claim contest.late.weakest_win >= 1 and last < group_blocks
  claim best < contest.grid.contenders.size
    and contest.grid.contenders[best].count >= contest.count(best, first, last)

  (grid, start, end) =
    (contest.grid, contest.early_start() + first, contest.late_start() + last + 1)
  unfold contest.early.is_for(grid, contest.early_start())
}

// Entering

spec fn is_place(place: Int, entrants: [Entrant], early: Int) -> Bool {
  place < 0 or (place < entrants.size and entrants[place].early == early)
}

spec fn are_early_places(places: [Int], entrants: [Entrant]) -> Bool {
  every profile, place in places { is_place(place, entrants, profile) }
}

// One does at least as well as the other in every span.
spec fn stands_for(entrant: Entrant, other: Entrant) -> Bool {
  entrant.early == other.early
    and entrant.late == other.late
    and not other.tally.beats(entrant.tally)
}

spec fn is_entry(before: [Entrant], entrant: Entrant, after: [Entrant]) -> Bool {
  before.size <= after.size
    and (every place, each in after {
      each == entrant or (place < before.size and each == before[place])
    })
    and (every place, each in before { stands_for(after[place], each) })
    and any each in after { stands_for(each, entrant) }
}

// This entrant matches the winner of each span that its contender wins.
spec fn Contest.is_enough(self, entrant: Entrant) -> Bool {
  opaque
  every last in 0..group_blocks {
    every first in 0..group_blocks {
      if @has_span(first, last) and @best(first, last) == entrant.tally.id {
        @matches_winner(entrant, first, last)
      }
    }
  }
}

proof fn entering_keeps(contest: Contest, before: [Entrant], entrant: Entrant, after: [Entrant]) {
  require is_entry(before, entrant, after),
    contest.are_sound(before),
    contest.is_sound(entrant),
    contest.is_enough(entrant)
  claim contest.are_sound(after)
  claim contest.has_entered(after, entrant.tally.id)

  claim every contender: Int {
    if contest.has_entered(before, contender) { contest.has_entered(after, contender) }
  }
}

// Within one group

proof fn exact_entrant(contest: Contest, entrant: Entrant, entrants: [Entrant]) {
  spec contender = entrant.tally.id
  spec start = contest.late_start()

  require contest.is_true(),
    contest.early_number == contest.late_number,
    identical(contest.early, contest.late)
  require entrant.tally.count == 0,
    entrant.early == entrant.late,
    contender < contest.grid.contenders.size
  require contest.late.fits(contest.grid, start, contender, entrant.late)

  claim contest.is_sound(entrant)
  claim contest.is_enough(entrant)
  claim if contest.grid.count(contender, start, start + group_blocks) < contest.late.weakest_win {
    contest.has_entered(entrants, contender)
  } by {
    prove every last in 0..group_blocks {
      every first in 0..group_blocks {
        if contest.has_span(first, last) { contest.best(first, last) != contender }
      }
    }
  }
}

proof fn winners_are_within(contest: Contest, entrants: [Entrant]) {
  spec group = contest.late

  require contest.is_true(), contest.early_number == contest.late_number
  require every member in 0..group.visit_count(group.weakest_win) {
    contest.has_entered(entrants, group.contender(member))
  }

  claim contest.has_all_winners(entrants)

  group_facts(group, contest.grid, contest.late_start(), group.weakest_win)
  prove every last in 0..group_blocks {
    every first in 0..group_blocks {
      if contest.has_span(first, last) { contest.has_winner(entrants, first, last) }
    }
  } by {
    if contest.has_span(first, last) { span_facts(contest, first, last) }
  }
}

// Across groups

spec fn has_late(
  standing: Standing,
  grid: Grid,
  late: Group,
  late_number: Int,
  contender: Int,
) -> Bool {
  start = late_number * group_blocks
  late.fits(grid, start, contender, standing.late)
    and standing.late_total == grid.count(contender, start, start + group_blocks)
}

// The standings and the leader cover the groups from `first_number` up to the late one. No count is
// too high, and a contender that isn't out for good has its true ones.
spec fn are_standings(
  standings: [Standing],
  leader: Tally,
  grid: Grid,
  late: Group,
  late_number: Int,
  first_number: Int,
) -> Bool {
  (first, start) = (first_number * group_blocks, late_number * group_blocks)
  standings.size == grid.contenders.size
    and leader.id < standings.size
    and leader.count <= grid.count(leader.id, first, start)
    and every contender, standing in standings {
      total = grid.contenders[contender].count
      standing.count <= grid.count(contender, first, start)
        and standing.count < leader.count + Int(contender >= leader.id)
        and standing.last_seen_back <= late_number - first_number
        and (standing.late == 0 or late.fits(grid, start, contender, standing.late))
        and (total < max(leader.count, late.weakest_win)
          or standing.count == grid.count(contender, first, start))
        and (total < late.weakest_win
          or grid.count(contender, start, start + group_blocks) == 0
          or has_late(standing, grid, late, late_number, contender))
    }
}

spec fn Contest.has_standings(
  self,
  standings: [Standing],
  leader: Tally,
  first_number: Int,
) -> Bool {
  are_standings(standings, leader, @grid, @late, @late_number, first_number)
}

// The early group's first `count` members have been added to the standings and the leader.
spec fn Contest.has_added(
  self,
  before: [Standing],
  old_leader: Tally,
  standings: [Standing],
  leader: Tally,
  count: Int,
) -> Bool {
  groups_back = @late_number - @early_number
  standings.size == before.size
    and not old_leader.beats(leader)
    and leader.id < standings.size
    and leader.count <= @grid.count(leader.id, @early_start(), @late_start())
    and (every member in 0..count {
      @early.contender(member) < standings.size
        and standings[@early.contender(member)].last_seen_back == groups_back
    })
    and every contender, standing in standings {
      was = before[contender]
      standing.count < leader.count + Int(contender >= leader.id)
        and if standing.last_seen_back == groups_back {
          standing.late == was.late
            and standing.late_total == was.late_total
            and standing.count
              == was.count + @grid.count(contender, @early_start(), @early_start() + group_blocks)
            and any member in 0..count { @early.contender(member) == contender }
        } else {
          standing == was
        }
    }
}

proof fn early_is_added(
  contest: Contest,
  before: [Standing],
  old_leader: Tally,
  standings: [Standing],
  leader: Tally,
  needed: Size,
) {
  require contest.is_true(),
    contest.early_number < contest.late_number,
    needed == max(old_leader.count, contest.late.weakest_win)
  require contest.has_standings(before, old_leader, contest.early_number + 1)
  require contest.has_added(
    before,
    old_leader,
    standings,
    leader,
    contest.early.visit_count(needed),
  )
  claim contest.has_standings(standings, leader, contest.early_number)
  claim every contender, standing in standings {
    standing.last_seen_back == contest.late_number - contest.early_number
      or contest.grid.contenders[contender].count < needed
      or contest.grid.count(contender, contest.early_start(), contest.early_start() + group_blocks)
        == 0
  }

  group_facts(contest.early, contest.grid, contest.early_start(), needed)
}

// A span's winner has at least the count of the leader between the two groups.
proof fn winner_is_in(
  contest: Contest,
  standings: [Standing],
  leader: Tally,
  first: Int,
  last: Int,
) {
  spec best = contest.best(first, last)

  require contest.is_true(),
    contest.early_number < contest.late_number,
    contest.has_span(first, last)
  require contest.has_standings(standings, leader, contest.early_number + 1)

  claim contest.count(best, first, last)
    >= max(leader.count, max(contest.early.weakest_win, contest.late.weakest_win))
  claim best < standings.size
    and contest.grid.contenders[best].count >= contest.count(best, first, last)

  span_facts(contest, first, last)
}

// An entrant that's made from a standing, with the early group's profile or with none.
proof fn standing_entrant(
  contest: Contest,
  standings: [Standing],
  leader: Tally,
  entrant: Entrant,
  entrants: [Entrant],
) {
  spec contender = entrant.tally.id
  spec standing = standings[contender]
  spec grid = contest.grid
  spec in_early = grid.count(contender, contest.early_start(), contest.early_start() + group_blocks)
  spec needed_onward = max(leader.count, contest.late.weakest_win)

  require contest.is_true(), contest.early_number < contest.late_number
  require contest.has_standings(standings, leader, contest.early_number + 1),
    contender < standings.size,
    entrant.late == standing.late
  require (contest.early.fits(grid, contest.early_start(), contender, entrant.early)
      and entrant.tally.count == standing.count + in_early)
    or (entrant.early == 0
      and entrant.tally.count == standing.count
      and (in_early == 0 or grid.contenders[contender].count < needed_onward))

  claim contest.is_sound(entrant) and contest.is_enough(entrant)
  claim if entrant.tally.count + standing.late_total
      < max(needed_onward, contest.early.weakest_win) {
    contest.has_entered(entrants, contender)
  }

  group_facts(contest.early, grid, contest.early_start(), 0)
  group_facts(contest.late, grid, contest.late_start(), 0)
  prove every last in 0..group_blocks {
    every first in 0..group_blocks {
      if contest.has_span(first, last) {
        count_for(entrant, contest.early, contest.late, first, last)
          <= contest.count(contender, first, last)
      }
    }
  }

  prove every last in 0..group_blocks {
    every first in 0..group_blocks {
      if contest.has_span(first, last) and contest.best(first, last) == contender {
        contest.matches_winner(entrant, first, last)
          and entrant.tally.count + standing.late_total
            >= max(needed_onward, contest.early.weakest_win)
      }
    }
  } by {
    if contest.has_span(first, last) and contest.best(first, last) == contender {
      winner_is_in(contest, standings, leader, first, last)
      prove contest.late.before(entrant.late, last + 1)
        >= grid.count(contender, contest.late_start(), contest.late_start() + last + 1)
    }
  }
}

proof fn winners_are_across(
  contest: Contest,
  standings: [Standing],
  leader: Tally,
  entrants: [Entrant],
) {
  spec needed_onward = max(leader.count, contest.late.weakest_win)
  spec needed = max(needed_onward, contest.early.weakest_win)
  spec middle = Entrant { tally: leader, early: 0, late: 0 }

  require contest.is_true(), contest.early_number < contest.late_number
  require contest.has_standings(standings, leader, contest.early_number + 1)
  require every member in 0..contest.early.visit_count(needed_onward) {
    contest.has_entered(entrants, contest.early.contender(member))
  }

  require every member in 0..contest.late.visit_count(needed) {
    contest.has_entered(entrants, contest.late.contender(member))
  }

  claim contest.is_sound(middle)
    and are_rising(contest.late.run_list(0))
    and contest.has_all_winners(entrants + [middle])

  grid = contest.grid
  group_facts(contest.early, grid, contest.early_start(), needed_onward)
  group_facts(contest.late, grid, contest.late_start(), needed)
  prove every last in 0..group_blocks {
    every first in 0..group_blocks {
      if contest.has_span(first, last) {
        contest.has_winner(entrants, first, last) or contest.matches_winner(middle, first, last)
      }
    }
  } by {
    if contest.has_span(first, last) {
      best = contest.best(first, last)
      winner_is_in(contest, standings, leader, first, last)
      if grid.count(best, contest.early_start(), contest.early_start() + group_blocks) > 0
          or grid.count(best, contest.late_start(), contest.late_start() + group_blocks) > 0 {
        prove contest.has_entered(entrants, best)
      }
    }
  }
}

// The id is that of the entrant with the highest count, or of the last one that has it.
spec fn is_picked(
  id: Int,
  entrants: [Entrant],
  ids: [Size],
  early: Group,
  late: Group,
  first: Int,
  last: Int,
) -> Bool {
  opaque
  (every entrant in entrants { count_for(entrant, early, late, first, last) <= 0 })
    or any place in 0..min(entrants.size, ids.size) {
      ids[place] == id and every other, entrant in entrants {
        count_for(entrant, early, late, first, last)
          < count_for(entrants[place], early, late, first, last) + Int(other <= place)
      }
    }
}

proof fn picked_wins(
  contest: Contest,
  entrants: [Entrant],
  ids: [Size],
  first: Int,
  last: Int,
  id: Int,
) {
  spec best = contest.best(first, last)

  require contest.has_span(first, last), last < group_blocks, contest.count(best, first, last) >= 1
  require contest.are_sound(entrants),
    contest.has_winner(entrants, first, last),
    have_falling_ids(entrants)
  require ids.size == entrants.size,
    every place, entrant in entrants {
      entrant.tally.id < contest.grid.contenders.size
        and ids[place] == contest.grid.contenders[entrant.tally.id].id
    }

  require is_picked(id, entrants, ids, contest.early, contest.late, first, last)

  claim id == contest.grid.winner(contest.early_start() + first, contest.late_start() + last + 1)

  prove every entrant in entrants {
    count_for(entrant, contest.early, contest.late, first, last)
        <= contest.count(entrant.tally.id, first, last)
      and contest.count(entrant.tally.id, first, last)
        < contest.count(best, first, last) + Int(entrant.tally.id >= best)
  }
}
