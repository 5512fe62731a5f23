// Why the winner of each of a tile's spans is among its entrants.
//
// No entrant's count for a span is above its value's true count, and the winner has an entrant
// whose count is true. So the best entrant is the winner.

part of tiles

// One tile's spans. Each is named by its first block in the early group and its last in the late.
spec data TileSpans { grid: Grid, early: Group, late: Group, early_number: Int, late_number: Int }

spec fn TileSpans.early_start(self) -> Int { @early_number * group_blocks }

spec fn TileSpans.late_start(self) -> Int { @late_number * group_blocks }

spec fn TileSpans.is_true(self) -> Bool {
  0 <= @early_number <= @late_number
    and @late_start() < @grid.block_count
    and @grid.has_totals()
    and @early.is_for(@grid, @early_start())
    and @late.is_for(@grid, @late_start())
}

spec fn TileSpans.has_span(self, first: Int, last: Int) -> Bool {
  0 <= first < group_blocks
    and 0 <= last < @late.block_count
    and (first <= last or @early_number < @late_number)
}

spec fn TileSpans.count(self, contender: Int, first: Int, last: Int) -> Int {
  @grid.count(contender, @early_start() + first, @late_start() + last + 1)
}

spec fn TileSpans.best(self, first: Int, last: Int) -> Int {
  @grid.best(@early_start() + first, @late_start() + last + 1)
}

// The count that `compete` works out for an entrant.
spec fn count_for(entrant: TileEntrant, early: Group, late: Group, first: Int, last: Int) -> Int {
  entrant.tally.count - early.before(entrant.early, first) + late.before(entrant.late, last + 1)
}

spec fn TileSpans.is_sound(self, entrant: TileEntrant) -> Bool {
  opaque
  entrant.tally.id < @grid.contenders.size
    and are_rising(@late.run_list(entrant.late))
    and every last in 0..group_blocks {
      every first in 0..group_blocks {
        if @has_span(first, last) {
          count_for(entrant, @early, @late, first, last) <= @count(entrant.tally.id, first, last)
        }
      }
    }
}

spec fn TileSpans.are_sound(self, entrants: [TileEntrant]) -> Bool {
  every entrant in entrants {
    @is_sound(entrant) and are_rising(@late.run_list(entrant.late))
  }
}

// The entrant does as well in a span as its true winner.
spec fn TileSpans.matches_winner(self, entrant: TileEntrant, first: Int, last: Int) -> Bool {
  best = @best(first, last)
  count_for(entrant, @early, @late, first, last)
    >= @count(best, first, last) + Int(entrant.tally.id > best)
}

spec fn TileSpans.has_winner(self, entrants: [TileEntrant], first: Int, last: Int) -> Bool {
  any entrant in entrants { @matches_winner(entrant, first, last) }
}

spec fn TileSpans.has_all_winners(self, entrants: [TileEntrant]) -> Bool {
  every last in 0..group_blocks {
    every first in 0..group_blocks {
      if @has_span(first, last) { @has_winner(entrants, first, last) }
    }
  }
}

// The entrants have the winner of each span that this contender wins.
spec fn TileSpans.has_entered(self, entrants: [TileEntrant], contender: Int) -> Bool {
  opaque
  every last in 0..group_blocks {
    every first in 0..group_blocks {
      if @has_span(first, last) and @best(first, last) == contender {
        @has_winner(entrants, first, last)
      }
    }
  }
}

spec fn have_falling_ids(entrants: [TileEntrant]) -> Bool {
  every later in 0..entrants.size {
    every earlier in 0..later { entrants[earlier].tally.id >= entrants[later].tally.id }
  }
}

proof fn group_facts(group: Group, grid: Grid, first: Int, needed: Size) {
  require group.is_for(grid, first)
  claim group.has_true_members(grid, first) and group.visits_all(grid, first, needed)
  claim group.block_count == min(grid.block_count - first, group_blocks) and group.weakest_win >= 1
  claim group.run_list(0).size == 0
  claim every block: Int { group.before(0, block) == 0 }
}

// A span's winner has at least the weakest win of each of the two groups.
proof fn span_facts(spans: TileSpans, first: Int, last: Int) {
  spec best = spans.best(first, last)

  require spans.is_true(), spans.has_span(first, last)

  claim spans.count(best, first, last) >= max(spans.early.weakest_win, spans.late.weakest_win)
  claim spans.late.weakest_win >= 1 and last < group_blocks
  claim best < spans.grid.contenders.size
    and spans.grid.contenders[best].count >= spans.count(best, first, last)

  (grid, start, end) = (spans.grid, spans.early_start() + first, spans.late_start() + last + 1)
  unfold spans.early.is_for(grid, spans.early_start())
}

// Entering

spec fn is_place(place: Int, entrants: [TileEntrant], early: Int) -> Bool {
  place < 0 or (place < entrants.size and entrants[place].early == early)
}

spec fn are_early_places(places: [Int], entrants: [TileEntrant]) -> Bool {
  every profile, place in places { is_place(place, entrants, profile) }
}

// One does at least as well as the other in every span.
spec fn stands_for(entrant: TileEntrant, other: TileEntrant) -> Bool {
  entrant.early == other.early
    and entrant.late == other.late
    and not other.tally.beats(entrant.tally)
}

spec fn is_merged_in(before: [TileEntrant], entrant: TileEntrant, after: [TileEntrant]) -> Bool {
  before.size <= after.size
    and (every place, each in after {
      each == entrant or (place < before.size and each == before[place])
    })
    and (every place, each in before { stands_for(after[place], each) })
    and any each in after { stands_for(each, entrant) }
}

// This entrant matches the winner of each span that its contender wins.
spec fn TileSpans.is_enough(self, entrant: TileEntrant) -> Bool {
  opaque
  every last in 0..group_blocks {
    every first in 0..group_blocks {
      if @has_span(first, last) and @best(first, last) == entrant.tally.id {
        @matches_winner(entrant, first, last)
      }
    }
  }
}

proof fn entering_keeps(
  spans: TileSpans,
  before: [TileEntrant],
  entrant: TileEntrant,
  after: [TileEntrant],
) {
  require is_merged_in(before, entrant, after),
    spans.are_sound(before),
    spans.is_sound(entrant),
    spans.is_enough(entrant)
  claim spans.are_sound(after)
  claim spans.has_entered(after, entrant.tally.id)

  claim every contender: Int {
    if spans.has_entered(before, contender) { spans.has_entered(after, contender) }
  }
}

// Within one group

proof fn exact_entrant(spans: TileSpans, entrant: TileEntrant, entrants: [TileEntrant]) {
  spec contender = entrant.tally.id
  spec start = spans.late_start()

  require spans.is_true(),
    spans.early_number == spans.late_number,
    identical(spans.early, spans.late)
  require entrant.tally.count == 0,
    entrant.early == entrant.late,
    contender < spans.grid.contenders.size
  require spans.late.fits(spans.grid, start, contender, entrant.late)

  claim spans.is_sound(entrant)
  claim spans.is_enough(entrant)
  claim if spans.grid.count(contender, start, start + group_blocks) < spans.late.weakest_win {
    spans.has_entered(entrants, contender)
  } by {
    prove every last in 0..group_blocks {
      every first in 0..group_blocks {
        if spans.has_span(first, last) { spans.best(first, last) != contender }
      }
    }
  }
}

proof fn winners_are_within(spans: TileSpans, entrants: [TileEntrant]) {
  spec group = spans.late

  require spans.is_true(), spans.early_number == spans.late_number
  require every member in 0..group.visit_count(group.weakest_win) {
    spans.has_entered(entrants, group.contender(member))
  }

  claim spans.has_all_winners(entrants)

  group_facts(group, spans.grid, spans.late_start(), group.weakest_win)
  prove every last in 0..group_blocks {
    every first in 0..group_blocks {
      if spans.has_span(first, last) { spans.has_winner(entrants, first, last) }
    }
  } by {
    if spans.has_span(first, last) { span_facts(spans, first, last) }
  }
}

// Across groups

spec fn has_late(
  history: History,
  grid: Grid,
  late: Group,
  late_number: Int,
  contender: Int,
) -> Bool {
  start = late_number * group_blocks
  late.fits(grid, start, contender, history.late)
    and history.late_total == grid.count(contender, start, start + group_blocks)
}

// The histories and the leader cover the groups from `first_number` up to the late one. No count is
// too high, and a contender that isn't out for good has its true ones.
spec fn are_histories(
  histories: [History],
  leader: Tally,
  grid: Grid,
  late: Group,
  late_number: Int,
  first_number: Int,
) -> Bool {
  (first, start) = (first_number * group_blocks, late_number * group_blocks)
  histories.size == grid.contenders.size
    and leader.id < histories.size
    and leader.count <= grid.count(leader.id, first, start)
    and every contender, history in histories {
      total = grid.contenders[contender].count
      history.count <= grid.count(contender, first, start)
        and history.count < leader.count + Int(contender >= leader.id)
        and history.last_seen_back <= late_number - first_number
        and (history.late == 0 or late.fits(grid, start, contender, history.late))
        and (total < max(leader.count, late.weakest_win)
          or history.count == grid.count(contender, first, start))
        and (total < late.weakest_win
          or grid.count(contender, start, start + group_blocks) == 0
          or has_late(history, grid, late, late_number, contender))
    }
}

spec fn TileSpans.has_histories(
  self,
  histories: [History],
  leader: Tally,
  first_number: Int,
) -> Bool {
  are_histories(histories, leader, @grid, @late, @late_number, first_number)
}

// The early group's first `count` members have been added to the histories and the leader.
spec fn TileSpans.has_added(
  self,
  before: [History],
  old_leader: Tally,
  histories: [History],
  leader: Tally,
  count: Int,
) -> Bool {
  groups_back = @late_number - @early_number
  histories.size == before.size
    and not old_leader.beats(leader)
    and leader.id < histories.size
    and leader.count <= @grid.count(leader.id, @early_start(), @late_start())
    and (every member in 0..count {
      @early.contender(member) < histories.size
        and histories[@early.contender(member)].last_seen_back == groups_back
    })
    and every contender, history in histories {
      was = before[contender]
      history.count < leader.count + Int(contender >= leader.id)
        and if history.last_seen_back == groups_back {
          history.late == was.late
            and history.late_total == was.late_total
            and history.count
              == was.count + @grid.count(contender, @early_start(), @early_start() + group_blocks)
            and any member in 0..count { @early.contender(member) == contender }
        } else {
          history == was
        }
    }
}

proof fn early_is_added(
  spans: TileSpans,
  before: [History],
  old_leader: Tally,
  histories: [History],
  leader: Tally,
  needed: Size,
) {
  require spans.is_true(),
    spans.early_number < spans.late_number,
    needed == max(old_leader.count, spans.late.weakest_win)
  require spans.has_histories(before, old_leader, spans.early_number + 1)
  require spans.has_added(before, old_leader, histories, leader, spans.early.visit_count(needed))
  claim spans.has_histories(histories, leader, spans.early_number)
  claim every contender, history in histories {
    history.last_seen_back == spans.late_number - spans.early_number
      or spans.grid.contenders[contender].count < needed
      or spans.grid.count(contender, spans.early_start(), spans.early_start() + group_blocks) == 0
  }

  group_facts(spans.early, spans.grid, spans.early_start(), needed)
}

// A span's winner has at least the count of the leader between the two groups.
proof fn winner_is_in(
  spans: TileSpans,
  histories: [History],
  leader: Tally,
  first: Int,
  last: Int,
) {
  spec best = spans.best(first, last)

  require spans.is_true(), spans.early_number < spans.late_number, spans.has_span(first, last)
  require spans.has_histories(histories, leader, spans.early_number + 1)

  claim spans.count(best, first, last)
    >= max(leader.count, max(spans.early.weakest_win, spans.late.weakest_win))
  claim best < histories.size
    and spans.grid.contenders[best].count >= spans.count(best, first, last)

  span_facts(spans, first, last)
}

// An entrant that's made from a history, with the early group's profile or with none.
proof fn entrant_from_history(
  spans: TileSpans,
  histories: [History],
  leader: Tally,
  entrant: TileEntrant,
  entrants: [TileEntrant],
) {
  spec contender = entrant.tally.id
  spec history = histories[contender]
  spec grid = spans.grid
  spec in_early = grid.count(contender, spans.early_start(), spans.early_start() + group_blocks)
  spec needed_onward = max(leader.count, spans.late.weakest_win)

  require spans.is_true(), spans.early_number < spans.late_number
  require spans.has_histories(histories, leader, spans.early_number + 1),
    contender < histories.size,
    entrant.late == history.late
  require (spans.early.fits(grid, spans.early_start(), contender, entrant.early)
      and entrant.tally.count == history.count + in_early)
    or (entrant.early == 0
      and entrant.tally.count == history.count
      and (in_early == 0 or grid.contenders[contender].count < needed_onward))

  claim spans.is_sound(entrant) and spans.is_enough(entrant)
  claim if entrant.tally.count + history.late_total < max(needed_onward, spans.early.weakest_win) {
    spans.has_entered(entrants, contender)
  }

  group_facts(spans.early, grid, spans.early_start(), 0)
  group_facts(spans.late, grid, spans.late_start(), 0)
  prove every last in 0..group_blocks {
    every first in 0..group_blocks {
      if spans.has_span(first, last) {
        count_for(entrant, spans.early, spans.late, first, last)
          <= spans.count(contender, first, last)
      }
    }
  }

  prove every last in 0..group_blocks {
    every first in 0..group_blocks {
      if spans.has_span(first, last) and spans.best(first, last) == contender {
        spans.matches_winner(entrant, first, last)
          and entrant.tally.count + history.late_total
            >= max(needed_onward, spans.early.weakest_win)
      }
    }
  } by {
    if spans.has_span(first, last) and spans.best(first, last) == contender {
      winner_is_in(spans, histories, leader, first, last)
      prove spans.late.before(entrant.late, last + 1)
        >= grid.count(contender, spans.late_start(), spans.late_start() + last + 1)
    }
  }
}

proof fn winners_are_across(
  spans: TileSpans,
  histories: [History],
  leader: Tally,
  entrants: [TileEntrant],
) {
  spec needed_onward = max(leader.count, spans.late.weakest_win)
  spec needed = max(needed_onward, spans.early.weakest_win)
  spec middle = TileEntrant { tally: leader, early: 0, late: 0 }

  require spans.is_true(), spans.early_number < spans.late_number
  require spans.has_histories(histories, leader, spans.early_number + 1)
  require every member in 0..spans.early.visit_count(needed_onward) {
    spans.has_entered(entrants, spans.early.contender(member))
  }

  require every member in 0..spans.late.visit_count(needed) {
    spans.has_entered(entrants, spans.late.contender(member))
  }

  claim spans.is_sound(middle)
    and are_rising(spans.late.run_list(0))
    and spans.has_all_winners(entrants + [middle])

  grid = spans.grid
  group_facts(spans.early, grid, spans.early_start(), needed_onward)
  group_facts(spans.late, grid, spans.late_start(), needed)
  prove every last in 0..group_blocks {
    every first in 0..group_blocks {
      if spans.has_span(first, last) {
        spans.has_winner(entrants, first, last) or spans.matches_winner(middle, first, last)
      }
    }
  } by {
    if spans.has_span(first, last) {
      best = spans.best(first, last)
      winner_is_in(spans, histories, leader, first, last)
      if grid.count(best, spans.early_start(), spans.early_start() + group_blocks) > 0
          or grid.count(best, spans.late_start(), spans.late_start() + group_blocks) > 0 {
        prove spans.has_entered(entrants, best)
      }
    }
  }
}

// The id is that of the entrant with the highest count, or of the last one that has it.
spec fn is_picked(
  id: Int,
  entrants: [TileEntrant],
  ids: [Size],
  early: Group,
  late: Group,
  first: Int,
  last: Int,
) -> Bool {
  opaque
  (every entrant in entrants { count_for(entrant, early, late, first, last) <= 0 })
    or any place in 0..min(entrants.size, ids.size) {
      ids[place] == id and every other, entrant in entrants {
        count_for(entrant, early, late, first, last)
          < count_for(entrants[place], early, late, first, last) + Int(other <= place)
      }
    }
}

proof fn picked_wins(
  spans: TileSpans,
  entrants: [TileEntrant],
  ids: [Size],
  first: Int,
  last: Int,
  id: Int,
) {
  spec best = spans.best(first, last)

  require spans.has_span(first, last), last < group_blocks, spans.count(best, first, last) >= 1
  require spans.are_sound(entrants),
    spans.has_winner(entrants, first, last),
    have_falling_ids(entrants)
  require ids.size == entrants.size,
    every place, entrant in entrants {
      entrant.tally.id < spans.grid.contenders.size
        and ids[place] == spans.grid.contenders[entrant.tally.id].id
    }

  require is_picked(id, entrants, ids, spans.early, spans.late, first, last)

  claim id == spans.grid.winner(spans.early_start() + first, spans.late_start() + last + 1)

  prove every entrant in entrants {
    count_for(entrant, spans.early, spans.late, first, last)
        <= spans.count(entrant.tally.id, first, last)
      and spans.count(entrant.tally.id, first, last)
        < spans.count(best, first, last) + Int(entrant.tally.id >= best)
  }
}
