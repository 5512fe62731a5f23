part of search

spec fn Race.count_of(self, id: Int) -> Int { times_in(@occurrences.ids, id, @from, @to) }

// This id's true tally doesn't beat the leader.
spec fn Race.is_out(self, id: Int) -> Bool { @count_of(id) < @leader.count + Int(id >= @leader.id) }

spec fn Race.is_over(self) -> Bool {
  every id: Size { @is_out(id) }
}

spec fn Race.is_in_an_end(self, id: Int) -> Bool {
  times_in(@occurrences.ids, id, @from, @left_end) > 0
    or times_in(@occurrences.ids, id, @right_start, @to) > 0
}

// Only an id that's in a ragged end can beat this one.
spec fn Race.is_led_by(self, winner: Int) -> Bool {
  every id: Size {
    @is_in_an_end(id) or @count_of(id) == 0 or @count_of(id) < @count_of(winner) + Int(id >= winner)
  }
}

spec fn Race.has_only_ends_left(self) -> Bool {
  every id: Size { @is_in_an_end(id) or @is_out(id) }
}

spec fn Race.has_range_of(self, before: Race) -> Bool {
  identical(@occurrences.ids, before.occurrences.ids) and @from == before.from and @to == before.to
}

// Only the leader has changed, and not for the worse.
spec fn Race.follows(self, before: Race) -> Bool {
  @has_range_of(before)
    and @left_end == before.left_end
    and @right_start == before.right_start
    and @ceiling == before.ceiling
    and not before.leader.beats(@leader)
}

spec fn Batch.has(self, id: Int) -> Bool {
  any nth in 0..min(@size, batch_size) { @rivals[nth].id == id }
}

spec fn Race.has_seen(self, batch: Batch, id: Int) -> Bool { @is_out(id) or batch.has(id) }

// An id that matches the leader occurs both before the last `reach` items and after the first.
proof fn rivals_reach_both_ways(race: Race, gap: Int) {
  spec ids = race.occurrences.ids
  spec reach = (race.leader.count - 1) * gap

  require gap >= 1, are_apart(ids, gap, race.from, race.to), race.leader.count >= 1

  claim 0 <= reach < race.to - race.from by {
    gap_spreads(ids, gap, race.leader.id, race.from, race.to)
  }

  claim every id: Size {
    race.is_out(id)
      or (times_in(ids, id, race.from, race.to - reach) > 0
        and times_in(ids, id, race.from + reach, race.to) > 0)
  } by {
    gap_spreads(ids, gap, id, race.to - reach, race.to)
    gap_spreads(ids, gap, id, race.from, race.from + reach)
  }
}
