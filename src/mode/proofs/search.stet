part of search

spec fn ModeSearch.count_of(self, id: Int) -> Int { times_in(@occurrences.ids, id, @from, @to) }

// This id's true tally doesn't beat the leader.
spec fn ModeSearch.is_out(self, id: Int) -> Bool {
  @count_of(id) < @leader.count + Int(id >= @leader.id)
}

spec fn ModeSearch.is_over(self) -> Bool {
  every id: Size { @is_out(id) }
}

spec fn ModeSearch.is_in_an_end(self, id: Int) -> Bool {
  times_in(@occurrences.ids, id, @from, @left_end) > 0
    or times_in(@occurrences.ids, id, @right_start, @to) > 0
}

// Only an id that's in a ragged end can beat this one.
spec fn ModeSearch.is_led_by(self, winner: Int) -> Bool {
  every id: Size {
    @is_in_an_end(id) or @count_of(id) == 0 or @count_of(id) < @count_of(winner) + Int(id >= winner)
  }
}

spec fn ModeSearch.has_only_ends_left(self) -> Bool {
  every id: Size { @is_in_an_end(id) or @is_out(id) }
}

spec fn ModeSearch.has_range_of(self, before: ModeSearch) -> Bool {
  identical(@occurrences.ids, before.occurrences.ids) and @from == before.from and @to == before.to
}

// Only the leader has changed, and not for the worse.
spec fn ModeSearch.follows(self, before: ModeSearch) -> Bool {
  @has_range_of(before)
    and @left_end == before.left_end
    and @right_start == before.right_start
    and @ceiling == before.ceiling
    and not before.leader.beats(@leader)
}

spec fn Batch.has(self, id: Int) -> Bool {
  any nth in 0..min(@size, batch_size) { @rivals[nth].id == id }
}

spec fn ModeSearch.has_seen(self, batch: Batch, id: Int) -> Bool { @is_out(id) or batch.has(id) }

// An id that matches the leader occurs both before the last `reach` items and after the first.
proof fn rivals_reach_both_ways(search: ModeSearch, gap: Int) {
  spec ids = search.occurrences.ids
  spec reach = (search.leader.count - 1) * gap

  require gap >= 1, are_apart(ids, gap, search.from, search.to), search.leader.count >= 1

  claim 0 <= reach < search.to - search.from by {
    gap_spreads(ids, gap, search.leader.id, search.from, search.to)
  }

  claim every id: Size {
    search.is_out(id)
      or (times_in(ids, id, search.from, search.to - reach) > 0
        and times_in(ids, id, search.from + reach, search.to) > 0)
  } by {
    gap_spreads(ids, gap, id, search.to - reach, search.to)
    gap_spreads(ids, gap, id, search.from, search.from + reach)
  }
}
