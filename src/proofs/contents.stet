// Ties what's proved about ids to the values that they stand for.

part of rangemode

proof fn ids_count_values<T: Key + Copy + Owned>(contents: Contents<T>, from: Int, to: Int) {
  require 0 <= from <= to <= contents.items.size
  claim every id, value in contents.values {
    tally_of(contents.items, value, from, to) == times_in(contents.occurrences.ids, id, from, to)
  }
}

// The values that have appeared before `end` are those with the lowest ids.
proof fn ids_count_distinct_values<T: Equal + Exact>(
  items: [T],
  values: [T],
  ids: Packed,
  end: Int,
) {
  require 0 <= end <= items.size, are_in_order(values, items, items.size)
  require every position, item in items { is_id_of(values, ids.at(position), item) }
  decreases end
  claim 0 <= distinct_count(items, end) <= values.size
  claim every id, value in values {
    (first_position(items, value) < end) == (id < distinct_count(items, end))
  }

  claim if end == items.size { distinct_count(items, end) == values.size }

  if end > 0 { ids_count_distinct_values(items, values, ids, end - 1) }
}

// There's a flag for each value, which is set unless it's left out.
spec fn are_flags_for<T: Equal + Exact>(is_ranked: [Bool], values: [T], left_out: [T]) -> Bool {
  is_ranked.size == values.size
    and every id, value in values { is_ranked[id] == not left_out.has(value) }
}

proof fn flags_count_items<T: Equal + Exact>(
  items: [T],
  values: [T],
  left_out: [T],
  contest: Contest,
  from: Int,
  to: Int,
) {
  require 0 <= from <= to <= items.size, are_flags_for(contest.is_ranked, values, left_out)
  require every position, item in items { is_id_of(values, contest.ids.at(position), item) }
  decreases to - from
  claim total_of(items, left_out, from, to) == contest.total_before(to) - contest.total_before(from)

  if from < to {
    flags_count_items(items, values, left_out, contest, from, to - 1)
  }
}

proof fn flags_count_ranked_values<T: Equal + Exact>(
  items: [T],
  values: [T],
  ids: Packed,
  left_out: [T],
  is_ranked: [Bool],
  end: Int,
) {
  spec seen = distinct_count(items, end)

  require 0 <= end <= items.size, are_in_order(values, items, items.size)
  require every position, item in items { is_id_of(values, ids.at(position), item) }
  require are_flags_for(is_ranked, values, left_out)
  decreases end

  claim 0 <= seen <= is_ranked.size
    and ranked_count(items, left_out, end) == is_ranked[..seen].count(is_in => is_in)

  ids_count_distinct_values(items, values, ids, end)
  if end > 0 {
    flags_count_ranked_values(items, values, ids, left_out, is_ranked, end - 1)
  }
}
