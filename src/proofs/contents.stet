// Ties what's proved about ids to the values that they stand for.

part of rangemode

proof fn ids_count_values<T: Key + Copy + Owned>(contents: Contents<T>, from: Int, to: Int) {
  require 0 <= from <= to <= contents.items.size
  claim every id, value in contents.values {
    tally_of(contents.items, value, from, to) == times_in(contents.occurrences.ids, id, from, to)
  }
}

// The values that have appeared before `end` are those with the lowest ids.
proof fn ids_count_distinct_values<T: Equal + Exact>(
  items: [T],
  values: [T],
  ids: Packed,
  end: Int,
) {
  require 0 <= end <= items.size, are_in_order(values, items, items.size)
  require every position, item in items { is_id_of(values, ids.at(position), item) }
  decreases end
  claim 0 <= distinct_count(items, end) <= values.size
  claim every id, value in values {
    (first_position(items, value) < end) == (id < distinct_count(items, end))
  }

  claim if end == items.size { distinct_count(items, end) == values.size }

  if end > 0 { ids_count_distinct_values(items, values, ids, end - 1) }
}
