// Why a sliding window's list has every value that's common enough.

part of shortlists

spec fn are_window_counts(counts: [u32], occurrences: Occurrences, from: Int, to: Int) -> Bool {
  counts.size == occurrences.id_count()
    and every id, count in counts { count == times_in(occurrences.ids, id, from, to) }
}

// The first `size` of `listed` are different ids that have `needed`.
spec fn are_some_listed(listed: [Int], size: Int, counts: [u32], needed: Int) -> Bool {
  0 <= size <= listed.size and every place in 0..size {
    0 <= listed[place] < counts.size
      and counts[listed[place]] >= needed
      and every earlier in 0..place { listed[earlier] != listed[place] }
  }
}

spec fn are_listed(listed: [Int], size: Int, counts: [u32], needed: Int) -> Bool {
  are_some_listed(listed, size, counts, needed) and every id, count in counts {
    count < needed or any place in 0..size { listed[place] == id }
  }
}

proof fn listed_are_tallies(
  windows: Windows,
  window: Int,
  occurrences: Occurrences,
  counts: [u32],
  listed: [Int],
  tallies: [Tally],
  needed: Int,
) {
  spec from = windows.edge(window)
  spec to = windows.edge(window + strides_per_window)

  require identical(windows.ids, occurrences.ids), 0 <= from <= to, needed >= 1
  require are_window_counts(counts, occurrences, from, to),
    are_listed(listed, tallies.size, counts, needed)
  require every nth, tally in tallies {
    tally.id == listed[nth] and tally.count == counts[listed[nth]]
  }

  claim windows.are_tallies(window, tallies, needed - 1)
  claim every id, count in counts {
    count < needed or any tally in tallies { tally.id == id }
  }

  prove every id, count in counts {
    count < needed or any tally in tallies { tally.id == id }
  }
}
