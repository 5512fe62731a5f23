import ../occurrences { index_items }

// This is what keeps a query's time from growing with its range.
test "long ranges have a shortlist, which has few candidates" {
  period = each(1, 10, 20, 999)
  (_, occurrences) = index_items(List.filled_by(4096, position => position % period))
  shortlists = Candidates(occurrences, Share(1, 4)).shortlists
  expect shortlists.around(0, 127) is none
  for length in [128, 256, 512, 1024, 2048, 4096] {
    for from in 0..=4096 - length by length {
      expect shortlists.around(from, from + length) is some(shortlist) and shortlist.size < 12
    }
  }
}
