part of tally

spec fn score_of(tally: Tally) -> Int { tally.count * (1 << 31) + (1 << 31) - 1 - tally.id }

proof fn score_holds_tally(tally: Tally) {
  require tally.id < 1 << 31, tally.count < 1 << 31
  claim (tally.count << 31) | (tally.id ^ ((1 << 31) - 1)) == score_of(tally)
  claim ~score_of(tally) & ((1 << 31) - 1) == tally.id and score_of(tally) >> 31 == tally.count
}

// How many of the tallies before `end` have a higher score.
spec fn higher_count(tallies: [Tally], score: Int, end: Int) -> Int {
  decreases end
  claim result >= 0

  if not 0 < end <= tallies.size { return 0 }
  higher_count(tallies, score, end - 1) + Int(score_of(tallies[end - 1]) > score)
}

spec fn place_of(tallies: [Tally], tally: Tally) -> Int {
  higher_count(tallies, score_of(tally), tallies.size)
}

proof fn places_differ(tallies: [Tally], a: Int, b: Int) {
  about place_of(tallies, tallies[a]), place_of(tallies, tallies[b])
  claim if 0 <= a < tallies.size
      and 0 <= b < tallies.size
      and score_of(tallies[a]) > score_of(tallies[b]) {
    place_of(tallies, tallies[a]) < place_of(tallies, tallies[b])
  }
}

// The first `count` tallies are in their places.
spec fn are_placed(sorted: [Tally], tallies: [Tally], count: Int) -> Bool {
  sorted.size == tallies.size and count <= tallies.size and every nth in 0..count {
    place_of(tallies, tallies[nth]) < sorted.size
      and sorted[place_of(tallies, tallies[nth])] == tallies[nth]
  }
}

// Different tallies have different places, so between them they fill every place.
proof fn placing_sorts(sorted: [Tally], tallies: [Tally]) {
  require have_different_ids(tallies), every tally in tallies { tally.id < 1 << 31 }
  require are_placed(sorted, tallies, tallies.size)
  claim is_sorting_of(sorted, tallies)

  places = tallies.map(tally => place_of(tallies, tally))

  prove every place in 0..places.size { places.has(place) } by {
    if not places.has(place) {
      pigeonhole_in_range(places + [place], each => each, 0, places.size)
    }
  }
}
