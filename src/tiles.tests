import random
import ./occurrences { index_items }

// No test could build a sequence that's long enough to need compete_plainly.
test "both ways to fill a tile agree" {
  var rng = random.new(1)
  (_, occurrences) = index_items(List.filled_by(6 * group_blocks, _ => rng.below(12)))
  [early, late] = Groups(occurrences, 3, 2 * group_blocks).groups else panic("there are two")
  entrants = List.filled_by(30, id => {
    profile = rng.below(early.profile_count())
    tally = Tally { id, count: early.total(profile) + rng.below(3) }
    Entrant { tally, early: profile, late: rng.below(late.profile_count()) }
  })

  ids: List<Size> = entrants.map(entrant => entrant.tally.id)
  var fast = [[0; group_blocks]; group_blocks], plain = [[0; group_blocks]; group_blocks]
  compete(edit fast, entrants, ids, early, late)
  compete_plainly(edit plain, entrants, ids, early, late)
  expect fast == plain

  expect has_room_for_scores(
    [Entrant { tally: Tally { id: 0, count: 1 << 28 }, early: 0, late: 0 }],
    late,
  )
  expect not has_room_for_scores(
    [Entrant { tally: Tally { id: 0, count: 1 << 29 }, early: 0, late: 0 }],
    late,
  )
}
