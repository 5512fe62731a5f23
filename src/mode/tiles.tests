import random
import ../occurrences { index_items }

test "both ways to fill a tile agree" {
  var rng = random.new(1)
  (_, occurrences) = index_items(List.filled_by(6 * group_blocks, _ => rng.below(12)))
  [early, late] = Groups(occurrences, 3, 2 * group_blocks).groups else panic("there are two")
  entrants = List.filled_by(30, id => {
    profile = rng.below(early.profile_count())
    tally = Tally { id, count: early.total(profile) + rng.below(3) }
    TileEntrant { tally, early: profile, late: rng.below(late.profile_count()) }
  })

  ids: List<Size> = entrants.map(entrant => entrant.tally.id)
  var fast = [[0; group_blocks]; group_blocks], plain = [[0; group_blocks]; group_blocks]
  compete(edit fast, entrants, ids, early, late)
  compete_plainly(edit plain, entrants, ids, early, late)
  expect fast == plain

  expect has_room_for_scores(
    [TileEntrant { tally: Tally { id: 0, count: 1 << 28 }, early: 0, late: 0 }],
    late,
  )
  expect not has_room_for_scores(
    [TileEntrant { tally: Tally { id: 0, count: 1 << 29 }, early: 0, late: 0 }],
    late,
  )
}

type Digit = Int where 0 <= it <= 9
type BlockSize = Int where 1 <= it <= 4

// Which way a tile is filled depends on the sizes of its counts, so either has to serve for any
// tile.
test "either way fills any tile of any sequence alike" (digits: List<Digit>, size: BlockSize) {
  (_, occurrences) = index_items(List.filled(each(1, 20), digits).flat_map(run => run))
  block_count = occurrences.size() / size
  all = Groups(occurrences, size, block_count)
  grid: ProofOnly<Grid> = proof_only(
    Grid { ids: occurrences.ids, block_size: size, block_count, contenders: all.contenders }
  )

  for late_number, late in all.groups.first_items(3) {
    var filler = TileFiller(all, late_number, grid)
    for early_number, early in reverse all.groups[..late_number + 1] {
      filler.fill_tile(all, early_number, grid)
      ids = filler.entrants.map(entrant => all.contenders[entrant.tally.id].id)
      var plain = [[0; group_blocks]; group_blocks]
      compete_plainly(edit plain, filler.entrants, ids, early, late)
      for last in 0..late.block_count {
        end = if early_number == late_number { last + 1 } else { group_blocks }
        expect plain[last][..end] == filler.tile[last][..end]
      }
    }
  }
}
