// Why `compete` and `compete_plainly` pick the best entrant of each span.

part of tiles

type Scores = [[i32; group_blocks]; group_blocks]

// A tile's entrants, whose scores have this many bits for a place.
spec data Heat { entrants: List<Entrant>, early: Group, late: Group, place_bits: Size }

spec fn Heat.unit(self) -> Int { 1 << @place_bits }

spec fn Heat.count(self, place: Int, first: Int, last: Int) -> Int {
  if 0 <= place < @entrants.size {
    count_for(@entrants[place], @early, @late, first, last)
  } else {
    0
  }
}

// The part of an entrant's score that depends on where the span starts.
spec fn Heat.start_score(self, place: Int, first: Int) -> Int {
  if not 0 <= place < @entrants.size { return 0 }
  (@entrants[place].tally.count - @early.before(@entrants[place].early, first)) * @unit() + place
}

spec fn Heat.score(self, place: Int, first: Int, last: Int) -> Int {
  opaque
  @count(place, first, last) * @unit() + place
}

spec fn place_in(score: Int, place_bits: Size) -> Int {
  opaque
  score.floor_mod(1 << place_bits)
}

spec fn is_id_for(id: Int, score: Int, ids: [Size], place_bits: Size) -> Bool {
  0 <= place_in(score, place_bits) < ids.size and id == ids[place_in(score, place_bits)]
}

// The score is 0, or the entrant whose place it has scores at least that much.
spec fn Heat.is_reached(self, score: Int, first: Int, last: Int) -> Bool {
  place = place_in(score, @place_bits)
  score == 0 or (score > 0 and 0 <= place < @entrants.size and score <= @score(place, first, last))
}

spec fn Heat.are_reached(self, scores: Scores) -> Bool {
  opaque
  every row in 0..group_blocks {
    every first in 0..group_blocks { @is_reached(scores[row][first], first, row) }
  }
}

// The highest score in a column, among the rows before `end`.
spec fn best_score(scores: Scores, first: Int, end: Int) -> Int {
  decreases end
  claim result >= 0

  if not (0 < end <= group_blocks and 0 <= first < group_blocks) { return 0 }
  max(best_score(scores, first, end - 1), scores[end - 1][first])
}

// No entrant before `end` scores more in a span than the rows up to that span's have.
spec fn Heat.are_matched(self, scores: Scores, end: Int) -> Bool {
  opaque
  every place in 0..end {
    every last in 0..group_blocks {
      every first in 0..group_blocks {
        @score(place, first, last) <= best_score(scores, first, last + 1)
      }
    }
  }
}

// The same for one entrant, if these were all of its runs in the late group.
spec fn Heat.is_matched(self, scores: Scores, place: Int, runs: [Run]) -> Bool {
  opaque
  every last in 0..group_blocks {
    every first in 0..group_blocks {
      @start_score(place, first) + sum_before(runs, last + 1) * @unit()
        <= best_score(scores, first, last + 1)
    }
  }
}

spec fn is_raised(
  before: Scores,
  scores: Scores,
  from_first: [ScorePart; group_blocks],
  row: Int,
  through_last: Int,
) -> Bool {
  0 <= row < group_blocks and every each in 0..group_blocks {
    every first in 0..group_blocks {
      scores[each][first]
        == if each == row {
          max(before[each][first], from_first[first] + through_last)
        } else {
          before[each][first]
        }
    }
  }
}

proof fn best_is_raised(
  before: Scores,
  scores: Scores,
  from_first: [ScorePart; group_blocks],
  row: Int,
  through_last: Int,
  first: Int,
  end: Int,
) {
  require is_raised(before, scores, from_first, row, through_last),
    0 <= first < group_blocks,
    0 <= end <= group_blocks
  decreases end
  claim best_score(scores, first, end) >= best_score(before, first, end)
  claim end <= row or best_score(scores, first, end) >= from_first[first] + through_last

  if end > 0 {
    best_is_raised(before, scores, from_first, row, through_last, first, end - 1)
  }
}

proof fn place_is_kept(count: Int, place: Int, place_bits: Size) {
  require 0 <= place < 1 << place_bits, count * (1 << place_bits) + place > 0
  claim place_in(count * (1 << place_bits) + place, place_bits) == place
}

// Raising a row by an entrant's scores for `count` of its occurrences up to that row.
proof fn raising_keeps(
  heat: Heat,
  before: Scores,
  scores: Scores,
  from_first: [ScorePart; group_blocks],
  place: Int,
  row: Int,
  count: Int,
) {
  require 0 <= place < heat.entrants.size,
    place < heat.unit(),
    count <= heat.late.before(heat.entrants[place].late, row + 1)
  require every first in 0..group_blocks { from_first[first] == heat.start_score(place, first) }
  require is_raised(before, scores, from_first, row, count * heat.unit())
  require heat.are_reached(before), heat.are_matched(before, place)
  claim heat.are_reached(scores) and heat.are_matched(scores, place)
  claim every last in 0..group_blocks {
    every first in 0..group_blocks {
      best_score(scores, first, last + 1) >= best_score(before, first, last + 1)
        and (last < row
          or best_score(scores, first, last + 1) >= from_first[first] + count * heat.unit())
    }
  }

  prove every last in 0..group_blocks {
    every first in 0..group_blocks {
      best_score(scores, first, last + 1) >= best_score(before, first, last + 1)
        and (last < row
          or best_score(scores, first, last + 1) >= from_first[first] + count * heat.unit())
    }
  } by {
    best_is_raised(before, scores, from_first, row, count * heat.unit(), first, last + 1)
  }

  entrant = heat.entrants[place]
  prove every first in 0..group_blocks {
    from_first[first] + count * heat.unit() <= 0
      or heat.is_reached(from_first[first] + count * heat.unit(), first, row)
  } by {
    own = entrant.tally.count - heat.early.before(entrant.early, first) + count
    place_is_kept(own, place, heat.place_bits)
  }
}

proof fn first_row_is_raised(
  heat: Heat,
  before: Scores,
  scores: Scores,
  from_first: [ScorePart; group_blocks],
  place: Int,
) {
  require 0 <= place < heat.entrants.size, place < heat.unit()
  require every first in 0..group_blocks { from_first[first] == heat.start_score(place, first) }
  require is_raised(before, scores, from_first, 0, 0),
    heat.are_reached(before),
    heat.are_matched(before, place)

  spec runs = heat.late.run_list(heat.entrants[place].late)
  claim heat.are_reached(scores)
    and heat.are_matched(scores, place)
    and heat.is_matched(scores, place, runs[..0])

  raising_keeps(heat, before, scores, from_first, place, 0, 0)
}

// The runs up to one are all in its block or before it.
proof fn runs_so_far(runs: [Run], nth: Int) {
  require are_rising(runs), 0 <= nth < runs.size
  claim every block in runs[nth].block + 1..=256 {
    sum_before(runs[..nth + 1], block) == sum_before(runs[..nth + 1], 256)
  }

  claim sum_before(runs[..nth + 1], runs[nth].block + 1) <= sum_before(runs, runs[nth].block + 1)
}

proof fn row_is_raised(
  heat: Heat,
  before: Scores,
  scores: Scores,
  from_first: [ScorePart; group_blocks],
  place: Int,
  nth: Int,
) {
  require 0 <= place < heat.entrants.size, place < heat.unit()

  spec runs = heat.late.run_list(heat.entrants[place].late)

  require are_rising(runs), 0 <= nth < runs.size
  require every first in 0..group_blocks { from_first[first] == heat.start_score(place, first) }
  require is_raised(
    before,
    scores,
    from_first,
    runs[nth].block,
    sum_before(runs[..nth + 1], 256) * heat.unit(),
  )
  require heat.are_reached(before),
    heat.are_matched(before, place),
    heat.is_matched(before, place, runs[..nth])

  claim heat.are_reached(scores)
    and heat.are_matched(scores, place)
    and heat.is_matched(scores, place, runs[..nth + 1])

  (row, count) = (Int(runs[nth].block), sum_before(runs[..nth + 1], 256))
  runs_so_far(runs, nth)
  raising_keeps(heat, before, scores, from_first, place, row, count)
}

proof fn entrant_is_matched(heat: Heat, scores: Scores, place: Int) {
  require 0 <= place < heat.entrants.size

  spec runs = heat.late.run_list(heat.entrants[place].late)

  require heat.are_matched(scores, place), heat.is_matched(scores, place, runs[..runs.size])

  claim heat.are_matched(scores, place + 1)
}

proof fn best_is_reached(heat: Heat, scores: Scores, first: Int, last: Int) {
  require heat.are_reached(scores), 0 <= first < group_blocks, -1 <= last < group_blocks
  decreases last + 1
  claim heat.is_reached(best_score(scores, first, last + 1), first, last)

  if last >= 0 {
    best_is_reached(heat, scores, first, last - 1)
    place = place_in(best_score(scores, first, last), heat.place_bits)
    if 0 <= place < heat.entrants.size {
      prove heat.count(place, first, last - 1) <= heat.count(place, first, last)
    }
  }
}

proof fn best_is_picked(heat: Heat, scores: Scores, ids: [Size], first: Int, last: Int, id: Int) {
  spec best = best_score(scores, first, last + 1)

  require 0 <= first < group_blocks, 0 <= last < group_blocks, heat.entrants.size <= heat.unit()
  require heat.are_reached(scores),
    heat.are_matched(scores, heat.entrants.size),
    is_id_for(id, best, ids, heat.place_bits)

  claim is_picked(id, heat.entrants, ids, heat.early, heat.late, first, last)

  best_is_reached(heat, scores, first, last)
  place = if best == 0 { 0 } else { place_in(best, heat.place_bits) }
  count = if best == 0 { 0 } else { heat.count(place, first, last) }
  prove every other, entrant in heat.entrants {
    count_for(entrant, heat.early, heat.late, first, last) < count + Int(other <= place)
  } by {
    prove heat.score(other, first, last) <= best
  }
}

// Among the entrants before `end`, the last that has the highest count has this id and this count.
spec fn Heat.leads(
  self,
  ids: [Size],
  id: Int,
  count: Int,
  first: Int,
  last: Int,
  end: Int,
) -> Bool {
  opaque

  claim if end == 0 and count == 0 { result }

  count >= 0
    and (every place in 0..end { @count(place, first, last) <= count })
    and (count == 0 or any place in 0..min(end, ids.size) {
      ids[place] == id
        and @count(place, first, last) == count
        and every later in place + 1..end { @count(later, first, last) < count }
    })
}

proof fn next_leads(
  heat: Heat,
  ids: [Size],
  id: Int,
  best: Int,
  first: Int,
  last: Int,
  place: Int,
) {
  spec count = heat.count(place, first, last)

  require heat.leads(ids, id, best, first, last, place), place >= 0

  claim if count < best { heat.leads(ids, id, best, first, last, place + 1) }
  claim if count >= best and place < ids.size {
    heat.leads(ids, ids[place], count, first, last, place + 1)
  }
}
