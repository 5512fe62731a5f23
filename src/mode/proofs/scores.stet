// Why `compete` and `compete_plainly` pick the best entrant of each span.

part of tiles

type Scores = [[i32; group_blocks]; group_blocks]

// A tile's entrants, whose scores have this many bits for a place.
spec data Scoring { entrants: List<TileEntrant>, early: Group, late: Group, place_bits: Size }

spec fn Scoring.unit(self) -> Int { 1 << @place_bits }

spec fn Scoring.count(self, place: Int, first: Int, last: Int) -> Int {
  if 0 <= place < @entrants.size {
    count_for(@entrants[place], @early, @late, first, last)
  } else {
    0
  }
}

// The part of an entrant's score that depends on where the span starts.
spec fn Scoring.start_score(self, place: Int, first: Int) -> Int {
  if not 0 <= place < @entrants.size { return 0 }
  (@entrants[place].tally.count - @early.before(@entrants[place].early, first)) * @unit() + place
}

spec fn Scoring.score(self, place: Int, first: Int, last: Int) -> Int {
  opaque
  @count(place, first, last) * @unit() + place
}

spec fn place_in(score: Int, place_bits: Size) -> Int {
  opaque
  score.floor_mod(1 << place_bits)
}

spec fn is_id_for(id: Int, score: Int, ids: [Size], place_bits: Size) -> Bool {
  0 <= place_in(score, place_bits) < ids.size and id == ids[place_in(score, place_bits)]
}

// The score is 0, or the entrant whose place it has scores at least that much.
spec fn Scoring.is_reached(self, score: Int, first: Int, last: Int) -> Bool {
  place = place_in(score, @place_bits)
  score == 0 or (score > 0 and 0 <= place < @entrants.size and score <= @score(place, first, last))
}

spec fn Scoring.are_reached(self, scores: Scores) -> Bool {
  opaque
  every row in 0..group_blocks {
    every first in 0..group_blocks { @is_reached(scores[row][first], first, row) }
  }
}

// The highest score in a column, among the rows before `end`.
spec fn best_score(scores: Scores, first: Int, end: Int) -> Int {
  decreases end
  claim result >= 0

  if not (0 < end <= group_blocks and 0 <= first < group_blocks) { return 0 }
  max(best_score(scores, first, end - 1), scores[end - 1][first])
}

// No entrant before `end` scores more in a span than the rows up to that span's have.
spec fn Scoring.are_matched(self, scores: Scores, end: Int) -> Bool {
  opaque
  every place in 0..end {
    every last in 0..group_blocks {
      every first in 0..group_blocks {
        @score(place, first, last) <= best_score(scores, first, last + 1)
      }
    }
  }
}

// The same for one entrant, if these were all of its runs in the late group.
spec fn Scoring.is_matched(self, scores: Scores, place: Int, runs: [Run]) -> Bool {
  opaque
  every last in 0..group_blocks {
    every first in 0..group_blocks {
      @start_score(place, first) + sum_before(runs, last + 1) * @unit()
        <= best_score(scores, first, last + 1)
    }
  }
}

spec fn is_raised(
  before: Scores,
  scores: Scores,
  from_first: [ScorePart; group_blocks],
  row: Int,
  through_last: Int,
) -> Bool {
  0 <= row < group_blocks and every each in 0..group_blocks {
    every first in 0..group_blocks {
      scores[each][first]
        == if each == row {
          max(before[each][first], from_first[first] + through_last)
        } else {
          before[each][first]
        }
    }
  }
}

proof fn best_is_raised(
  before: Scores,
  scores: Scores,
  from_first: [ScorePart; group_blocks],
  row: Int,
  through_last: Int,
  first: Int,
  end: Int,
) {
  require is_raised(before, scores, from_first, row, through_last),
    0 <= first < group_blocks,
    0 <= end <= group_blocks
  decreases end
  claim best_score(scores, first, end) >= best_score(before, first, end)
  claim end <= row or best_score(scores, first, end) >= from_first[first] + through_last

  if end > 0 {
    best_is_raised(before, scores, from_first, row, through_last, first, end - 1)
  }
}

proof fn place_is_kept(count: Int, place: Int, place_bits: Size) {
  require 0 <= place < 1 << place_bits, count * (1 << place_bits) + place > 0
  claim place_in(count * (1 << place_bits) + place, place_bits) == place
}

// Raising a row by an entrant's scores for `count` of its occurrences up to that row.
proof fn raising_keeps(
  scoring: Scoring,
  before: Scores,
  scores: Scores,
  from_first: [ScorePart; group_blocks],
  place: Int,
  row: Int,
  count: Int,
) {
  require 0 <= place < scoring.entrants.size,
    place < scoring.unit(),
    count <= scoring.late.before(scoring.entrants[place].late, row + 1)
  require every first in 0..group_blocks { from_first[first] == scoring.start_score(place, first) }
  require is_raised(before, scores, from_first, row, count * scoring.unit())
  require scoring.are_reached(before), scoring.are_matched(before, place)
  claim scoring.are_reached(scores) and scoring.are_matched(scores, place)
  claim every last in 0..group_blocks {
    every first in 0..group_blocks {
      best_score(scores, first, last + 1) >= best_score(before, first, last + 1)
        and (last < row
          or best_score(scores, first, last + 1) >= from_first[first] + count * scoring.unit())
    }
  }

  prove every last in 0..group_blocks {
    every first in 0..group_blocks {
      best_score(scores, first, last + 1) >= best_score(before, first, last + 1)
        and (last < row
          or best_score(scores, first, last + 1) >= from_first[first] + count * scoring.unit())
    }
  } by {
    best_is_raised(before, scores, from_first, row, count * scoring.unit(), first, last + 1)
  }

  entrant = scoring.entrants[place]
  prove every first in 0..group_blocks {
    from_first[first] + count * scoring.unit() <= 0
      or scoring.is_reached(from_first[first] + count * scoring.unit(), first, row)
  } by {
    own = entrant.tally.count - scoring.early.before(entrant.early, first) + count
    place_is_kept(own, place, scoring.place_bits)
  }
}

proof fn first_row_is_raised(
  scoring: Scoring,
  before: Scores,
  scores: Scores,
  from_first: [ScorePart; group_blocks],
  place: Int,
) {
  require 0 <= place < scoring.entrants.size, place < scoring.unit()
  require every first in 0..group_blocks { from_first[first] == scoring.start_score(place, first) }
  require is_raised(before, scores, from_first, 0, 0),
    scoring.are_reached(before),
    scoring.are_matched(before, place)

  spec runs = scoring.late.run_list(scoring.entrants[place].late)
  claim scoring.are_reached(scores)
    and scoring.are_matched(scores, place)
    and scoring.is_matched(scores, place, runs[..0])

  raising_keeps(scoring, before, scores, from_first, place, 0, 0)
}

// The runs up to one are all in its block or before it.
proof fn runs_so_far(runs: [Run], nth: Int) {
  require are_rising(runs), 0 <= nth < runs.size
  claim every block in runs[nth].block + 1..=256 {
    sum_before(runs[..nth + 1], block) == sum_before(runs[..nth + 1], 256)
  }

  claim sum_before(runs[..nth + 1], runs[nth].block + 1) <= sum_before(runs, runs[nth].block + 1)
}

proof fn row_is_raised(
  scoring: Scoring,
  before: Scores,
  scores: Scores,
  from_first: [ScorePart; group_blocks],
  place: Int,
  nth: Int,
) {
  require 0 <= place < scoring.entrants.size, place < scoring.unit()

  spec runs = scoring.late.run_list(scoring.entrants[place].late)

  require are_rising(runs), 0 <= nth < runs.size
  require every first in 0..group_blocks { from_first[first] == scoring.start_score(place, first) }
  require is_raised(
    before,
    scores,
    from_first,
    runs[nth].block,
    sum_before(runs[..nth + 1], 256) * scoring.unit(),
  )
  require scoring.are_reached(before),
    scoring.are_matched(before, place),
    scoring.is_matched(before, place, runs[..nth])

  claim scoring.are_reached(scores)
    and scoring.are_matched(scores, place)
    and scoring.is_matched(scores, place, runs[..nth + 1])

  (row, count) = (Int(runs[nth].block), sum_before(runs[..nth + 1], 256))
  runs_so_far(runs, nth)
  raising_keeps(scoring, before, scores, from_first, place, row, count)
}

proof fn entrant_is_matched(scoring: Scoring, scores: Scores, place: Int) {
  require 0 <= place < scoring.entrants.size

  spec runs = scoring.late.run_list(scoring.entrants[place].late)

  require scoring.are_matched(scores, place), scoring.is_matched(scores, place, runs[..runs.size])

  claim scoring.are_matched(scores, place + 1)
}

proof fn best_is_reached(scoring: Scoring, scores: Scores, first: Int, last: Int) {
  require scoring.are_reached(scores), 0 <= first < group_blocks, -1 <= last < group_blocks
  decreases last + 1
  claim scoring.is_reached(best_score(scores, first, last + 1), first, last)

  if last >= 0 {
    best_is_reached(scoring, scores, first, last - 1)
    place = place_in(best_score(scores, first, last), scoring.place_bits)
    if 0 <= place < scoring.entrants.size {
      prove scoring.count(place, first, last - 1) <= scoring.count(place, first, last)
    }
  }
}

proof fn best_is_picked(
  scoring: Scoring,
  scores: Scores,
  ids: [Size],
  first: Int,
  last: Int,
  id: Int,
) {
  spec best = best_score(scores, first, last + 1)

  require 0 <= first < group_blocks,
    0 <= last < group_blocks,
    scoring.entrants.size <= scoring.unit()
  require scoring.are_reached(scores),
    scoring.are_matched(scores, scoring.entrants.size),
    is_id_for(id, best, ids, scoring.place_bits)

  claim is_picked(id, scoring.entrants, ids, scoring.early, scoring.late, first, last)

  best_is_reached(scoring, scores, first, last)
  place = if best == 0 { 0 } else { place_in(best, scoring.place_bits) }
  count = if best == 0 { 0 } else { scoring.count(place, first, last) }
  prove every other, entrant in scoring.entrants {
    count_for(entrant, scoring.early, scoring.late, first, last) < count + Int(other <= place)
  } by {
    prove scoring.score(other, first, last) <= best
  }
}

// Among the entrants before `end`, the last that has the highest count has this id and this count.
spec fn Scoring.leads(
  self,
  ids: [Size],
  id: Int,
  count: Int,
  first: Int,
  last: Int,
  end: Int,
) -> Bool {
  opaque

  claim if end == 0 and count == 0 { result }

  count >= 0
    and (every place in 0..end { @count(place, first, last) <= count })
    and (count == 0 or any place in 0..min(end, ids.size) {
      ids[place] == id
        and @count(place, first, last) == count
        and every later in place + 1..end { @count(later, first, last) < count }
    })
}

proof fn next_leads(
  scoring: Scoring,
  ids: [Size],
  id: Int,
  best: Int,
  first: Int,
  last: Int,
  place: Int,
) {
  spec count = scoring.count(place, first, last)

  require scoring.leads(ids, id, best, first, last, place), place >= 0

  claim if count < best { scoring.leads(ids, id, best, first, last, place + 1) }
  claim if count >= best and place < ids.size {
    scoring.leads(ids, ids[place], count, first, last, place + 1)
  }
}
