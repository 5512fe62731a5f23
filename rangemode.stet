// A frozen sequence that finds the commonest value in any range, all the values above a given
// share of it, or its leading few, trading memory for speed.
//
// Positions start at 0. A range is from..to, which includes from and leaves out to, as a slice
// does.

pub module

import ./src/blocks { table_bytes_for }
import ./src/counts { times_in }
import ./src/mode/search { find_mode, find_standouts }
import ./src/mode/winners { Winners }
import ./src/numbering { are_in_order, first_position, is_id_of }
import ./src/occurrences { Occurrences, index_items }
import ./src/packed { Packed, width_below }
import ./src/ranking/contest { Contest, all_can_lead }
import ./src/ranking/ranks { Ranks }
import ./src/share as shares
import ./src/share_index/candidates { Candidates }
import ./src/shortlists/shortlists { Shortlists }
import ./src/tally { Tally }

part src/proofs/contents

pub type Share = shares.Share
pub type BadShare = shares.BadShare

// A value, and how often it occurs in the range that was asked about.
pub data Counted<T> { value: T, count: Size }

// The range was backward, or wasn't inside the sequence, which has `size` items.
pub data BadRange { from: Int, to: Int, size: Size }

BadRange is Shown {
  fn text(self) -> Text { "{@from}..{@to} isn't a range within 0..{@size}" }
}

// A range's commonest values, commonest first, and how many of its items aren't left out, whether
// or not their values are among those.
pub data Standings<T> { leaders: List<Counted<T>>, total: Size }

// A ranking was asked for with fewer than 1 place.
pub data BadPlaces { places: Int }

BadPlaces is Shown {
  fn text(self) -> Text { "a ranking needs at least 1 place, not {@places}" }
}

// The words that the claims use. They're about the items as they were given, and nothing else.

// How often a value occurs in from..to.
pub spec fn tally_of<T: Equal + Exact>(items: [T], value: T, from: Int, to: Int) -> Int {
  if 0 <= from <= to <= items.size { items[from..to].count(item => item == value) } else { 0 }
}

// One value is commoner than another in from..to, or they're tied and it appeared first in the
// whole sequence.
pub spec fn outranks<T: Equal + Exact>(items: [T], value: T, other: T, from: Int, to: Int) -> Bool {
  (count, other_count) = (tally_of(items, value, from, to), tally_of(items, other, from, to))
  count > other_count
    or (count == other_count and first_position(items, value) < first_position(items, other))
}

// How many different values there are before `end`.
pub spec fn distinct_count<T: Equal + Exact>(items: [T], end: Int) -> Int {
  decreases end

  if not 0 < end <= items.size { return 0 }
  distinct_count(items, end - 1) + Int(first_position(items, items[end - 1]) == end - 1)
}

// The fewest bytes that can tell this many values apart.
pub spec fn entry_bytes_for(value_count: Int) -> Int {
  var bytes = 1
  for fewer in 1..7 { bytes += Int(value_count > 1 << (8 * fewer)) }
  bytes
}

// The bytes that a table of these items' winners takes, for a block size.
pub spec fn table_bytes_of<T: Equal + Exact>(items: [T], block_size: Int) -> Int {
  table_bytes_for(items.size, block_size, entry_bytes_for(distinct_count(items, items.size)))
}

pub spec fn is_above(count: Int, share: Share, length: Int) -> Bool {
  count * share.denominator > length * share.numerator
}

// How many items in from..to aren't left out.
pub spec fn total_of<T: Equal + Exact>(items: [T], left_out: [T], from: Int, to: Int) -> Int {
  if 0 <= from <= to <= items.size {
    items[from..to].count(item => not left_out.has(item))
  } else {
    0
  }
}

// How many different values there are before `end` that aren't left out.
pub spec fn ranked_count<T: Equal + Exact>(items: [T], left_out: [T], end: Int) -> Int {
  decreases end

  if not 0 < end <= items.size { return 0 }
  is_new = first_position(items, items[end - 1]) == end - 1
  ranked_count(items, left_out, end - 1) + Int(is_new and not left_out.has(items[end - 1]))
}

// The bytes that a ranking's table takes, for a block size.
pub spec fn ranking_bytes_of<T: Equal + Exact>(
  items: [T],
  places: Int,
  left_out: [T],
  block_size: Int,
) -> Int {
  slots = min(places, ranked_count(items, left_out, items.size))
  slot_bytes = entry_bytes_for(distinct_count(items, items.size))
  table_bytes_for(items.size, block_size, slots * slot_bytes)
}

pub type Sequence<T: Key + Copy + Owned> {
  contents: Frozen<Contents<T>>,
  winners: Winners,
  standouts: Shortlists,
}
  claim @winners.is_for(@contents.occurrences.ids) and @standouts.is_for(@contents.occurrences.ids)

// The distinct values, in the order that they first appear, and where each one occurs. `items`
// is what the sequence was made from. It's only there for the claims, and is never stored.
type Contents<T: Key + Copy + Owned> {
  values: List<T>,
  occurrences: Occurrences,
  items: ProofOnly<List<T>>,
}
  claim @occurrences.size() == @items.size and @occurrences.id_count() == @values.size
  claim are_in_order(@values, @items, @items.size)
  claim every position, item in @items { is_id_of(@values, @occurrences.ids.at(position), item) }

// Copies the items into a sequence whose table of winners takes at most budget_bytes. A larger
// budget makes the slowest queries faster, and this call slower. No budget is too small, even 0.
pub fn Sequence.new(items: [T], budget_bytes: Size) -> Sequence<T> {
  claim result.contents.items == items and result.size() == items.size
  claim result.table_bytes() <= budget_bytes

  // The table has an entry for every span, and with smaller blocks it wouldn't fit.
  claim result.block_size() >= 1
    and result.table_bytes() == table_bytes_of(items, result.block_size())
  claim every smaller in 1..result.block_size() { table_bytes_of(items, smaller) > budget_bytes }

  (values, occurrences) = index_items(items)
  proof ids_count_distinct_values(items, values, occurrences.ids, items.size)
  winners = Winners(occurrences, budget_bytes)
  prove winners.entry_bytes() == entry_bytes_for(distinct_count(items, items.size))
  standouts = find_standouts(occurrences)
  contents = Frozen.of(Contents { values, occurrences, items: proof_only(items) })
  Sequence { contents, winners, standouts }
}

pub fn Sequence.size(self) -> Size {
  claim result == @contents.items.size

  @contents.occurrences.size()
}

// Returns the item at a position, or none if the sequence has no such position.
pub fn Sequence.get(self, position: Int) -> read T? {
  claim result == @contents.items.get(position)

  if not 0 <= position < @size() { return none }
  @contents.values[@contents.occurrences.id_at(position)]
}

// The number of items in a block. A range's two ragged ends hold fewer than two blocks' worth.
pub fn Sequence.block_size(self) -> Int { @winners.block_size }

// How much of the budget the table takes.
pub fn Sequence.table_bytes(self) -> Size { @winners.byte_count() }

// Returns the commonest value in from..to, or none if the range is empty. A tie goes to the value
// that appeared first in the whole sequence, wherever that was.
pub fn Sequence.mode(self, from: Int, to: Int) -> Counted<T>? fails BadRange {
  spec items = @contents.items
  claim succeeds == (0 <= from <= to <= items.size)
  claim if succeeds { (result is none) == (from == to) }

  // The count is true, and every other value is rarer or loses the tie.
  claim if succeeds and result is some(mode) {
    mode.count == tally_of(items, mode.value, from, to) and every item in items {
      item == mode.value or outranks(items, mode.value, item, from, to)
    }
  }

  @contents.check_range(from, to)
  if from == to { return none }
  proof ids_count_values(@contents, from, to)
  @contents.counted(find_mode(@contents.occurrences, @winners, @standouts, from, to))
}

// Finds the values above one share, in any range of the sequence that it was made from.
pub type ShareIndex<T: Key + Copy + Owned> { contents: Frozen<Contents<T>>, candidates: Candidates }
  claim @candidates.is_for(@contents.occurrences.ids)

// Builds an index for this share. It uses the sequence's items without copying them, can outlive
// the sequence, and doesn't use its table or count toward its budget.
pub fn Sequence.share_index(self, share: Share) -> ShareIndex<T> {
  claim result.contents.items == @contents.items and result.share() == share

  ShareIndex { contents: @contents, candidates: Candidates(@contents.occurrences, share) }
}

pub fn ShareIndex.share(self) -> Share { @candidates.share }

// Returns every value that makes up more than the share of from..to. The commonest come first, and
// ties are in the order that the values first appeared in the whole sequence.
pub fn ShareIndex.above(self, from: Int, to: Int) -> List<Counted<T>> fails BadRange {
  spec items = @contents.items
  claim succeeds == (0 <= from <= to <= items.size)

  // No value above the share is missed.
  claim if succeeds {
    every item in items {
      if is_above(tally_of(items, item, from, to), @share(), to - from) {
        any counted in result { counted.value == item }
      }
    }
  }

  // No other value is reported, and each count is true.
  claim if succeeds {
    every counted in result {
      counted.count == tally_of(items, counted.value, from, to)
        and is_above(counted.count, @share(), to - from)
    }
  }

  // They're in order, so none comes twice.
  claim if succeeds {
    every later in 0..result.size {
      every earlier in 0..later {
        outranks(items, result[earlier].value, result[later].value, from, to)
      }
    }
  }

  @contents.check_range(from, to)
  tallies = @candidates.above(@contents.occurrences, from, to)
  proof ids_count_values(@contents, from, to)
  tallies.map(tally => @contents.counted(tally))
}

// Finds the commonest few values in any range of the sequence that it was made from. `places` and
// `left_out` are only there for the claims, and are never stored.
pub type Ranking<T: Key + Copy + Owned> {
  contents: Frozen<Contents<T>>,
  ranks: Ranks,
  places: ProofOnly<Int>,
  left_out: ProofOnly<List<T>>,
}
  claim @ranks.is_for(@contents.occurrences.ids)
  claim are_flags_for(@ranks.is_ranked, @contents.values, @left_out)
  claim @ranks.slots() == min(@places, @ranks.is_ranked.count(is_in => is_in))

// Builds a ranking with this many places, of all the values but those in left_out. It uses the
// sequence's items without copying them, and can outlive the sequence. It has a table of its own,
// which takes at most budget_bytes. No budget is too small, even 0.
pub fn Sequence.ranking(self, places: Int, budget_bytes: Size, left_out: [T]) -> Ranking<T>
    fails BadPlaces {
  spec items = @contents.items
  claim succeeds == (places >= 1)
  claim if succeeds {
    result.contents.items == items and result.places == places and result.left_out == left_out
  }

  claim if succeeds { result.table_bytes() <= budget_bytes }

  // The table has an entry for every span, and with smaller blocks it wouldn't fit.
  claim if succeeds {
    result.block_size() >= 1
      and result.table_bytes() == ranking_bytes_of(items, places, left_out, result.block_size())
  }

  claim if succeeds {
    every smaller in 1..result.block_size() {
      ranking_bytes_of(items, places, left_out, smaller) > budget_bytes
    }
  }

  if places < 1 { fail BadPlaces { places } }
  unwanted = Set.of(left_out)
  is_ranked = @contents.values.map(value => not unwanted.has(value))
  proof {
    ids_count_distinct_values(items, @contents.values, @contents.occurrences.ids, items.size)
    flags_count_ranked_values(
      items, @contents.values, @contents.occurrences.ids, left_out, is_ranked, items.size,
    )
  }

  prove width_below(@contents.occurrences.id_count())
    == entry_bytes_for(distinct_count(items, items.size))
  ranks = Ranks(@contents.occurrences, is_ranked, places, budget_bytes)
  Ranking { contents: @contents, ranks, places: proof_only(places), left_out: proof_only(left_out) }
}

// The number of items in one of the ranking's own blocks.
pub fn Ranking.block_size(self) -> Int { @ranks.block_size() }

// How much of the ranking's budget its table takes.
pub fn Ranking.table_bytes(self) -> Size { @ranks.byte_count() }

// Returns a leader for each place, or all the values in from..to that aren't left out if they're
// fewer. A tie goes to the value that appeared first in the whole sequence, even for the last
// place.
pub fn Ranking.standings(self, from: Int, to: Int) -> Standings<T> fails BadRange {
  spec items = @contents.items
  claim succeeds == (0 <= from <= to <= items.size)
  claim if succeeds { result.total == total_of(items, @left_out, from, to) }

  // The leaders fit the places. None is left out, and each has its true count, which isn't 0.
  claim if succeeds {
    result.leaders.size <= @places and every leader in result.leaders {
      not @left_out.has(leader.value)
        and leader.count == tally_of(items, leader.value, from, to) >= 1
    }
  }

  // They're in order, so none comes twice.
  claim if succeeds {
    every later in 0..result.leaders.size {
      every earlier in 0..later {
        outranks(items, result.leaders[earlier].value, result.leaders[later].value, from, to)
      }
    }
  }

  // Any other value of the range was left out, or else every place went to one that outranks it.
  claim if succeeds {
    every item in items {
      tally_of(items, item, from, to) == 0
        or @left_out.has(item)
        or (any leader in result.leaders { leader.value == item })
        or (result.leaders.size == @places
          and every leader in result.leaders { outranks(items, leader.value, item, from, to) })
    }
  }

  @contents.check_range(from, to)
  (tallies, total) = @ranks.standings(@contents.occurrences, from, to)
  proof {
    contest = @ranks.contest(@contents.occurrences.ids)
    ids_count_values(@contents, from, to)
    flags_count_items(items, @contents.values, @left_out, contest, from, to)
    if tallies.size == contest.slots < @places { all_can_lead(contest, tallies, from, to) }
  }

  Standings { leaders: tallies.map(tally => @contents.counted(tally)), total }
}

// Returns every value that isn't left out and makes up more than the share of the total in
// from..to, in the leaders' order. The places don't limit them, but it can be slower if they fill
// every place.
pub fn Ranking.above(self, from: Int, to: Int, share: Share) -> Standings<T> fails BadRange {
  spec items = @contents.items
  claim succeeds == (0 <= from <= to <= items.size)
  claim if succeeds { result.total == total_of(items, @left_out, from, to) }

  // No value above the share is missed, whatever the places are.
  claim if succeeds {
    every item in items {
      if not @left_out.has(item)
          and is_above(tally_of(items, item, from, to), share, result.total) {
        any leader in result.leaders { leader.value == item }
      }
    }
  }

  // No other value is reported, and each count is true.
  claim if succeeds {
    every leader in result.leaders {
      not @left_out.has(leader.value)
        and leader.count == tally_of(items, leader.value, from, to)
        and is_above(leader.count, share, result.total)
    }
  }

  // They're in order, so none comes twice.
  claim if succeeds {
    every later in 0..result.leaders.size {
      every earlier in 0..later {
        outranks(items, result.leaders[earlier].value, result.leaders[later].value, from, to)
      }
    }
  }

  @contents.check_range(from, to)
  (tallies, total) = @ranks.above(@contents.occurrences, from, to, share)
  proof {
    contest = @ranks.contest(@contents.occurrences.ids)
    ids_count_values(@contents, from, to)
    flags_count_items(items, @contents.values, @left_out, contest, from, to)
  }

  Standings { leaders: tallies.map(tally => @contents.counted(tally)), total }
}

fn Contents.check_range(self, from: Int, to: Int) {
  size = @occurrences.size()
  if not 0 <= from <= to <= size { fail BadRange { from, to, size } }
}

fn Contents.counted(self, tally: Tally) -> Counted<T> {
  Counted { value: @values[tally.id], count: tally.count }
}
