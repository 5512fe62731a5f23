// A frozen sequence that finds the commonest value in any range, or all the values above a given
// share of it, trading memory for speed.
//
// Positions start at 0. A range is from..to, which includes from and leaves out to, as a slice
// does.

pub module

import ./src/candidates { Candidates }
import ./src/mode { find_mode, find_standouts }
import ./src/occurrences { Occurrences, index_items }
import ./src/share as shares
import ./src/shortlists { Shortlists }
import ./src/tally { Tally }
import ./src/winners { Winners }

pub type Share = shares.Share
pub type BadShare = shares.BadShare

// A value, and how often it occurs in the range that was asked about.
pub data Counted<T> { value: T, count: Size }

// The range was backward, or wasn't inside the sequence, which has `size` items.
pub data BadRange { from: Int, to: Int, size: Size }

BadRange is Shown {
  fn text(self) -> Text { "{@from}..{@to} isn't a range within 0..{@size}" }
}

pub type Sequence<T: Key + Copy + Owned> {
  contents: Frozen<Contents<T>>,
  winners: Winners,
  standouts: Shortlists,
}

// The distinct values, in the order that they first appear, and where each one occurs.
type Contents<T: Key + Copy + Owned> { values: List<T>, occurrences: Occurrences }

// Copies the items into a sequence whose table of winners takes at most budget_bytes. A larger
// budget makes the slowest queries faster, and this call slower. Any budget works, even 0.
pub fn Sequence.new(items: [T], budget_bytes: Size) -> Sequence<T> {
  claim result.size() == items.size
  claim result.table_bytes() <= budget_bytes
  claim result.winners.is_finest_within(budget_bytes, items.size)

  (values, occurrences) = index_items(items)
  winners = Winners(occurrences, budget_bytes)
  standouts = find_standouts(occurrences)
  Sequence { contents: Frozen.of(Contents { values, occurrences }), winners, standouts }
}

pub fn Sequence.size(self) -> Size { @contents.occurrences.size() }

// Returns the item at a position, or none if the sequence has no such position.
pub fn Sequence.get(self, position: Int) -> read T? {
  if not 0 <= position < @size() { return none }
  @contents.values[@contents.occurrences.id_at(position)]
}

// The number of items in a block. A range's two ragged ends hold fewer than two blocks' worth.
pub fn Sequence.block_size(self) -> Int { @winners.block_size }

// How much of the budget the table takes.
pub fn Sequence.table_bytes(self) -> Size { @winners.byte_count() }

// Returns the commonest value in from..to, or none if the range is empty. A tie goes to the value
// that appeared first in the whole sequence, wherever that was.
pub fn Sequence.mode(self, from: Int, to: Int) -> Counted<T>? fails BadRange {
  claim succeeds == (0 <= from <= to <= @size())
  claim if succeeds { (result is none) == (from == to) }

  @contents.check_range(from, to)
  if from == to { return none }
  @contents.counted(find_mode(@contents.occurrences, @winners, @standouts, from, to))
}

// Finds the values above one share, in any range of the sequence that it was made from.
pub type ShareIndex<T: Key + Copy + Owned> { contents: Frozen<Contents<T>>, candidates: Candidates }

// Builds an index for this share. It uses the sequence's items without copying them, can outlive
// the sequence, and doesn't use its table or count toward its budget.
pub fn Sequence.share_index(self, share: Share) -> ShareIndex<T> {
  ShareIndex { contents: @contents, candidates: Candidates(@contents.occurrences, share) }
}

pub fn ShareIndex.share(self) -> Share { @candidates.share }

// Returns every value that makes up more than the share of from..to. The commonest come first, and
// ties are in the order that the values first appeared in the whole sequence.
pub fn ShareIndex.above(self, from: Int, to: Int) -> List<Counted<T>> fails BadRange {
  claim succeeds == (0 <= from <= to <= @contents.occurrences.size())

  @contents.check_range(from, to)
  @candidates.above(@contents.occurrences, from, to).map(tally => @contents.counted(tally))
}

fn Contents.check_range(self, from: Int, to: Int) {
  size = @occurrences.size()
  if not 0 <= from <= to <= size { fail BadRange { from, to, size } }
}

fn Contents.counted(self, tally: Tally) -> Counted<T> {
  Counted { value: @values[tally.id], count: tally.count }
}
