// A value's id, and how often it occurs in some range.
pub data Tally { id: Size, count: Size }

// Ids follow first appearance in the whole sequence, so a tie goes to the lower one.
pub fn Tally.beats(self, other: Tally) -> Bool {
  @count > other.count or (@count == other.count and @id < other.id)
}
