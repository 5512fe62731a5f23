// A value's id, and how often it occurs in some range.
pub data Tally { id: Size, count: Size }

// Ids follow first appearance in the whole sequence, so a tie goes to the lower one.
pub fn Tally.beats(self, other: Tally) -> Bool {
  @count > other.count or (@count == other.count and @id < other.id)
}

// Returns the lowest count with which another id would beat this tally.
pub fn Tally.needed_by(self, rival: Size) -> Int {
  claim every count: Size { Tally { id: rival, count }.beats(self) == (count >= result) }

  if rival < @id { @count } else { @count + 1 }
}
