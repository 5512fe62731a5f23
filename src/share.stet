// A share of a range. It's an exact fraction, so that a count that's just at the share is never
// rounded to be above it.

pub type Share { pub readonly numerator: Int, pub readonly denominator: Int }
  where 0 <= numerator <= denominator and denominator > 0

pub Share is Equal

// The fraction wasn't from 0 to 1, or its denominator wasn't positive.
pub data BadShare { numerator: Int, denominator: Int }

pub BadShare is Shown {
  fn text(self) -> Text { "{@numerator}/{@denominator} isn't a share from 0 to 1" }
}

// Share(1, 4) is a quarter, and Share(5, 100) is 5%.
pub fn Share.new(numerator: Int, denominator: Int) -> Share fails BadShare {
  claim succeeds == (0 <= numerator <= denominator and denominator > 0)
  claim if succeeds {
    result.numerator == numerator and result.denominator == denominator
  }

  if denominator <= 0 or not 0 <= numerator <= denominator {
    fail BadShare { numerator, denominator }
  }

  Share { numerator, denominator }
}

// Returns the lowest count that's above this share of a range's length.
pub fn Share.lowest_count_above(self, length: Size) -> Int {
  claim 1 <= result <= length + 1
  claim every count: Int {
    (count >= result) == (count * @denominator > length * @numerator)
  }

  Int(i128(length) * i128(@numerator) / i128(@denominator)) + 1
}
