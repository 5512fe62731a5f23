// Checks answers that hang on one occurrence, in ranges of every scale up to a million items.
// Random items seldom have those. test/margins.sh runs an optimized build of it.

import random
import rangemode { Counted, Sequence, Share }

const longest_shift = 19

// Where a planted value's occurrences are in its range.
type Layout = front | back | both_ends | spread

// Returns the offsets in a range, in the order that they're handed out. Each value that's planted
// takes the next few, and if they're spread, it has about `count` of them.
fn offsets_for(layout: Layout, length: Size, count: Size) -> List<Int> {
  step = max(length / count, 1)
  in_order = List.filled_by(length, offset => offset)
  match layout {
    :front => in_order
    :back => in_order.reversed()
    :both_ends => in_order.map(nth => if nth % 2 == 0 { nth / 2 } else { length - 1 - nth / 2 })
    :spread => in_order.sorted_by(offset => offset % step)
  }
}

// A range that's the shortest or the longest for its level of windows, or is anywhere between. It
// starts just at a window's start, or just before the next one's, or anywhere between.
data Case { size: Size, from: Size, length: Size, layout: Layout }

fn cases_for(shift: Size, edit rng: random.Rng) -> List<Case> {
  stride = 1 << shift
  var cases = List<Case>()
  for length in [stride, stride + rng.below(stride), 2 * stride - 1] {
    for from in [0, rng.below(2 * stride), stride - 1] {
      size = from + length + if rng.chance(0.5) { 0 } else { rng.below(stride) }
      cases.push(Case { size, from, length, layout: Layout.all[rng.below(Layout.all.size)] })
    }
  }

  // Long sequences are slow to build, so those only try one range of each length.
  if shift > 15 { [cases[rng.below(3)], cases[3 + rng.below(3)], cases[8]] } else { cases }
}

// Returns items in which value n occurs counts[n] times, all in the case's range. Every other item
// is a value of its own.
fn planted(case: Case, counts: [Int]) -> List<Int> {
  var items = List.filled_by(case.size, position => -1 - position), taken = 0
  offsets = offsets_for(case.layout, case.length, counts[0])
  for value, count in counts {
    for offset in offsets[taken..taken + count] { items[case.from + offset] = value }
    taken += count
  }

  items
}

// The planted values that occur at least `needed` times, in the order of an answer.
fn expected(items: [Int], counts: [Int], needed: Int) -> List<Counted<Int>> {
  var found = Set<Int>()
  for item in items {
    if item >= 0 and counts[item] >= needed { _ = found.add(item) }
  }

  found.map(value => Counted { value, count: counts[value] }).sorted_by(each => -each.count)
}

// The range has as many values as it can hold that are barely above the share, or else just one.
// If there's room left, another value is one occurrence short.
fn finds_bare_shares(case: Case, share: Share, is_crowded: Bool) -> Bool {
  needed = case.length * share.numerator / share.denominator + 1
  if needed < 2 { return true }  // The values that weren't planted would be above it too.

  var counts = List.filled(if is_crowded { case.length / needed } else { 1 }, needed)
  if (counts.size + 1) * needed - 1 <= case.length { counts.push(needed - 1) }
  items = planted(case, counts)
  index = Sequence<Int>.new(items, 0).share_index(share)
  index.above(case.from, case.from + case.length) == expected(items, counts, needed)
}

// Several values are tied, and one other may have one more occurrence than they do.
fn finds_bare_mode(case: Case, edit rng: random.Rng) -> Bool {
  count = max(case.length >> (2 + rng.below(case.length.bit_width() - 2)), 2)
  var counts = List.filled(2 + rng.below(min(case.length / count - 2, 1 << rng.below(12))), count)
  counts[rng.below(counts.size)] += rng.below(2)
  items = planted(case, counts)
  sequence = Sequence<Int>.new(items, 1 << rng.below(16))
  sequence.mode(case.from, case.from + case.length) == expected(items, counts, count).first()
}

fn main() -> u8 {
  shares = [
    Share(9, 10),
    Share(1, 2),
    Share(2, 7),
    Share(1, 100),
    Share(3, 10_000),
    Share(1, 50_000),
  ]
  var rng = random.new(1)
  for shift in 6..=longest_shift {
    for case in cases_for(shift, edit rng) {
      for share in shares {
        if not finds_bare_shares(case, share, is_crowded: rng.chance(0.7)) {
          Log.line("wrong values above {share.numerator}/{share.denominator} for {case}")
          return 1
        }
      }

      for _ in 0..if shift > 15 { 1 } else { 8 } {
        if not finds_bare_mode(case, edit rng) {
          Log.line("wrong mode for {case}")
          return 1
        }
      }
    }
  }

  0
}
