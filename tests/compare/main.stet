// Compares the package with a plain tally, on generated sequences that are long enough to reach the
// code that only runs at scale. test/compare.sh runs an optimized build of it. The argument is the
// number of mixed sequences, and there's a lopsided one for every five of those.

import random
import rangemode { Counted, Sequence, Share, Standings }
import ../support/shapes { Shape, any_scale }

fn add_stretch(edit items: List<Int>, edit rng: random.Rng, size: Int, value_count: Int) {
  (period, rarity) = (any_scale(edit rng, value_count), any_scale(edit rng, 10_000))
  shapes: List<Shape> = [
    :even(period),
    :long_tail(period),
    :taking_turns(period),
    :missing_turns(period, rarity),
    :shuffled_rounds(period),
    :random_bursts(value_count, rarity),
    :wandering(value_count, rarity, period),
  ]

  // Half of the stretches have their values in an order that has nothing to do with the ids.
  var order = Shape.distinct.items(value_count)
  if rng.chance(0.5) { rng.shuffle(edit order[..period]) }
  shape = shapes[rng.below(shapes.size)]
  items.append(shape.items(size, rng.next()).map(item => order[item]))
}

// A few stretches of different shapes, so that ranges also cross from one to another.
fn mixed_items(edit rng: random.Rng) -> List<Int> {
  var items = List<Int>()
  value_count = any_scale(edit rng, 300_000)
  for _ in 0..=rng.below(3) {
    add_stretch(edit items, edit rng, 200 * any_scale(edit rng, 1500) + rng.below(200), value_count)
  }

  items
}

// A few values flood some stretches, and very many share the others. So the counts are high and the
// rivals are many at once, which mixed items seldom have.
fn lopsided_items(edit rng: random.Rng) -> List<Int> {
  var items = List<Int>()
  value_count = 5000 * any_scale(edit rng, 20)
  for _ in 0..2 + rng.below(4) {
    (flooding, flood_share) = (-1 - rng.below(2), [0.0, 0.0, 0.9, 1.0][rng.below(4)])
    for _ in 0..rng.below(300_000) + 1 {
      items.push(if rng.chance(flood_share) { flooding } else { rng.below(value_count) })
    }
  }

  items
}

// `firsts` has the position where each value first appears.
fn plain_tally(items: [Int], firsts: Map<Int, Int>) -> List<Counted<Int>> {
  var counts = Map<Int, Int>()
  for item in items { counts.increment(item) }
  counts
    .map((value, count) => Counted { value, count })
    .sorted_by(counted => (-counted.count, firsts[counted.value]))
}

fn plain_standings(tally: [Counted<Int>], places: Int, left_out: Set<Int>) -> Standings<Int> {
  ranked = tally.filter(counted => not left_out.has(counted.value))
  Standings {
    leaders: copy ranked.first_items(places),
    total: ranked.sum(counted => counted.count),
  }
}

fn plain_above_total(tally: [Counted<Int>], share: Share, left_out: Set<Int>) -> Standings<Int> {
  ranked = tally.filter(counted => not left_out.has(counted.value))
  total = ranked.sum(counted => counted.count)
  Standings {
    leaders: ranked.filter(counted => counted.count * share.denominator > total * share.numerator),
    total,
  }
}

// Returns whether every answer about this seed's sequence was right.
fn compare(seed: Int, make_items: fn(edit random.Rng) -> List<Int>) -> Bool {
  var rng = random.new(seed), firsts = Map<Int, Int>()
  items = make_items(edit rng)
  for position, item in items { _ = firsts.get_or_insert(item, position) }
  sequence = Sequence<Int>.new(items, any_scale(edit rng, 2000).pow(2) - 1)
  share = Share(1, any_scale(edit rng, 3000))
  index = sequence.share_index(share)

  // The list is drawn from the items, so the common values are the likeliest to be left out.
  var picker = random.new(-1 - seed)
  list = List.filled_by(any_scale(edit picker, 3000) - 1, _ => items[picker.below(items.size)])
  (places, left_out) = (any_scale(edit picker, 1000), Set.of(list))
  ranking = sequence.ranking(places, any_scale(edit picker, 2000).pow(2) - 1, list)
  for _ in 0..100 {
    length = any_scale(edit rng, items.size)
    from = if rng.chance(0.1) { items.size - length } else { rng.below(items.size - length + 1) }
    to = from + length
    tally = plain_tally(items[from..to], firsts)
    above = tally.filter(counted => counted.count * share.denominator > length)
    alert_share = Share(picker.below(4), 2 + any_scale(edit picker, 10_000))
    if sequence.mode(from, to) != tally.first()
        or index.above(from, to) != above
        or ranking.standings(from, to) != plain_standings(tally, places, left_out)
        or ranking.above(from, to, alert_share) != plain_above_total(tally, alert_share, left_out) {
      Log.line("wrong answer for {from}..{to} with seed {seed}")
      return false
    }
  }

  true
}

fn main() -> u8 {
  [some(count)] = Env.args().map(argument => argument.to_int()) else {
    Log.line("usage: compare SEQUENCES")
    return 2
  }

  for seed in 0..count {
    if not compare(seed, mixed_items) { return 1 }
  }

  for seed in count..count + count / 5 {
    if not compare(seed, lopsided_items) { return 1 }
  }

  0
}
