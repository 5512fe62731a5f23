// Times the package on three lifelike sequences: a log of errors, a shop's sales, and readings from
// devices that report in turn. It prints the times in milliseconds, and a checksum of the answers,
// so that two builds can be compared. An argument picks one sequence by its name.

import random
import rangemode { Counted, Sequence, Share }

const item_count = 5_000_000
const budget_bytes = 8_000_000
const range_count = 200_000
const shortest_range = 32

// Draws ranks, with rank r about 1 / r^exponent times as likely as the first.
type LongTail { totals: List<F64> }

fn LongTail.new(rank_count: Size, exponent: F64) -> LongTail {
  var totals = List<F64>(), total = 0.0
  for rank in 1..=rank_count {
    total += F64(rank).pow(-exponent)
    totals.push(total)
  }

  LongTail { totals: totals.map(so_far => so_far / total) }
}

fn LongTail.draw(self, edit rng: random.Rng) -> Int {
  chosen = rng.float()
  @totals.partition_point(total => total < chosen)
}

// About a tenth of the log is bursts, in which one name is most of the items.
fn error_log() -> List<Text> {
  kinds = ["timeout", "refused", "denied", "not_found", "overflow", "reset", "bad_input"]
  names: List<Text> = List.filled_by(20_000, number => "{kinds[number % kinds.size]}_{number}")
  tail = LongTail(names.size, 1.1)
  var rng = random.new(1), items = List<Text>(), bursting = 0, burst_end = 0
  for position in 0..item_count {
    if position >= burst_end and rng.below(8000) == 0 {
      bursting = rng.below(names.size)
      burst_end = position + (20 << rng.below(9))
    }

    is_burst = position < burst_end and rng.chance(0.7)
    items.push(names[if is_burst { bursting } else { tail.draw(edit rng) }])
  }

  items
}

// Every 50,000 sales, a fifth of the 100 best sellers give their places to other products.
fn sales() -> List<Int> {
  var rng = random.new(2), items = List<Int>()
  var products = List.filled_by(200_000, number => 1_000_000 + 37 * number)
  rng.shuffle(edit products)
  tail = LongTail(products.size, 0.95)
  for position in 0..item_count {
    if position % 50_000 == 0 {
      for _ in 0..20 { products.swap(rng.below(100), rng.below(products.size)) }
    }

    items.push(products[tail.draw(edit rng)])
  }

  items
}

fn readings() -> List<Int> {
  List.filled_by(item_count, position => 70_000 + position % 5000)
}

// Each scale of length is as likely as any other.
fn make_ranges() -> List<(Int, Int)> {
  var rng = random.new(3)
  List.filled_by(range_count, _ => {
    scale = (F64(item_count) / F64(shortest_range)).pow(rng.float())
    length = (F64(shortest_range) * scale).to_int_clamped(shortest_range, item_count)
    from = rng.below(item_count - length + 1)
    (from, from + length)
  })
}

type Stopwatch { since: MonotonicTime, total: Duration = 0s, laps: Text = "" }

fn Stopwatch.lap(edit self, name: Str) {
  now = Clock.monotonic()
  @laps.add("{name} {(now - @since).ms()}, ")
  @total += now - @since
  @since = now
}

fn mixed(checksum: u64, value: Int, count: Int) -> u64 {
  (checksum *% 31 +% u64(value)) *% 31 +% u64(count)
}

fn text_digest(name: Str) -> Int { name.size * 256 + name[name.size - 1] }

fn measure<T: Key + Copy + Owned>(name: Str, items: [T], digest: fn(T) -> Int) {
  ranges = make_ranges()
  var watch = Stopwatch { since: Clock.monotonic() }, checksum: u64 = 0
  sequence = Sequence<T>.new(items, budget_bytes)
  watch.lap("new")
  indexes = [10, 1].map(percent => sequence.share_index(Share(percent, 100)))
  watch.lap("indexes")

  for (from, to) in ranges {
    Counted { value, count } = sequence.mode(from, to) else panic("no range is empty")
    checksum = mixed(checksum, digest(value), count)
  }

  watch.lap("mode")
  for index in indexes {
    for (from, to) in ranges {
      for counted in index.above(from, to) {
        checksum = mixed(checksum, digest(counted.value), counted.count)
      }
    }

    watch.lap("above {index.share().numerator}%")
  }

  Console.print("{name}: {watch.laps}in all {watch.total.ms()}, answers {checksum.hex(16)}")
}

fn is_chosen(name: Str) -> Bool { Env.args().all(argument => argument == name) }

fn main() {
  if is_chosen("log") { measure<Text>("log", error_log(), name => text_digest(name)) }
  if is_chosen("sales") { measure<Int>("sales", sales(), number => number) }
  if is_chosen("readings") { measure<Int>("readings", readings(), number => number) }
}
