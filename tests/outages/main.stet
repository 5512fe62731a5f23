// Checks sequences in which one value floods a stretch and many values share another.
// test/outages.sh runs an optimized build of it.

import rangemode { Sequence }
import ../support/answers { check }
import ../support/logs

// Each mode is a range, and then its value and count.
fn check_log(items: [Int], budget: Size, block_size: Int, modes: [(Int, Int, Int, Int)]) {
  Console.print("{items.size} items with a budget of {budget}")
  sequence = Sequence<Int>.new(items, budget)
  check("blocks of {sequence.block_size()}", "blocks of {block_size}")
  for (from, to, value, count) in modes {
    mode = sequence.mode(from, to) else panic("no range is empty")
    check("{mode.value} {mode.count} in {from}..{to}", "{value} {count} in {from}..{to}")
  }
}

fn main() {
  flood = logs.flood()
  for (budget, block_size) in [
    (0, 200_001),
    (100, 20_001),
    (1024, 6251),
    (4096, 3126),
    (16_384, 1563),
  ] {
    check_log(flood, budget, block_size, [(0, 200_000, -1, 70_000), (69_990, 200_000, 9314, 18)])
  }

  outage = logs.outage(5_000_000)
  for (budget, block_size) in [(16_384, 39_063), (65_536, 19_532), (1_000_000, 5001)] {
    modes = [(0, 5_000_000, -1, 4_455_000), (2_500_000, 2_550_000, 10_260, 12)]
    check_log(outage, budget, block_size, modes)
  }

  modes = [(0, 10_000_000, -1, 8_910_000), (5_000_000, 5_100_000, 8326, 17)]
  check_log(logs.outage(10_000_000), 8_000_000, 3537, modes)
}
