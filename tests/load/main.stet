// Checks the modes and shares of 200,000 ranges in each of three lifelike sequences, by checksums.
// Those came from the package's first version, which shared none of this one's ways to skip items.
// test/load.sh and test/cores.sh run an optimized build of it.

import rangemode { Counted, Sequence, Share }
import ../support/answers { check }
import ../support/logs
import ../support/ranges { ranges_of_every_scale }

fn mixed(checksum: u64, value: Int, count: Int) -> u64 {
  (checksum *% 31 +% u64(value)) *% 31 +% u64(count)
}

fn text_digest(name: Str) -> Int { name.size * 256 + name[name.size - 1] }

fn checksum_of<T: Key + Copy + Owned>(items: [T], digest: fn(T) -> Int) -> Text {
  ranges = ranges_of_every_scale(items.size, 200_000, shortest: 32, seed: 3)
  sequence = Sequence<T>.new(items, 8_000_000)
  var checksum: u64 = 0
  for (from, to) in ranges {
    Counted { value, count } = sequence.mode(from, to) else panic("no range is empty")
    checksum = mixed(checksum, digest(value), count)
  }

  for percent in [10, 1] {
    index = sequence.share_index(Share(percent, 100))
    for (from, to) in ranges {
      for counted in index.above(from, to) {
        checksum = mixed(checksum, digest(counted.value), counted.count)
      }
    }
  }

  checksum.hex(16)
}

fn main() {
  check(checksum_of<Text>(logs.error_log(), name => text_digest(name)), "8983e4c4bfe73374")
  check(checksum_of<Int>(logs.sales(), number => number), "b52af02b6f2800f1")
  check(checksum_of<Int>(logs.readings(), number => number), "db610513cf11edff")
}
