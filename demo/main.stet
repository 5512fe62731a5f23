// A program that uses the package. It asks which responses a server gave most in each part of its
// day, and which made up more than a quarter of them.

import rangemode { Sequence, Share }

const morning = "ok ok not_found ok ok ok not_found ok"
const outage = "timeout ok timeout refused refused timeout refused timeout"
const evening = "not_found ok ok not_found not_found ok timeout refused"

fn main() {
  responses: List<Text> = "{morning} {outage} {evening}".words().map(word => Text(word))
  log = Sequence<Text>.new(responses, budget_bytes: 32)
  Console.print("{log.size()} responses, in blocks of {log.block_size()}")
  Console.print("The table takes {log.table_bytes()} bytes.")

  frequent = log.share_index(Share(1, 4))
  for (from, to) in [(0, 8), (8, 16), (16, 24), (5, 19)] {
    mode = log.mode(from, to) else continue
    above = frequent.above(from, to).map(counted => "{counted.value} ({counted.count})")
    Console.print("{from}..{to}: mostly {mode.value}. Above a quarter: {above.join(", ")}")
  }
}
