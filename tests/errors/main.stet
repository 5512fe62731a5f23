// Checks a ranking's answers for logs of 5 million items that are mostly left out. The first two
// are README.md's examples. test/errors.sh runs an optimized build of it.

import rangemode { Counted, Ranking, Sequence, Share, Standings }
import ../support/answers { check, summary, table_of }
import ../support/logs { TextLog, item_count }
import ../support/ranges { ranges_of_length }

const budget = 8_000_000

// Ranks a log's errors, and checks the ranking against one that has no table. That one is slow, so
// most of the ranges only show that they have errors.
fn rank_errors(log: TextLog) -> Ranking<Text> {
  sequence = Sequence<Text>.new(log.lines(), 0)
  (errors, unindexed) = (sequence.ranking(10, budget, ["ok"]), sequence.ranking(10, 0, ["ok"]))
  share = Share(1, 20)
  for length in [100, 20_000, 4_000_000] {
    for nth, (from, to) in ranges_of_length(item_count, 2000, length, seed: 2) {
      (standings, alerts) = (errors.standings(from, to), errors.above(from, to, share))
      if standings.total == 0 or alerts.total == 0 { panic("every tenth item is an error") }
      if nth >= 10 { continue }
      check(summary(standings), summary(unindexed.standings(from, to)))
      check(summary(alerts), summary(unindexed.above(from, to, share)))
    }
  }

  errors
}

fn check_errors_in_turn() {
  errors = rank_errors(:errors_in_turn)
  check(table_of(errors), "blocks of 5593 in 7983420 bytes")
  check(
    summary(errors.standings(1_000_005, 4_000_035)),
    "e1 16, e2 16, e3 16, e0 15, e4 15, e5 15, e6 15, e7 15, e8 15, e9 15 of 300003",
  )
  check(summary(errors.above(1_000_005, 4_000_035, Share(1, 20))), "none of 300003")
  check(summary(errors.above(1_000_005, 4_000_035, Share(1, 10))), "none of 300003")
  check(summary(errors.above(1_000_000, 4_000_001, Share(1, 10))), "none of 300001")
}

fn check_failing_disk() {
  errors = rank_errors(:failing_disk)
  check(summary(errors.above(1_000_005, 4_000_035, Share(1, 20))), "disk 30000 of 300003")
  check(summary(errors.above(1_000_005, 4_000_035, Share(1, 10))), "none of 300003")
  check(summary(errors.above(1_000_000, 4_000_001, Share(1, 10))), "disk 30001 of 300001")
}

// All 15 errors are above a twentieth, and just the ten that come once more are above a fifteenth.
fn check_tagged() {
  items = logs.tagged()
  ranking = Sequence<Int>.new(items, 0).ranking(10, budget, items.filter(item => item < 0))
  errors =
    List.filled_by(15, nth => Counted { value: (nth + 5) % 15, count: 26_666 + Int(nth < 10) })
  for (denominator, count) in [(20, 15), (15, 10)] {
    alerts = ranking.above(500_000, 4_500_000, Share(1, denominator))
    check(summary(alerts), summary(Standings { leaders: copy errors[..count], total: 400_000 }))
  }
}

fn main() {
  check_errors_in_turn()
  check_failing_disk()
  check_tagged()
}
