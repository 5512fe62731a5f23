// Times a ranking of 5 million items that has 10 places, 8 MB and "ok" left out. Arguments pick
// logs by their names, and the default is `errors_in_turn`.

import rangemode { Ranking, Sequence, Share, Standings }
import ../tests/support/answers { table_of }
import ../tests/support/logs { TextLog, item_count }
import ../tests/support/ranges { ranges_of_length }
import ../tests/support/timing { timed }

const budget_bytes = 8_000_000
const range_count = 2000

// Returns the mean time of a query, for random ranges of one length.
fn time_queries<E>(length: Size, count: Size, query: fn(Int, Int) -> Int fails E) -> Duration
    fails E {
  ranges = ranges_of_length(item_count, count, length, seed: 2)
  (total, time) = timed(() => ranges.sum(((from, to)) => query(from, to)))
  if total <= 0 { panic("every log has errors") }
  time / count
}

// Times a query of a ranking at three lengths, and then of one that has no table.
fn report_times<E>(
  errors: Ranking<Text>,
  unindexed: Ranking<Text>,
  query: fn(Ranking<Text>, Int, Int) -> Standings<Text> fails E,
) -> Text fails E {
  times = [100, 20_000, 4_000_000].map(length => {
    time = time_queries(length, range_count, (from, to) => query(errors, from, to).total)
    "{length} items {time}"
  })

  scan_time = time_queries(4_000_000, 10, (from, to) => query(unindexed, from, to).total)
  "{times.join(", ")}, with no table {scan_time}"
}

fn measure(name: TextLog) {
  log = Sequence<Text>.new(name.lines(), 0)
  (errors, build_time) = timed(() => log.ranking(10, budget_bytes, ["ok"]))
  unindexed = log.ranking(10, 0, ["ok"])
  times = report_times(errors, unindexed, (ranking, from, to) => ranking.standings(from, to))
  Console.print("{name.name}: building {build_time}, {times}")
  twentieth = Share(1, 20)
  share_times =
    report_times(errors, unindexed, (ranking, from, to) => ranking.above(from, to, twentieth))
  Console.print("  above 5%: {share_times}")
  Console.print("  {table_of(errors)}")
}

fn main() -> u8 {
  if Env.args().is_empty() { measure(:errors_in_turn) }
  for argument in Env.args() {
    name = TextLog.all.first_where(each => argument == each.name) else {
      Log.line("there's no log called {argument}")
      return 2
    }

    measure(name)
  }

  0
}
