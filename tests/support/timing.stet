// Times some work, for the benchmarks and for the tests of time.

pub data TooSlow { work: Text, time: Duration, limit: Duration }

pub TooSlow is Shown {
  fn text(self) -> Text { "{@work} took {@time}, which is more than {@limit}" }
}

pub fn check_time(work: Str, time: Duration, limit: Duration) {
  Console.print("{work}: {time} of {limit}")
  if time > limit { fail TooSlow { work, time, limit } }
}

// Returns the work's answer, and how long it took.
pub fn timed<R, E>(work: fn() -> R fails E) -> (R, Duration) fails E {
  start = Clock.monotonic()
  answer = work()
  (answer, Clock.monotonic() - start)
}

// The best of several runs, since other programs may be running too. The work returns a count, so
// that it can't be left out.
pub fn best_time<E>(work: fn() -> Int fails E) -> Duration fails E {
  var best = 1h
  for _ in 0..5 {
    (count, time) = timed(work)
    if count <= 0 { panic("no range is empty") }
    best = min(best, time)
  }

  best
}

// The same for work that may be too quick for the clock.
pub fn best_time_of_20<E>(work: fn() -> Int fails E) -> Duration fails E {
  best_time(() => {
    var total = 0
    for _ in 0..20 { total += work() }
    total
  })
}
