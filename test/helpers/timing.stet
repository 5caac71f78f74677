// Times calls, and allows for a busy machine, since the scripts run side by side.

data TooSlow { trials: List<Text> }

pub type Report { slow: List<Text> }

pub fn Report.new() -> Report { Report { slow: [] } }

// A trial is only too slow if it is three times in a row.
pub fn Report.run<E>(edit self, title: Str, is_fast: fn() -> Bool fails E) fails E {
  for _ in 0..3 {
    if is_fast() { return }
  }

  @slow.push(title)
}

// Fails if any trial was too slow.
pub fn Report.finish(self) {
  if not @slow.is_empty() { fail TooSlow { trials: @slow } }
}

pub fn timed<T, E>(work: fn() -> T fails E) -> (T, Duration) fails E {
  start = Clock.monotonic()
  answer = work()
  (answer, Clock.monotonic() - start)
}

// One stall can outlast a quick call, so this takes the best of several tries.
pub fn timed_at_best<T>(work: fn() -> T) -> (T, Duration) {
  (answer, first) = timed(() => work())
  var best = first, spent = first
  for _ in 1..9 {
    if spent >= 200ms { break }
    (_, again) = timed(() => work())
    best = min(best, again)
    spent += again
  }

  (answer, best)
}

// Prints a time beside its limit, and returns whether it's within that.
pub fn is_in_time(case: Str, taken: Duration, limit: Duration) -> Bool {
  Console.print("{case}: {taken.micros()} us, of {limit.micros()} allowed")
  taken <= limit
}
