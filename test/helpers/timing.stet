// The scripts' stopwatch. Each piece of work returns a total, and panics if its answer is wrong.

// The fastest of three runs, since a busy machine can only add time.
pub fn time_of(work: fn() -> Int) -> Duration {
  var fastest = forever
  for _ in 0..3 { fastest = min(fastest, time_once(work)) }
  fastest
}

// Says so if the work takes longer than it's allowed, in each of its tries. Work that's allowed far
// more time than it needs can do with one try.
pub fn is_in_time(name: Text, allowed: Duration, work: fn() -> Int, tries: Size = 3) -> Bool {
  var fastest = forever
  for _ in 0..tries {
    fastest = min(fastest, time_once(work))
    if fastest <= allowed { return true }
  }

  Log.line("{name} took {fastest}, and is allowed {allowed}")
  false
}

// Testing the total keeps the work from being optimized away.
pub fn time_once(work: fn() -> Int) -> Duration {
  start = Clock.monotonic()
  if work() < 0 { panic("no total that's timed is negative") }
  Clock.monotonic() - start
}
