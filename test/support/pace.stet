// How every script judges a cost: it times one workload against another, so the machine's speed
// doesn't matter.
import verbosity { ParseError }

const max_slowdown = 5

pub data TooSlow { what: Text, spent: Duration, baseline: Duration }

// Fails if the workload takes more than five times as long as its baseline. Each is given a limit,
// at which it may give up. A busy machine can slow one try, but a real slowdown shows in all.
pub fn expect_pace(
  what: Str,
  time_baseline: fn(Duration) -> Duration fails ParseError,
  time_workload: fn(Duration) -> Duration fails ParseError,
  tries: Int = 5,
) {
  var baseline = 0s, spent = 0s
  for _ in 0..tries {
    baseline = time_baseline(1h)
    spent = time_workload(baseline * max_slowdown)
    if spent <= baseline * max_slowdown {
      Console.print("{what}: {spent}, against {baseline}")
      return
    }
  }

  fail TooSlow { what, spent, baseline }
}
