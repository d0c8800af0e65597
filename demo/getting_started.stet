// The README's first example.

import streaks { Activity, Rules, Tracker }

fn main() {
  rules = Rules {
    quota: 20,
    pattern: [:work, :work, :work, :work, :work, :rest, :rest],
    skip_every: 2,
    max_skips: 3,
    allowance: 1,
  }

  var tracker = Tracker(rules, now: 0)
  tracker.record(Activity { period: 0, amount: 25 })

  tracker.advance(to: 2)
  tracker.record(Activity { period: 1, amount: 20 })  // This is late, but within the allowance.
  tracker.record(Activity { period: 2, amount: 5 })

  status = tracker.status()
  Console.print("streak {status.current}, skips {status.skips}, {status.needed} to go")
}
