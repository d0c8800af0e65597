import streaks { Activity, Due, GoalChange, PeriodKind, Rules, Tracker }

const twenty = Rules { quota: 20 }

fn goal(from: Int, quota: Int, pattern: List<PeriodKind> = []) -> GoalChange {
  GoalChange { from, quota, pattern }
}

// Moves to each period up to and including `last`, and records this much in it.
fn record_through(edit tracker: Tracker, last: Int, amount: Int) {
  for period in tracker.now..=last {
    tracker.advance(to: period)
    tracker.record(Activity { period, amount })
  }
}

// The only way that there is to take a change back is to replace it with the goal before it.
fn take_back(edit tracker: Tracker, from: Int) {
  before = tracker.scheduled(from - 1) else panic("the change is in the future")
  tracker.change_goal(goal(from, before.quota))
}

test "a change that was taken back doesn't end a later one" {
  var tracker = Tracker(twenty, now: 0)
  tracker.change_goal(goal(from: 7, quota: 30))
  take_back(edit tracker, from: 7)
  tracker.change_goal(goal(from: 0, quota: 10))
  record_through(edit tracker, last: 7, amount: 12)
  tracker.advance(to: 8)
  expect tracker.status().current == 8
  expect tracker.status().next_due == Due { period: 8, amount: 10, can_skip: false }
}
