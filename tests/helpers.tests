// Shorthand that the tests in this folder share.

import bytes
import json
import streaks { Activity, GoalChange, PeriodKind, Refusal, Rules, TimeOff, Tracker, WentBack }

pub const twenty = Rules { quota: 20 }
pub const weekdays = Rules { pattern: [:work, :work, :work, :work, :work, :rest, :rest] }

pub fn off(first: Int, last: Int) -> TimeOff { TimeOff { first, last } }

pub fn goal(from: Int, quota: Int, pattern: List<PeriodKind> = []) -> GoalChange {
  GoalChange { from, quota, pattern }
}

// The periods from `first` to `last`, both included.
pub fn span(first: Int, last: Int) -> List<Int> {
  List.filled_by(last - first + 1, at => first + at)
}

// This lets `meet` take a tracker, or the README's Habit, which also logs what it records.
pub trait Reporting {
  report_on_time(edit self, activity: Activity) fails WentBack | Refusal
}

pub Tracker is Reporting {
  fn report_on_time(edit self, activity: Activity) {
    @advance(to: activity.period)
    @record(activity)
  }
}

// Moves to each period, and records this much in it.
pub fn meet(edit subject: any Reporting, periods: [Int], amount: Int = 20) {
  for period in periods { subject.report_on_time(Activity { period, amount }) }
}

// A tracker that started in period 0, and has recorded just its quota in each of these.
pub fn having_met(periods: [Int], rules: Rules = Rules {}) -> Tracker {
  var tracker = Tracker(rules, now: 0)
  meet(edit tracker, periods, amount: rules.quota)
  tracker
}

// Expects every reader to give the same tracker back, and returns the strict one's.
pub fn saved_and_read(tracker: Tracker) -> Tracker {
  text = json.encode(tracker)
  back = json.decode_strict<Tracker>(text)
  expect back == tracker
  expect json.try_decode<Tracker>(text) == tracker
  expect bytes.try_decode<Tracker>(bytes.encode(tracker)) == tracker
  back
}
