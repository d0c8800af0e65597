// Follows the README's advice on building a tracker again from a log.

import streaks { Activity, NonNegative, Rules, Status, TimeOff, Tracker }

data Habit { tracker: Tracker, activities: List<Activity> = [] }

fn Habit.record(edit self, activity: Activity) {
  @tracker.record(activity)
  @activities.push(activity)
}

fn Habit.change_settings(edit self, rules: Rules) {
  @tracker = Tracker.from_history(rules, @activities, @tracker.now)
}

fn new_habit(rules: Rules) -> Habit { Habit { tracker: Tracker(rules, now: 0) } }

// Moves to each period from `first` to `last`, and records 20 in it.
fn meet(edit habit: Habit, first: Int, last: Int) {
  for period in first..=last {
    habit.tracker.advance(to: period)
    habit.record(Activity { period, amount: 20 })
  }
}

test "a new allowance keeps the time off, and may lower the confirmed record" {
  var habit = new_habit(Rules { quota: 20 })
  habit.tracker.book_time_off(TimeOff { first: 100, last: 109 })
  meet(edit habit, first: 0, last: 99)
  meet(edit habit, first: 110, last: 199)
  habit.tracker.advance(to: 200)
  expect habit.tracker.status() is Status { current: 190, confirmed_longest: 190, .. }

  var lenient = copy habit
  habit.change_settings(Rules { ..habit.tracker.rules, allowance: 1 })
  expect habit.tracker.status().current == 190
  expect habit.tracker.status().confirmed_longest == 189

  lenient.change_settings(Rules { ..lenient.tracker.rules, allowance: 7 })
  expect lenient.tracker.status() is Status { current: 190, confirmed_longest: 183, .. }
}
