// Runs the README's examples of keeping a log, and of building a tracker again from it.

import streaks {
  Activity, GoalChange, NonNegative, Positive, Rules, Scheduled, Status, TimeOff, Tracker, WentBack,
}
import ./generated { Call, Few, Settings, SmallRules, range_ahead }
import ./helpers { Reporting, meet, span }

data Habit {
  tracker: Tracker,
  activities: List<Activity> = [],
  time_off: List<TimeOff> = [],
  changes: List<GoalChange> = [],
}

// Each of these calls the tracker first, so a call that's refused isn't logged.
fn Habit.record(edit self, activity: Activity) {
  @tracker.record(activity)
  @activities.push(activity)
}

fn Habit.book_time_off(edit self, range: TimeOff) {
  @tracker.book_time_off(range)
  @time_off.push(range)
}

fn Habit.cancel_time_off(edit self, range: TimeOff) {
  @tracker.cancel_time_off(range)

  // Keep what each booking has on either side of the range.
  var kept = List<TimeOff>()
  for TimeOff { first, last } in @time_off {
    if first < range.first {
      kept.push(TimeOff { first, last: min(last, range.first - 1) })
    }

    if last > range.last {
      kept.push(TimeOff { first: max(first, range.last + 1), last })
    }
  }

  @time_off = kept
}

fn Habit.change_goal(edit self, change: GoalChange) {
  @tracker.change_goal(change)
  @changes.push(change)
}

fn Habit.withdraw_goal_change(edit self, from: Int) {
  @tracker.withdraw_goal_change(from)
  @changes.retain(change => change.from != from)  // This drops those that it replaced, too.
}

fn Habit.rebuild(edit self, rules: Rules, now: Int) {
  @tracker = Tracker.from_scheduled_history(rules, @activities, @time_off, @changes, now)
}

fn Habit.change_allowance(edit self, allowance: NonNegative) {
  @rebuild(Rules { ..@tracker.rules, allowance }, @tracker.now)
}

// Returns false, and doesn't move, if the user should be asked whether the date is right.
fn Habit.catch_up(edit self, today: Int, is_confirmed: Bool = false) -> Bool {
  if today > @tracker.now.saturating_add(7) and not is_confirmed { return false }
  @tracker.advance(to: today)
  true
}

// Returns the activity that was logged for periods that haven't really begun.
fn Habit.recover(edit self, today: Int) -> List<Activity> {
  misdated = @activities.filter(activity => activity.period > today)
  @activities.retain(activity => activity.period <= today)
  @rebuild(@tracker.rules, today)
  misdated
}

// The README's examples end here.

Habit is Reporting {
  fn report_on_time(edit self, activity: Activity) {
    @tracker.advance(to: activity.period)
    @record(activity)
  }
}

fn new_habit(rules: Rules) -> Habit { Habit { tracker: Tracker(rules, now: 0) } }

test "a new allowance keeps the time off, and may lower the confirmed record" {
  var habit = new_habit(Rules { quota: 20 })
  habit.book_time_off(TimeOff { first: 100, last: 109 })
  meet(edit habit, span(0, 99))
  meet(edit habit, span(110, 199))
  habit.tracker.advance(to: 200)
  expect habit.tracker.status() is Status { current: 190, confirmed_longest: 190, .. }

  var lenient = copy habit
  habit.change_allowance(1)
  expect habit.tracker.status() is Status { current: 190, confirmed_longest: 189, .. }

  lenient.change_allowance(7)
  expect lenient.tracker.status() is Status { current: 190, confirmed_longest: 183, .. }
}

test "a shorter allowance can end the streak, and confirm more of the record" {
  var habit = new_habit(Rules { quota: 20, allowance: 2 })
  meet(edit habit, [0, 1, 3])
  expect habit.tracker.status() is Status { current: 3, longest: 3, confirmed_longest: 1, .. }
  habit.change_allowance(0)
  expect habit.tracker.status() is Status { current: 1, longest: 2, confirmed_longest: 2, .. }
}

test "the log follows a cancellation and a withdrawal that reach the last period there is" {
  last = Int.max_value()
  var habit = new_habit(Rules {})
  habit.book_time_off(TimeOff { first: 0, last })
  habit.cancel_time_off(TimeOff { first: 3, last })
  for quota in [2, 3] {
    habit.change_goal(GoalChange { from: last, quota, pattern: [] })
  }

  habit.withdraw_goal_change(from: last)

  before = copy habit.tracker
  habit.change_allowance(0)
  expect habit.tracker == before
}

test "a streak that a wrong clock ended can be recovered from the log" {
  var habit = new_habit(Rules { quota: 20, allowance: 1 })
  meet(edit habit, span(0, 99))
  habit.tracker.advance(to: 464)
  expect habit.tracker.status().current == 0
  expect habit.tracker.advance(to: 100) fails WentBack { now: 464, to: 100 }

  // Something may be reported before the date is put right.
  misdated: List<Activity> = if each(false, true) { [Activity { period: 464 }] } else { [] }
  for activity in misdated { habit.record(activity) }

  expect habit.recover(today: 100) == misdated
  expect habit.tracker.status() is Status { current: 100, confirmed_longest: 99, .. }
  habit.record(Activity { period: 100, amount: 20 })
  expect habit.tracker.status().current == 101
}

test "a long jump waits until the date is confirmed" {
  var habit = new_habit(Rules { quota: 20, allowance: 1 })
  meet(edit habit, span(0, 99))

  before = copy habit
  expect not habit.catch_up(today: each(107, 464, Int.max_value()))
  expect habit.catch_up(today: 98) fails WentBack { now: 99, to: 98 }
  expect habit == before

  expect habit.catch_up(today: 100) and habit.tracker.status().current == 100
  expect habit.catch_up(today: 107) and habit.tracker.now == 107
  expect habit.catch_up(today: 464, is_confirmed: true) and habit.tracker.now == 464
}

test "plans that were made under a wrong date can be taken back after recovering" {
  var habit = new_habit(Rules { quota: 20 })
  meet(edit habit, span(0, 99))
  var twin = copy habit
  twin.tracker.advance(to: 100)

  habit.tracker.advance(to: 464)
  habit.book_time_off(TimeOff { first: 464, last: 465 })
  habit.change_goal(GoalChange { from: 464, quota: 30, pattern: [] })
  _ = habit.recover(today: 100)
  expect habit.tracker.scheduled(464) == Scheduled { quota: 30, kind: :time_off }

  habit.cancel_time_off(TimeOff { first: 464, last: 465 })
  habit.withdraw_goal_change(from: 464)
  expect habit == twin
}

fn Habit.make(edit self, call: Call) {
  now = @tracker.now
  match call {
    :step(:record(lateness, amount)) => @record(Activity { period: now - lateness, amount })
    :step(:advance(periods)) => @tracker.advance(to: now + periods)
    :step(:keep_up(periods)) => for period in now..=now + periods {
      today = @tracker.scheduled(period) else panic("the current period is open")
      @record(Activity { period, amount: today.quota })
      @tracker.advance(to: period + 1)
    }
    :revise(:book(lead, reach)) => @book_time_off(range_ahead(now, lead, reach))
    :revise(:cancel(lead, reach)) => @cancel_time_off(range_ahead(now, lead, reach))
    :revise(:change(lead, extra_quota, pattern)) =>
      @change_goal(GoalChange { from: now + lead, quota: 1 + extra_quota, pattern })
    :revise(:withdraw(lead)) => @withdraw_goal_change(from: now + lead)
  }
}

test "new settings give the tracker that would have had them all along" (
  small: SmallRules,
  settings: Settings,
  calls: List<Call>,
) {
  a = small.rules()
  b = SmallRules { ..small, settings }.rules()

  // The longer allowance takes every call that the shorter one does.
  (strict, lenient) = if a.allowance <= b.allowance { (a, b) } else { (b, a) }
  var habit = new_habit(strict), twin = new_habit(lenient)
  for call in calls {
    habit.make(call) catch _ { continue }
    twin.make(call)

    var rebuilt = copy habit
    rebuilt.rebuild(lenient, habit.tracker.now)
    expect rebuilt.tracker == twin.tracker
    rebuilt.rebuild(strict, habit.tracker.now)
    expect rebuilt.tracker == habit.tracker
  }
}

test "recovering gives the tracker that only ever saw the right date" (
  small: SmallRules,
  calls: List<Call>,
  elapsed: Few,
  error: Positive,
  reports: List<(Few, Few)>,
) {
  var habit = new_habit(small.rules())
  for call in calls {
    habit.make(call) catch _ { continue }
  }

  today = habit.tracker.now + elapsed
  var twin = copy habit
  twin.tracker.advance(to: today)
  habit.tracker.advance(to: today.saturating_add(error))

  // A report that's taken for a period that has really begun still counts.
  for (lateness, amount) in reports {
    activity = Activity { period: habit.tracker.now - lateness, amount }
    habit.record(activity) catch _ { continue }
    if activity.period <= today { twin.record(activity) }
  }

  _ = habit.recover(today)
  expect habit == twin
}

const readme: [u8] = embed "../README.md"
const this_file: [u8] = embed "readme.tests"

// The code that the README has under a heading, up to the next one.
fn examples_under(heading: Str) -> List<Text> {
  (_, rest) = readme.utf8_lossy().cut_text("\n## {heading}\n")
  section = (rest else return []).cut_text("\n## ").0
  section.split_text("```").filter_map(block => copy (try block.strip_prefix("stet\n")))
}

test "the README's examples are the ones that are tested here" {
  examples = examples_under(each("Keeping a log", "Changing the settings", "A wrong clock"))
  expect not examples.is_empty()
  for example in examples { expect this_file.contains(example) }
}
