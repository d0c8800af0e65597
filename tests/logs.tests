// Building a tracker from a log that has a schedule.

import streaks { Activity, Refusal, Rules, ScheduleRefusal, Status, Tracker }
import ./helpers { goal, off }

test "a log can have time off and goals in the past" {
  history = List
    .filled_by(201, period => Activity { period, amount: if period < 200 { 20 } else { 25 } })
    .filter(activity => not (100 <= activity.period <= 109))
  tracker = Tracker.from_scheduled_history(
    Rules { quota: 20 },
    history,
    [off(100, 109)],
    [goal(from: 200, quota: 30)],
    now: 200,
  )
  expect tracker.status() is Status { current: 190, confirmed_longest: 190, needed: 5, .. }
}

test "of a log's two changes for one period, the later wins" {
  history = [0, 1, 2].map(period => Activity { period, amount: 2 })
  changes = [goal(from: 1, quota: 3), goal(from: 2, quota: 1), goal(from: 1, quota: 2)]
  expect Tracker.from_scheduled_history(Rules {}, history, [], changes, now: 3).status().current
    == 3
  expect Tracker.from_scheduled_history(Rules {}, history, [], changes.reversed(), now: 3)
      .status().current
    == 1
}

test "a log with a backward range or bad activity is refused" {
  history = [Activity { period: 4 }]
  expect Tracker.from_scheduled_history(
    Rules {},
    history,
    [off(0, 9), off(2, 1)],
    [],
    now: 3,
  ) fails ScheduleRefusal(:backward(2, 1))
  expect Tracker.from_scheduled_history(Rules {}, history, [off(0, 9)], [], now: 3) fails Refusal(
    :too_early(4, 3)
  )
}
