// Changes of goal that start in a future period.

import streaks { Activity, Due, Rules, Scheduled, Status, Tracker }
import ./helpers { goal, having_met, off }

test "each period is judged by its own goal, even when it's reported late" {
  var tracker = having_met([0, 1, 2, 3], Rules { quota: 20, skip_every: 3, allowance: 1 })
  tracker.advance(to: 4)
  tracker.change_goal(goal(from: 5, quota: 30))
  tracker.advance(to: 5)
  tracker.record(Activity { period: 4, amount: 20 })
  tracker.record(Activity { period: 5, amount: 20 })
  expect tracker.status() is Status { current: 5, confirmed_longest: 4, skips: 1, needed: 10, .. }
  expect tracker.status().next_due == Due { period: 5, amount: 10, can_skip: true }
  expect tracker.scheduled(4)?.quota == 20 and tracker.scheduled(5)?.quota == 30

  tracker.record(Activity { period: 5, amount: 10 })
  expect tracker.status() is Status { current: 6, skips: 2, .. }
  expect tracker.status().next_due == Due { period: 6, amount: 30, can_skip: true }
}

test "goals can be changed in any order, and a second for a period replaces the first" {
  var tracker = having_met([0])
  tracker.change_goal(goal(from: 10, quota: 5, pattern: [:rest, :rest, :work]))
  tracker.change_goal(goal(from: 1, quota: 1, pattern: [:rest]))
  expect tracker.status().next_due == Due { period: 11, amount: 5, can_skip: false }
  tracker.book_time_off(off(11, 11))
  expect tracker.status().next_due == Due { period: 14, amount: 5, can_skip: false }
  tracker.change_goal(goal(from: 10, quota: 7))
  expect tracker.status().next_due == Due { period: 10, amount: 7, can_skip: false }
  expect tracker.scheduled(11) == Scheduled { quota: 7, kind: :time_off }

  before = copy tracker
  expect tracker.change_goal(goal(from: -1, quota: 1)) fails :already_begun(-1, 0)
  expect tracker == before
}

test "an unpaid gap and progress toward a skip carry over to a new goal" {
  var tracker = having_met([0, 1, 2], Rules { quota: 5, skip_every: 2 })
  tracker.change_goal(goal(from: 4, quota: 2))
  tracker.advance(to: 4)
  expect tracker.status() is Status { current: 3, skips: 1, gap: 1, needed: 2, .. }

  // This spends the skip, and earns another.
  tracker.record(Activity { period: 4, amount: 2 })
  expect tracker.status() is Status { current: 4, skips: 1, gap: 0, .. }
}

test "a goal that's far away is found across nothing but rest" {
  last = Int.max_value()
  var tracker = having_met([0], Rules { pattern: [:rest] })
  tracker.change_goal(goal(from: last, quota: 3, pattern: [:work, :rest]))
  expect tracker.status().next_due is none
  tracker.change_goal(goal(from: last, quota: 3))
  expect tracker.status().next_due?.period == last
  tracker.advance(to: last)
  expect tracker.status() is Status { current: 1, needed: 3, .. }
}

test "a goal is forgotten once its last period has closed" {
  var tracker = Tracker(Rules { allowance: 1 }, now: 0), fresh = copy tracker
  for from in 1..=100 { tracker.change_goal(goal(from, quota: from)) }
  for from in 99..=100 { fresh.change_goal(goal(from, quota: from)) }
  tracker.advance(to: 100)
  fresh.advance(to: 100)
  expect tracker == fresh and tracker.needed_in(99) == 99
}
