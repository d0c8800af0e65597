// Withdrawing a change of goal.

import bytes
import json
import streaks { Due, Rules, Scheduled, Status, Tracker }
import ./helpers { goal, meet, off, span, twenty }

test "a change that was withdrawn doesn't end a later one" {
  var tracker = Tracker(twenty, now: 0)
  tracker.change_goal(goal(from: 7, quota: 30))
  tracker.withdraw_goal_change(from: 7)
  tracker.change_goal(goal(from: 0, quota: 10))
  meet(edit tracker, span(0, 7), amount: 12)
  tracker.advance(to: 8)
  expect tracker.status().current == 8
  expect tracker.status().next_due == Due { period: 8, amount: 10, can_skip: false }
}

test "the goal before a withdrawn change holds, and one that it had replaced doesn't come back" {
  var tracker = Tracker(twenty, now: 0)
  tracker.change_goal(goal(from: 3, quota: 30))
  tracker.change_goal(goal(from: 5, quota: 40))
  tracker.change_goal(goal(from: 5, quota: 50, pattern: [:rest]))
  tracker.change_goal(goal(from: 9, quota: 60))
  tracker.book_time_off(off(6, 6))
  tracker.withdraw_goal_change(from: 5)
  expect tracker.scheduled(5) == Scheduled { quota: 30, kind: :work }
  expect tracker.scheduled(6) == Scheduled { quota: 30, kind: :time_off }
  expect tracker.scheduled(9) == Scheduled { quota: 60, kind: :work }

  before = copy tracker
  tracker.withdraw_goal_change(from: each(4, 5))
  expect tracker == before
}

test "a change can't be withdrawn once its period has begun" {
  var tracker = Tracker(Rules { ..twenty, allowance: 1 }, now: 0)
  tracker.change_goal(goal(from: 2, quota: 30))
  tracker.advance(to: 2)

  before = copy tracker
  expect tracker.withdraw_goal_change(from: 2) fails :already_begun(2, 2)
  expect tracker.withdraw_goal_change(from: 1) fails :already_begun(1, 2)
  expect tracker == before and tracker.scheduled(2)?.quota == 30
}

test "withdrawing a change keeps the streak and the skips, and a save has no trace of it" {
  var tracker = Tracker(Rules { ..twenty, skip_every: 2 }, now: 0)
  meet(edit tracker, [0, 1])
  unchanged = copy tracker
  tracker.change_goal(goal(from: 2, quota: 20, pattern: [:rest]))
  expect tracker.status().next_due is none

  tracker.withdraw_goal_change(from: 2)
  expect tracker.status() is Status { current: 2, skips: 1, .. }
  expect tracker.status().next_due == Due { period: 2, amount: 20, can_skip: true }
  expect json.encode(tracker) == json.encode(unchanged)
  expect bytes.encode(tracker) == bytes.encode(unchanged)
}

test "a change to the goal that already holds is still a change, until it's withdrawn" {
  var tracker = Tracker(twenty, now: 0)
  tracker.change_goal(goal(from: 7, quota: 20))
  tracker.change_goal(goal(from: 0, quota: 10))
  expect tracker.scheduled(7)?.quota == 20
  tracker.withdraw_goal_change(from: 7)
  expect tracker.scheduled(7)?.quota == 10
}

test "a change for the last period that there is can be withdrawn from the first" {
  first = Int.min_value()
  last = Int.max_value()
  fresh = Tracker(Rules { allowance: each(0, last) }, now: first)
  var tracker = copy fresh
  tracker.change_goal(goal(from: last, quota: last))
  expect tracker.withdraw_goal_change(from: first) fails :already_begun(_, _)
  tracker.withdraw_goal_change(from: last)
  expect tracker == fresh
}

test "after a save that has forgotten a goal, a withdrawal falls back on the one that holds" {
  var tracker = Tracker(twenty, now: 0)
  for (from, quota) in [(2, 30), (4, 40), (9, 50)] { tracker.change_goal(goal(from, quota)) }
  tracker.advance(to: 6)

  var back = each(
    json.decode_strict<Tracker>(json.encode(tracker)),
    bytes.try_decode<Tracker>(bytes.encode(tracker)) else panic("it reads back"),
  )

  back.withdraw_goal_change(from: 9)
  expect back.scheduled(9) == Scheduled { quota: 40, kind: :work }
}
