// Booking and canceling time off, and the ways in which rest can leave a shorter streak.

import streaks { Activity, Due, Rules, Status, Tracker }
import ./helpers { goal, having_met, meet, off, span, twenty, weekdays }

test "a streak carries on across time off" {
  var tracker = having_met([0, 1, 2, 3, 4], weekdays)
  tracker.book_time_off(off(7, 18))
  expect tracker.status().next_due?.period == 21
  expect tracker.scheduled(12)?.kind == :time_off
  expect tracker.scheduled(19)?.kind == :rest
  expect tracker.scheduled(21)?.kind == :work
  meet(edit tracker, [21], amount: 1)
  expect tracker.status().current == 6
}

test "a sick day can be booked late, within the allowance" {
  var unbooked = having_met([0, 1, 3], Rules { skip_every: 2, allowance: 1 })
  var tracker = copy unbooked
  tracker.book_time_off(off(2, 2))
  tracker.advance(to: 4)
  expect tracker.status() is Status { current: 3, skips: 1, gap: 0, .. }
  unbooked.advance(to: 4)
  expect unbooked.status().skips == 0

  before = copy tracker
  expect tracker.book_time_off(off(2, 5)) fails :too_late(2, 3)
  expect tracker.book_time_off(off(6, 5)) fails :backward(6, 5)
  expect tracker.book_time_off(off(2, 1)) fails :backward(2, 1)
  expect tracker == before
  expect tracker.scheduled(5)?.kind == :work
  expect tracker.scheduled(2) is none
}

test "a gap runs on across time off, even if that's met" {
  var tracker = having_met([0, 1], Rules { skip_every: 2 })
  tracker.advance(to: 3)
  tracker.book_time_off(off(3, 5))
  meet(edit tracker, [4], amount: 1)
  tracker.advance(to: 6)
  expect tracker.status() is Status { current: 3, skips: 1, gap: 1, .. }
  expect tracker.status().next_due == Due { period: 6, amount: 1, can_skip: false }

  var missed = copy tracker
  meet(edit tracker, [6], amount: 1)
  expect tracker.status() is Status { current: 4, skips: 1, gap: 0, .. }
  missed.advance(to: 7)
  expect missed.status() is Status { current: 0, longest: 3, skips: 1, gap: 0, .. }
}

test "booking a met period leaves the gap that it paid for to the next work period" {
  var tracker = having_met([0, 1, 2, 4], Rules { skip_every: 3 })
  expect tracker.status() is Status { current: 4, skips: 0, gap: 0, .. }
  tracker.book_time_off(off(4, 4))
  expect tracker.status() is Status { current: 4, skips: 1, gap: 1, .. }
  meet(edit tracker, [5], amount: 1)
  expect tracker.status() is Status { current: 5, skips: 0, gap: 0, .. }
}

test "a day off can save a streak that then spends the skip that the next one would have had" {
  rules = Rules { quota: 20, skip_every: 2 }
  expect having_met([0, 1, 4, 6, 7], rules).status().current == 3

  var tracker = Tracker(rules, now: 0)
  tracker.book_time_off(off(2, 2))
  meet(edit tracker, [0, 1, 4, 6, 7])
  expect tracker.status() is Status { current: 2, longest: 3, .. }
}

test "a met rest period can lead to a skip being spent on an earlier streak too" {
  rules = Rules { ..weekdays, skip_every: 5 }
  expect having_met([0, 1, 2, 3, 4, 15, 16, 18], rules).status().current == 3
  expect having_met([0, 1, 2, 3, 4, 12, 15, 16, 18], rules).status().current == 1
}

test "making rest of a met period joins the gaps on either side of it" {
  var worked = having_met([0, 2], Rules { quota: 20, skip_every: 1, max_skips: 1 })
  var rested = copy worked
  if each(false, true) {
    rested.book_time_off(off(2, 2))
  } else {
    rested.change_goal(goal(from: 2, quota: 20, pattern: [:work, :work, :rest]))
  }

  worked.advance(to: 4)
  expect worked.status().current == 2
  rested.advance(to: 4)
  expect rested.status() is Status { current: 0, skips: 1, .. }
}

test "part of a very long booking can be canceled, but only in the future" {
  far = 1_000_000_000_000_000
  var tracker = having_met([0])
  tracker.book_time_off(off(1, far))
  expect tracker.status().next_due?.period == far + 1
  tracker.cancel_time_off(off(5, 6))
  expect tracker.status().next_due?.period == 5
  expect tracker.scheduled(each(1, 4, 7))?.kind == :time_off

  before = copy tracker
  expect tracker.cancel_time_off(off(0, 3)) fails :already_begun(0, 0)
  expect tracker.cancel_time_off(off(3, 2)) fails :backward(3, 2)
  expect tracker == before

  meet(edit tracker, [5, 6, far + 1], amount: 1)
  expect tracker.status().current == 4
}

test "time off can cover every period that there is" {
  first = Int.min_value()
  last = Int.max_value()
  var tracker = Tracker(Rules { allowance: each(0, 1, last) }, now: first)
  meet(edit tracker, [first], amount: 1)
  tracker.book_time_off(off(first, last))
  expect tracker.status().next_due is none
  tracker.cancel_time_off(off(last, last))
  expect tracker.status().next_due?.period == last
  meet(edit tracker, [last], amount: 1)
  expect tracker.status() is Status { current: 2, next_due: none, .. }
}

test "time off is forgotten as it closes" {
  var tracker = Tracker(Rules { allowance: 1 }, now: 0)
  for week in 0..100 { tracker.book_time_off(off(7 * week, 7 * week + 4)) }
  tracker.advance(to: 696)

  var fresh = Tracker(tracker.rules, now: 696)
  fresh.book_time_off(off(695, 697))
  expect tracker == fresh
}

test "booking off the periods before a new tracker's first lets its skips show" {
  var tracker = having_met(span(0, 3), Rules { ..twenty, skip_every: 2, allowance: 7 })
  expect tracker.status() is Status { current: 4, skips: 0, .. }
  tracker.book_time_off(off(-4, -1))
  expect tracker.status() is Status { current: 4, skips: 2, .. }
}

test "time off needs nothing, but is met only by its goal's quota" {
  var tracker = having_met([0], twenty)
  tracker.change_goal(goal(from: 1, quota: 30))
  tracker.book_time_off(off(1, 1))
  tracker.advance(to: 1)
  tracker.record(Activity { period: 1, amount: 20 })
  expect tracker.status() is Status { current: 1, needed: 0, .. }
  tracker.record(Activity { period: 1, amount: 10 })
  expect tracker.status().current == 2
  expect tracker.status().next_due == Due { period: 2, amount: 30, can_skip: false }
}
