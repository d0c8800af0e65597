// Changes of goal that start in the current period.

import streaks { Activity, Due, PeriodKind, Rules, Scheduled, Status, Tracker }
import ./helpers { goal, having_met, meet, off, saved_and_read, weekdays }

// Has a quota of 20, has met periods 0 to 2, and has recorded this much in period 3.
fn on_day_three(amount: Int) -> Tracker {
  var tracker = having_met([0, 1, 2], Rules { quota: 20 })
  tracker.advance(to: 3)
  tracker.record(Activity { period: 3, amount })
  tracker
}

test "a lower quota from today can be met by what's already recorded" {
  var tracker = on_day_three(12)
  tracker.change_goal(goal(from: 3, quota: 10))
  expect tracker.status() is Status { current: 4, needed: 0, .. }
  expect tracker.status().next_due == Due { period: 4, amount: 10, can_skip: false }
  expect tracker.rules.quota == 20
}

test "a higher quota from today asks only for the difference" {
  var tracker = on_day_three(12)
  tracker.change_goal(goal(from: 3, quota: 30))
  expect tracker.status() is Status { current: 3, needed: 18, .. }
  expect tracker.status().next_due == Due { period: 3, amount: 18, can_skip: false }
  tracker.record(Activity { period: 3, amount: 18 })
  expect tracker.status().current == 4
  expect tracker.status().next_due == Due { period: 4, amount: 30, can_skip: false }
}

test "a change from today leaves an earlier open period its own goal" {
  var tracker = having_met([0], Rules { quota: 20, allowance: 1 })
  tracker.advance(to: 2)
  tracker.change_goal(goal(from: 2, quota: 30))
  expect tracker.status().next_due == Due { period: 1, amount: 20, can_skip: false }

  before = copy tracker
  expect tracker.change_goal(goal(from: 1, quota: 5)) fails :already_begun(1, 2)
  expect tracker == before and tracker.scheduled(1)?.quota == 20

  tracker.record(Activity { period: 1, amount: 20 })
  expect tracker.status().current == 2
  expect tracker.status().next_due == Due { period: 2, amount: 30, can_skip: false }
}

test "a new pattern can make today rest" {
  var tracker = having_met([0, 1, 2, 3, 4], Rules { quota: 20 })
  tracker.advance(to: 5)
  tracker.change_goal(goal(from: 5, quota: 20, pattern: weekdays.pattern))
  expect tracker.scheduled(5)?.kind == :rest and tracker.status().needed == 0
  expect tracker.status().next_due == Due { period: 7, amount: 20, can_skip: false }
  meet(edit tracker, [7])
  expect tracker.status().current == 6
}

test "a second change from today replaces the first, and leaves time off and later changes" {
  var tracker = having_met([0], Rules { quota: 20 })
  tracker.change_goal(goal(from: 3, quota: 40))
  tracker.book_time_off(off(1, 1))
  tracker.advance(to: 1)
  tracker.change_goal(goal(from: 1, quota: 10))
  tracker.change_goal(goal(from: 1, quota: 15))
  expect tracker.scheduled(1) == Scheduled { quota: 15, kind: :time_off }
  expect tracker.status().next_due == Due { period: 2, amount: 15, can_skip: false }
  expect tracker.scheduled(3)?.quota == 40
  expect tracker.cancel_time_off(off(1, 1)) fails :already_begun(1, 1)
}

test "a change that has today met pays for the gap, and is saved" {
  var tracker = having_met([0, 1], Rules { quota: 20, skip_every: 2 })
  tracker.advance(to: 3)
  tracker.record(Activity { period: 3, amount: 10 })
  expect tracker.status() is Status { current: 2, skips: 1, gap: 1, .. }
  tracker.change_goal(goal(from: 3, quota: 10))
  expect tracker.status() is Status { current: 3, skips: 0, gap: 0, .. }
  expect tracker.status().next_due == Due { period: 4, amount: 10, can_skip: false }
  expect saved_and_read(tracker).status() == tracker.status()
}

test "what was over the old quota counts toward a higher one, after a save or from a log too" {
  history = [(0, 20), (1, 20), (2, 20), (3, 25), (3, 10)].map(((period, amount)) => Activity {
    period,
    amount,
  })

  var tracker = each(
    on_day_three(35),
    saved_and_read(on_day_three(35)),
    Tracker.from_history(Rules { quota: 20 }, history, now: 3),
  )

  tracker.change_goal(goal(from: 3, quota: 10))
  tracker.change_goal(goal(from: 3, quota: 35))
  expect tracker.status() is Status { current: 4, needed: 0, .. }
  expect tracker.scheduled(3)?.quota == 35
}

test "a quota that would take a met period out of the streak has to wait until the next" {
  var tracker = on_day_three(25)
  if each(false, true) { tracker.book_time_off(off(3, 3)) }

  before = copy tracker
  pattern: List<PeriodKind> = if each(false, true) { [:rest] } else { [] }
  expect tracker.change_goal(goal(from: 3, quota: 26, pattern)) fails :would_fall_short(3, 25, 26)
  expect tracker == before

  tracker.change_goal(goal(from: 4, quota: 26, pattern))
  expect tracker.status() is Status { current: 4, longest: 4, .. }
}

test "a quota that a met period would fall short of is refused for that reason" {
  var tracker = Tracker(Rules { quota: 20 }, now: 0)
  tracker.record(Activity { period: 0, amount: 25 })

  expect tracker.change_goal(goal(from: 0, quota: 30)) fails :would_fall_short(0, 25, 30)
  expect tracker.change_goal(goal(from: -1, quota: 30)) fails :already_begun(-1, 0)

  tracker.change_goal(goal(from: 0, quota: 25))
  expect tracker.status().current == 1
}

test "a lower quota that today has met can't be put back today" {
  var tracker = on_day_three(12)
  tracker.change_goal(goal(from: 3, quota: 10))
  expect tracker.change_goal(goal(from: 3, quota: 20)) fails :would_fall_short(3, 12, 20)
  expect tracker.status().current == 4
}

test "a met period pays for the gap only while today's pattern has it as work" {
  var tracker = having_met([0, 1, 2, 4], Rules { skip_every: 3 })
  tracker.change_goal(goal(from: 4, quota: 1, pattern: [:rest]))
  expect tracker.status() is Status { current: 4, skips: 1, gap: 1, .. }
  tracker.change_goal(goal(from: 4, quota: 1))
  expect tracker.status() is Status { current: 4, skips: 0, gap: 0, .. }
}

test "a change from today drops a goal that has only closed periods left" {
  var tracker = on_day_three(12), fresh = copy tracker
  tracker.change_goal(goal(from: 3, quota: 30))
  tracker.advance(to: 4)
  fresh.advance(to: 4)
  tracker.change_goal(goal(from: 4, quota: 10))
  fresh.change_goal(goal(from: 4, quota: 10))
  expect saved_and_read(tracker) == fresh
}

test "the highest quota can be met today, in the first period that there is or the last" {
  most = Int.max_value()
  now = each(Int.min_value(), most)
  var tracker = Tracker(Rules { allowance: each(0, 1, most) }, now)
  tracker.record(Activity { period: now, amount: most - 1 })
  expect tracker.change_goal(goal(from: now, quota: most)) fails reason
    and reason == :would_fall_short(now, most - 1, most)
  tracker.record(Activity { period: now, amount: most })
  tracker.change_goal(goal(from: now, quota: most))
  expect saved_and_read(tracker).status() is Status { current: 1, needed: 0, .. }
}
