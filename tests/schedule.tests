import streaks {
  Activity, Due, GoalChange, PeriodKind, Refusal, Rules, ScheduleRefusal, Scheduled, Status,
  TimeOff, Tracker,
}
import ./helpers { goal, having_met, meet, off, saved_and_read, weekdays }

test "a streak carries on across time off" {
  var tracker = having_met([0, 1, 2, 3, 4], weekdays)
  tracker.book_time_off(off(7, 18))
  expect tracker.status().next_due?.period == 21
  expect tracker.scheduled(12)?.kind == :time_off
  expect tracker.scheduled(19)?.kind == :rest
  expect tracker.scheduled(21)?.kind == :work
  meet(edit tracker, [21], amount: 1)
  expect tracker.status().current == 6
}

test "a sick day can be booked late, within the allowance" {
  var unbooked = having_met([0, 1, 3], Rules { skip_every: 2, allowance: 1 })
  var tracker = copy unbooked
  tracker.book_time_off(off(2, 2))
  tracker.advance(to: 4)
  expect tracker.status() is Status { current: 3, skips: 1, gap: 0, .. }
  unbooked.advance(to: 4)
  expect unbooked.status().skips == 0

  before = copy tracker
  expect tracker.book_time_off(off(2, 5)) fails :too_late(2, 3)
  expect tracker.book_time_off(off(6, 5)) fails :backward(6, 5)
  expect tracker.book_time_off(off(2, 1)) fails :backward(2, 1)
  expect tracker == before
  expect tracker.scheduled(5)?.kind == :work
  expect tracker.scheduled(2) is none
}

test "a gap runs on across time off, even if that's met" {
  var tracker = having_met([0, 1], Rules { skip_every: 2 })
  tracker.advance(to: 3)
  tracker.book_time_off(off(3, 5))
  meet(edit tracker, [4], amount: 1)
  tracker.advance(to: 6)
  expect tracker.status() is Status { current: 3, skips: 1, gap: 1, .. }
  expect tracker.status().next_due == Due { period: 6, amount: 1, can_skip: false }

  var missed = copy tracker
  meet(edit tracker, [6], amount: 1)
  expect tracker.status() is Status { current: 4, skips: 1, gap: 0, .. }
  missed.advance(to: 7)
  expect missed.status() is Status { current: 0, longest: 3, skips: 1, gap: 0, .. }
}

test "booking a met period leaves the gap that it paid for to the next work period" {
  var tracker = having_met([0, 1, 2, 4], Rules { skip_every: 3 })
  expect tracker.status() is Status { current: 4, skips: 0, gap: 0, .. }
  tracker.book_time_off(off(4, 4))
  expect tracker.status() is Status { current: 4, skips: 1, gap: 1, .. }
  meet(edit tracker, [5], amount: 1)
  expect tracker.status() is Status { current: 5, skips: 0, gap: 0, .. }
}

test "a day off can save a streak that then spends the skip that the next one would have had" {
  rules = Rules { quota: 20, skip_every: 2 }
  expect having_met([0, 1, 4, 6, 7], rules).status().current == 3

  var tracker = Tracker(rules, now: 0)
  tracker.book_time_off(off(2, 2))
  meet(edit tracker, [0, 1, 4, 6, 7])
  expect tracker.status() is Status { current: 2, longest: 3, .. }
}

test "a met rest period can lead to a skip being spent on an earlier streak too" {
  rules = Rules { ..weekdays, skip_every: 5 }
  expect having_met([0, 1, 2, 3, 4, 15, 16, 18], rules).status().current == 3
  expect having_met([0, 1, 2, 3, 4, 12, 15, 16, 18], rules).status().current == 1
}

test "making rest of a met period joins the gaps on either side of it" {
  var worked = having_met([0, 2], Rules { quota: 20, skip_every: 1, max_skips: 1 })
  var rested = copy worked
  if each(false, true) {
    rested.book_time_off(off(2, 2))
  } else {
    rested.change_goal(goal(from: 2, quota: 20, pattern: [:work, :work, :rest]))
  }

  worked.advance(to: 4)
  expect worked.status().current == 2
  rested.advance(to: 4)
  expect rested.status() is Status { current: 0, skips: 1, .. }
}

test "part of a very long booking can be canceled, but only in the future" {
  far = 1_000_000_000_000_000
  var tracker = having_met([0])
  tracker.book_time_off(off(1, far))
  expect tracker.status().next_due?.period == far + 1
  tracker.cancel_time_off(off(5, 6))
  expect tracker.status().next_due?.period == 5
  expect tracker.scheduled(each(1, 4, 7))?.kind == :time_off

  before = copy tracker
  expect tracker.cancel_time_off(off(0, 3)) fails :already_begun(0, 0)
  expect tracker.cancel_time_off(off(3, 2)) fails :backward(3, 2)
  expect tracker == before

  meet(edit tracker, [5, 6, far + 1], amount: 1)
  expect tracker.status().current == 4
}

test "time off can cover every period that there is" {
  first = Int.min_value()
  last = Int.max_value()
  var tracker = Tracker(Rules { allowance: each(0, 1, last) }, now: first)
  meet(edit tracker, [first], amount: 1)
  tracker.book_time_off(off(first, last))
  expect tracker.status().next_due is none
  tracker.cancel_time_off(off(last, last))
  expect tracker.status().next_due?.period == last
  meet(edit tracker, [last], amount: 1)
  expect tracker.status() is Status { current: 2, next_due: none, .. }
}

test "time off is forgotten as it closes" {
  var tracker = Tracker(Rules { allowance: 1 }, now: 0)
  for week in 0..100 { tracker.book_time_off(off(7 * week, 7 * week + 4)) }
  tracker.advance(to: 696)

  var fresh = Tracker(tracker.rules, now: 696)
  fresh.book_time_off(off(695, 697))
  expect tracker == fresh
}

test "each period is judged by its own goal, even when it's reported late" {
  var tracker = having_met([0, 1, 2, 3], Rules { quota: 20, skip_every: 3, allowance: 1 })
  tracker.advance(to: 4)
  tracker.change_goal(goal(from: 5, quota: 30))
  tracker.advance(to: 5)
  tracker.record(Activity { period: 4, amount: 20 })
  tracker.record(Activity { period: 5, amount: 20 })
  expect tracker.status() is Status { current: 5, confirmed_longest: 4, skips: 1, needed: 10, .. }
  expect tracker.status().next_due == Due { period: 5, amount: 10, can_skip: true }
  expect tracker.scheduled(4)?.quota == 20 and tracker.scheduled(5)?.quota == 30

  tracker.record(Activity { period: 5, amount: 10 })
  expect tracker.status() is Status { current: 6, skips: 2, .. }
  expect tracker.status().next_due == Due { period: 6, amount: 30, can_skip: true }
}

test "goals can be changed in any order, and a second for a period replaces the first" {
  var tracker = having_met([0])
  tracker.change_goal(goal(from: 10, quota: 5, pattern: [:rest, :rest, :work]))
  tracker.change_goal(goal(from: 1, quota: 1, pattern: [:rest]))
  expect tracker.status().next_due == Due { period: 11, amount: 5, can_skip: false }
  tracker.book_time_off(off(11, 11))
  expect tracker.status().next_due == Due { period: 14, amount: 5, can_skip: false }
  tracker.change_goal(goal(from: 10, quota: 7))
  expect tracker.status().next_due == Due { period: 10, amount: 7, can_skip: false }
  expect tracker.scheduled(11) == Scheduled { quota: 7, kind: :time_off }

  before = copy tracker
  expect tracker.change_goal(goal(from: -1, quota: 1)) fails :already_begun(-1, 0)
  expect tracker == before
}

test "an unpaid gap and progress toward a skip carry over to a new goal" {
  var tracker = having_met([0, 1, 2], Rules { quota: 5, skip_every: 2 })
  tracker.change_goal(goal(from: 4, quota: 2))
  tracker.advance(to: 4)
  expect tracker.status() is Status { current: 3, skips: 1, gap: 1, needed: 2, .. }

  // This spends the skip, and earns another.
  tracker.record(Activity { period: 4, amount: 2 })
  expect tracker.status() is Status { current: 4, skips: 1, gap: 0, .. }
}

test "a goal that's far away is found across nothing but rest" {
  last = Int.max_value()
  var tracker = having_met([0], Rules { pattern: [:rest] })
  tracker.change_goal(goal(from: last, quota: 3, pattern: [:work, :rest]))
  expect tracker.status().next_due is none
  tracker.change_goal(goal(from: last, quota: 3))
  expect tracker.status().next_due?.period == last
  tracker.advance(to: last)
  expect tracker.status() is Status { current: 1, needed: 3, .. }
}

test "a goal is forgotten once its last period has closed" {
  var tracker = Tracker(Rules { allowance: 1 }, now: 0), fresh = copy tracker
  for from in 1..=100 { tracker.change_goal(goal(from, quota: from)) }
  for from in 99..=100 { fresh.change_goal(goal(from, quota: from)) }
  tracker.advance(to: 100)
  fresh.advance(to: 100)
  expect tracker == fresh and tracker.needed_in(99) == 99
}

// Has a quota of 20, has met periods 0 to 2, and has recorded this much in period 3.
fn on_day_three(amount: Int) -> Tracker {
  var tracker = having_met([0, 1, 2], Rules { quota: 20 })
  tracker.advance(to: 3)
  tracker.record(Activity { period: 3, amount })
  tracker
}

test "a lower quota from today can be met by what's already recorded" {
  var tracker = on_day_three(12)
  tracker.change_goal(goal(from: 3, quota: 10))
  expect tracker.status() is Status { current: 4, needed: 0, .. }
  expect tracker.status().next_due == Due { period: 4, amount: 10, can_skip: false }
  expect tracker.rules.quota == 20
}

test "a higher quota from today asks only for the difference" {
  var tracker = on_day_three(12)
  tracker.change_goal(goal(from: 3, quota: 30))
  expect tracker.status() is Status { current: 3, needed: 18, .. }
  expect tracker.status().next_due == Due { period: 3, amount: 18, can_skip: false }
  tracker.record(Activity { period: 3, amount: 18 })
  expect tracker.status().current == 4
  expect tracker.status().next_due == Due { period: 4, amount: 30, can_skip: false }
}

test "a change from today leaves an earlier open period its own goal" {
  var tracker = having_met([0], Rules { quota: 20, allowance: 1 })
  tracker.advance(to: 2)
  tracker.change_goal(goal(from: 2, quota: 30))
  expect tracker.status().next_due == Due { period: 1, amount: 20, can_skip: false }

  before = copy tracker
  expect tracker.change_goal(goal(from: 1, quota: 5)) fails :already_begun(1, 2)
  expect tracker == before and tracker.scheduled(1)?.quota == 20

  tracker.record(Activity { period: 1, amount: 20 })
  expect tracker.status().current == 2
  expect tracker.status().next_due == Due { period: 2, amount: 30, can_skip: false }
}

test "a new pattern can make today rest" {
  var tracker = having_met([0, 1, 2, 3, 4], Rules { quota: 20 })
  tracker.advance(to: 5)
  tracker.change_goal(goal(from: 5, quota: 20, pattern: weekdays.pattern))
  expect tracker.scheduled(5)?.kind == :rest and tracker.status().needed == 0
  expect tracker.status().next_due == Due { period: 7, amount: 20, can_skip: false }
  meet(edit tracker, [7])
  expect tracker.status().current == 6
}

test "a second change from today replaces the first, and leaves time off and later changes" {
  var tracker = having_met([0], Rules { quota: 20 })
  tracker.change_goal(goal(from: 3, quota: 40))
  tracker.book_time_off(off(1, 1))
  tracker.advance(to: 1)
  tracker.change_goal(goal(from: 1, quota: 10))
  tracker.change_goal(goal(from: 1, quota: 15))
  expect tracker.scheduled(1) == Scheduled { quota: 15, kind: :time_off }
  expect tracker.status().next_due == Due { period: 2, amount: 15, can_skip: false }
  expect tracker.scheduled(3)?.quota == 40
  expect tracker.cancel_time_off(off(1, 1)) fails :already_begun(1, 1)
}

test "a change that has today met pays for the gap, and is saved" {
  var tracker = having_met([0, 1], Rules { quota: 20, skip_every: 2 })
  tracker.advance(to: 3)
  tracker.record(Activity { period: 3, amount: 10 })
  expect tracker.status() is Status { current: 2, skips: 1, gap: 1, .. }
  tracker.change_goal(goal(from: 3, quota: 10))
  expect tracker.status() is Status { current: 3, skips: 0, gap: 0, .. }
  expect tracker.status().next_due == Due { period: 4, amount: 10, can_skip: false }
  expect saved_and_read(tracker).status() == tracker.status()
}

test "what was over the old quota counts toward a higher one, after a save or from a log too" {
  history = [(0, 20), (1, 20), (2, 20), (3, 25), (3, 10)].map(((period, amount)) => Activity {
    period,
    amount,
  })

  var tracker = each(
    on_day_three(35),
    saved_and_read(on_day_three(35)),
    Tracker.from_history(Rules { quota: 20 }, history, now: 3),
  )

  tracker.change_goal(goal(from: 3, quota: 10))
  tracker.change_goal(goal(from: 3, quota: 35))
  expect tracker.status() is Status { current: 4, needed: 0, .. }
  expect tracker.scheduled(3)?.quota == 35
}

test "a quota that would take a met period out of the streak has to wait until the next" {
  var tracker = on_day_three(25)
  if each(false, true) { tracker.book_time_off(off(3, 3)) }

  before = copy tracker
  pattern: List<PeriodKind> = if each(false, true) { [:rest] } else { [] }
  expect tracker.change_goal(goal(from: 3, quota: 26, pattern)) fails :would_fall_short(3, 25, 26)
  expect tracker == before

  tracker.change_goal(goal(from: 4, quota: 26, pattern))
  expect tracker.status() is Status { current: 4, longest: 4, .. }
}

test "a quota that a met period would fall short of is refused for that reason" {
  var tracker = Tracker(Rules { quota: 20 }, now: 0)
  tracker.record(Activity { period: 0, amount: 25 })

  expect tracker.change_goal(goal(from: 0, quota: 30)) fails :would_fall_short(0, 25, 30)
  expect tracker.change_goal(goal(from: -1, quota: 30)) fails :already_begun(-1, 0)

  tracker.change_goal(goal(from: 0, quota: 25))
  expect tracker.status().current == 1
}

test "a lower quota that today has met can't be put back today" {
  var tracker = on_day_three(12)
  tracker.change_goal(goal(from: 3, quota: 10))
  expect tracker.change_goal(goal(from: 3, quota: 20)) fails :would_fall_short(3, 12, 20)
  expect tracker.status().current == 4
}

test "a met period pays for the gap only while today's pattern has it as work" {
  var tracker = having_met([0, 1, 2, 4], Rules { skip_every: 3 })
  tracker.change_goal(goal(from: 4, quota: 1, pattern: [:rest]))
  expect tracker.status() is Status { current: 4, skips: 1, gap: 1, .. }
  tracker.change_goal(goal(from: 4, quota: 1))
  expect tracker.status() is Status { current: 4, skips: 0, gap: 0, .. }
}

test "a change from today drops a goal that has only closed periods left" {
  var tracker = on_day_three(12), fresh = copy tracker
  tracker.change_goal(goal(from: 3, quota: 30))
  tracker.advance(to: 4)
  fresh.advance(to: 4)
  tracker.change_goal(goal(from: 4, quota: 10))
  fresh.change_goal(goal(from: 4, quota: 10))
  expect saved_and_read(tracker) == fresh
}

test "the highest quota can be met today, in the first period that there is or the last" {
  most = Int.max_value()
  now = each(Int.min_value(), most)
  var tracker = Tracker(Rules { allowance: each(0, 1, most) }, now)
  tracker.record(Activity { period: now, amount: most - 1 })
  expect tracker.change_goal(goal(from: now, quota: most)) fails reason
    and reason == :would_fall_short(now, most - 1, most)
  tracker.record(Activity { period: now, amount: most })
  tracker.change_goal(goal(from: now, quota: most))
  expect saved_and_read(tracker).status() is Status { current: 1, needed: 0, .. }
}

test "a log can have time off and goals in the past" {
  history = List
    .filled_by(201, period => Activity { period, amount: if period < 200 { 20 } else { 25 } })
    .filter(activity => not (100 <= activity.period <= 109))
  tracker = Tracker.from_scheduled_history(
    Rules { quota: 20 },
    history,
    [off(100, 109)],
    [goal(from: 200, quota: 30)],
    now: 200,
  )
  expect tracker.status() is Status { current: 190, confirmed_longest: 190, needed: 5, .. }
}

test "of a log's two changes for one period, the later wins" {
  history = [0, 1, 2].map(period => Activity { period, amount: 2 })
  changes = [goal(from: 1, quota: 3), goal(from: 2, quota: 1), goal(from: 1, quota: 2)]
  expect Tracker.from_scheduled_history(Rules {}, history, [], changes, now: 3).status().current
    == 3
  expect Tracker.from_scheduled_history(Rules {}, history, [], changes.reversed(), now: 3)
      .status().current
    == 1
}

test "a log with a backward range or bad activity is refused" {
  history = [Activity { period: 4 }]
  expect Tracker.from_scheduled_history(
    Rules {},
    history,
    [off(0, 9), off(2, 1)],
    [],
    now: 3,
  ) fails ScheduleRefusal(:backward(2, 1))
  expect Tracker.from_scheduled_history(Rules {}, history, [off(0, 9)], [], now: 3) fails Refusal(
    :too_early(4, 3)
  )
}

test "a schedule's refusals read as sentences" {
  expect "{ScheduleRefusal.backward(6, 5)}" == "the range from 6 to 5 ends before it begins"
  expect "{ScheduleRefusal.too_late(2, 3)}"
    == "period 2 is closed, as the allowance reaches back only to 3"
  expect "{ScheduleRefusal.already_begun(3, 4)}"
    == "period 3 has already begun, as the current period is 4"
  expect "{ScheduleRefusal.would_fall_short(0, 25, 30)}"
    == "period 0 is already met, and its total of 25 would fall short of a quota of 30"
}
