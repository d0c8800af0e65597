// The public calls that read and change a running tracker's schedule.

part of streaks

pub type TimeOff = bookings.TimeOff
pub type GoalChange = goals.GoalChange

// Time off wins over rest by the pattern.
pub type ScheduledKind = work | rest | time_off

// What the schedule says of a period. Rest and time off have a quota too, since they can be met.
pub data Scheduled is Json { quota: Positive, kind: ScheduledKind }

// Why a change to the schedule wasn't made.
pub type ScheduleRefusal =
  | backward(first: Int, last: Int)
  | too_late(period: Int, first_open: Int)
  | already_begun(period: Int, now: Int)
  | would_fall_short(period: Int, total: Int, quota: Int)

ScheduleRefusal is Shown {
  fn text(self) -> Text {
    match self {
      :backward(first, last) => "the range from {first} to {last} ends before it begins"
      :too_late(period, first_open) => "{Refusal.too_late(period, first_open)}"
      :already_begun(period, now) =>
        "period {period} has already begun, as the current period is {now}"
      :would_fall_short(period, total, quota) =>
        "period {period} is already met, and its total of {total} would fall short of a quota of "
          + "{quota}"
    }
  }
}

// What an open or future period asks for. Returns none for a closed one.
pub fn Tracker.scheduled(self, period: Int) -> Scheduled? {
  if period < @first_open() { return none }

  quota = @quota(period)
  if @schedule.time_off.has(period) { return Scheduled { quota, kind: :time_off } }
  Scheduled { quota, kind: if @is_rest(period) { :rest } else { :work } }
}

// Makes some open or future periods rest periods, whatever their pattern says. Their activity
// stays.
pub fn Tracker.book_time_off(edit self, range: TimeOff) fails ScheduleRefusal {
  claim succeeds == (@now - @rules.allowance <= range.first <= range.last)
  claim if fails :backward(first, last) { range.first == first > last == range.last }
  claim if fails :too_late(period, first_open) {
    period == range.first < first_open == @first_open()
  }

  claim never (fails :already_begun(_, _) | :would_fall_short(_, _, _))
  claim if fails { identical(self, old self) } else { @has_only_rescheduled(old self) }
  claim every plan: Plan, history: List<Activity> {
    if succeeds and (old self).follows(plan, history) { @follows(plan.booking(range), history) }
  } by {
    follows_new_plan(old self, self, plan, plan.booking(range), history)
  }

  refuse_backward(range)
  if range.first < @first_open() { fail :too_late(range.first, @first_open()) }

  @schedule.time_off.add(range)
}

// Has some future periods follow their pattern again, whichever of them were booked.
pub fn Tracker.cancel_time_off(edit self, range: TimeOff) fails ScheduleRefusal {
  claim succeeds == (@now < range.first <= range.last)
  claim if fails :backward(first, last) { range.first == first > last == range.last }
  claim if fails :already_begun(period, now) { period == range.first <= now == @now }
  claim never (fails :too_late(_, _) | :would_fall_short(_, _, _))
  claim if fails { identical(self, old self) } else { @has_only_rescheduled(old self) }
  claim every plan: Plan, history: List<Activity> {
    if succeeds and (old self).follows(plan, history) { @follows(plan.canceling(range), history) }
  } by {
    follows_new_plan(old self, self, plan, plan.canceling(range), history)
  }

  refuse_backward(range)
  if range.first <= @now { fail :already_begun(range.first, @now) }

  @schedule.time_off.remove(range)
}

// Sets the quota and the pattern from the current period or a future one, until the next change
// starts. It replaces any change for the same period. Once the current period is met, a quota that
// it falls short of is refused, since that would lower the streak.
pub fn Tracker.change_goal(edit self, change: GoalChange) fails ScheduleRefusal {
  spec total = total_in(old @open, old @now)
  spec would_fall_short = quota_in((old self).plan(), old @now) <= total < change.quota
  claim succeeds == (@now < change.from or (@now == change.from and not would_fall_short))
  claim (fails :already_begun(_, _)) == (change.from < @now)
  claim if fails reason {
    reason == :already_begun(change.from, @now)
      or reason == :would_fall_short(@now, total, change.quota)
  }

  claim if fails { identical(self, old self) } else { @has_only_rescheduled(old self) }
  claim every plan: Plan, history: List<Activity> {
    if succeeds and (old self).follows(plan, history) { @follows(plan.changing(change), history) }
  } by {
    // A change leaves the periods before its first alone.
    prove every period in Int.min_value()..change.from {
      ask_alike(plan, plan.changing(change), period)
    }

    follows_new_plan(old self, self, plan, plan.changing(change), history)
  }

  if change.from < @now { fail :already_begun(change.from, @now) }

  done = total_in(@open, @now)
  if change.from == @now and @quota(@now) <= done < change.quota {
    fail :would_fall_short(@now, done, change.quota)
  }

  @schedule.goals.put(change)

  // With no allowance, the goal that a change from today ends has only closed periods left.
  @schedule.goals.forget_before(@rules.first_open(@now))
}

// Takes back the change of goal that starts in a future period, if there is one. The goal before it
// then holds until the next change starts. A change that it had replaced doesn't come back.
pub fn Tracker.withdraw_goal_change(edit self, from: Int) fails ScheduleRefusal {
  claim succeeds == (@now < from)
  claim if fails reason { reason == :already_begun(from, @now) }
  claim if fails { identical(self, old self) } else { @has_only_rescheduled(old self) }
  claim every plan: Plan, history: List<Activity> {
    if succeeds and (old self).follows(plan, history) { @follows(plan.withdrawing(from), history) }
  } by {
    withdrawal_keeps_the_past(plan, from)
    withdrawals_agree((old self).plan(), plan, @first_open(), from)
    follows_new_plan(old self, self, plan, plan.withdrawing(from), history)
  }

  if from <= @now { fail :already_begun(from, @now) }

  @schedule.goals.remove(from)
}

fn refuse_backward(range: TimeOff) fails ScheduleRefusal {
  if range.last < range.first { fail :backward(range.first, range.last) }
}

// The rules, the current period, the closed periods' tally and the open ones' activity all stay.
internal spec fn Tracker.has_only_rescheduled(self, before: Tracker) -> Bool {
  @rules == before.rules
    and @now == before.now
    and @closed == before.closed
    and identical(@open, before.open)
}
