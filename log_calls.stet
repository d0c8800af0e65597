// The public calls that build a tracker from a log.

part of streaks

// Builds a tracker from a log in any order, as if each activity had been reported on time. Nothing
// in it is too late, so log only what `record` has taken. To keep time off and changes of goal, use
// `from_scheduled_history`.
pub fn Tracker.from_history(take rules: Rules, history: [Activity], now: Int) -> Tracker
    fails Refusal {
  claim fails == history.any(activity => activity.amount < 0 or activity.period > now)
  claim if fails reason { is_fault_in(history, now, reason) }
  claim if succeeds {
    result.follows(plan_of(old rules, [], []), history)
      and result.rules == old rules
      and result.now == now
  }

  Tracker.from_log(rules, Schedule {}, history, now)
}

// Builds a tracker as `from_history` does, with time off and changes of goal for any periods, past
// ones too. Of two changes for one period, the later in the list wins. Leave out time off that was
// canceled, and changes that were withdrawn along with any that they had replaced.
pub fn Tracker.from_scheduled_history(
  take rules: Rules,
  history: [Activity],
  time_off: [TimeOff],
  goal_changes: [GoalChange],
  now: Int,
) -> Tracker fails Refusal | ScheduleRefusal {
  claim fails
    == (time_off.any(range => range.last < range.first)
      or history.any(activity => activity.amount < 0 or activity.period > now))
  claim if fails ScheduleRefusal(reason) {
    reason is :backward(first, last) and last < first and time_off.has(TimeOff { first, last })
  }

  claim if fails Refusal(reason) { is_fault_in(history, now, reason) }
  claim if succeeds {
    result.follows(plan_of(old rules, time_off, goal_changes), history)
      and result.rules == old rules
      and result.now == now
  }

  for range in time_off { refuse_backward(range) }
  schedule = Schedule { time_off: Bookings.from_log(time_off), goals: Goals.from_log(goal_changes) }
  spec sorted = schedule.plan(rules)
  spec given = plan_of(rules, time_off, goal_changes)
  prove agree_from(sorted, given, Int.min_value())
  tracker = Tracker.from_log(rules, schedule, history, now)
  proof follows_new_plan(tracker, tracker, sorted, given, history)
  tracker
}

fn Tracker.from_log(
  take rules: Rules,
  take schedule: Schedule,
  history: [Activity],
  now: Int,
) -> Tracker fails Refusal {
  spec whole = (old schedule).plan(old rules)
  claim fails == history.any(activity => activity.amount < 0 or activity.period > now)
  claim if fails reason { is_fault_in(history, now, reason) }
  claim if succeeds {
    result.follows(whole, history) and result.rules == old rules and result.now == now
  }

  var progress = Progress()
  for at, activity in history {
    invariant sums_up(progress, schedule.plan(rules), history[..at], now, from: Int.min_value())
    invariant every period, _ in progress { period <= now }

    refuse_impossible(activity, now)
    add_progress(edit progress, activity, total_cap(rules, schedule, now, activity.period))
  }

  first_open = rules.first_open(now)
  closed = close_periods(rules, schedule, Tally {}, progress, Int.min_value(), first_open)
  proof totals_carry_on(whole, whole, history, progress, now, now, Int.min_value(), first_open)
  progress.retain((period, _) => period >= first_open)
  schedule.forget_before(first_open)
  prove agree_from(schedule.plan(rules), whole, first_open)
  prove every period, total in progress {
    first_open <= period <= now and total <= cap_in(whole, now, period)
  }

  Tracker { rules, now, closed, open: progress, schedule }
}

// The reason is true of some activity in the log. Nothing in a log is too late.
spec fn is_fault_in(history: [Activity], now: Int, reason: Refusal) -> Bool {
  match reason {
    :negative_amount(amount) => amount < 0 and history.any(activity => activity.amount == amount)
    :too_early(period, current) =>
      period > current == now and history.any(activity => activity.period == period)
    :too_late(_, _) => false
  }
}
