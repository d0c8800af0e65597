// How much of each period's activity a tracker keeps.

part of streaks

// The total for each period that has activity, up to its `cap_in`.
type Progress = Map<Int, NonNegative>

// The current period keeps its whole total, since its quota can still be raised as far as an Int
// goes. A past period's total stops at its quota, which is fixed, so more would change nothing.
spec fn cap_in(plan: Plan, now: Int, period: Int) -> Int {
  if period < now { quota_in(plan, period) } else { Int.max_value() }
}

fn total_cap(rules: Rules, schedule: Schedule, now: Int, period: Int) -> Positive {
  claim result == cap_in(schedule.plan(rules), now, period)

  if period < now { schedule.quota(rules, period) } else { Int.max_value() }
}

fn total_in(progress: Progress, period: Int) -> NonNegative { progress.get(period) else 0 }

fn add_progress(edit progress: Progress, activity: Activity, cap: Positive) {
  require activity.amount >= 0

  total = total_in(progress, activity.period)
  progress[activity.period] = total + min(activity.amount, cap - total)
}
