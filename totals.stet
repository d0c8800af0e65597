// How much of each period's activity a tracker keeps.

part of streaks

// The total for each period that has activity. A total stops at the highest quota that its period
// could have, since more would change nothing. So it can't overflow.
type Progress = Map<Int, NonNegative>

fn total_in(progress: Progress, period: Int) -> NonNegative { progress.get(period) else 0 }

// A past period's quota is fixed, but the current one's can still be changed to anything.
fn highest_quota(rules: Rules, schedule: Schedule, now: Int, period: Int) -> Positive {
  if period < now { schedule.quota(rules, period) } else { Int.max_value() }
}

fn add_progress(edit progress: Progress, activity: Activity, most: Positive) {
  require activity.amount >= 0

  total = total_in(progress, activity.period)
  progress[activity.period] = total + min(activity.amount, most - total)
}
