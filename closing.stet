// How periods are added to the tally as they close.

part of streaks

// Adds the periods in from..to to a tally. It steps from one met period to the next, so a long
// silence costs no more than a short one.
fn close_periods(
  rules: Rules,
  schedule: Schedule,
  before: Tally,
  progress: Progress,
  from: Int,
  to: Int,
) -> Tally {
  require from <= to
  proved require is_sound(rules, before.standing())
  spec plan = schedule.plan(rules)
  spec all_met = met_in(progress, plan)
  claim result.standing() == replay(plan, before.standing(), all_met, to, from, to)

  var tally = before, next = from
  met = met_periods(rules, schedule, progress, from, to)
  for at, period in met {
    invariant from <= next <= to and next == if at == 0 { from } else { met[at - 1] + 1 }
    invariant tally.standing() == replay(plan, before.standing(), all_met, to, from, next)

    prove every other in met { other < next or other >= period }
    prove every other in all_met {
      if from <= other < to { met.has(other) }
    }

    proof quiet_stretch(plan, before.standing(), all_met, to, from, next, period)
    tally = tally.after_missed(rules, schedule.work_between(rules, next, period))
    tally = tally.after_met(rules, schedule.is_rest(rules, period))
    next = period + 1
  }

  // No met period is left, so the rest is one quiet stretch.
  prove every other in met { other < next }
  prove every other in all_met {
    if from <= other < to { met.has(other) }
  }

  proof quiet_stretch(plan, before.standing(), all_met, to, from, next, to)
  tally.after_missed(rules, schedule.work_between(rules, next, to))
}

// The periods in from..to that met their quotas, in order.
fn met_periods(
  rules: Rules,
  schedule: Schedule,
  progress: Progress,
  from: Int,
  to: Int,
) -> List<Int> {
  claim every period: Int {
    result.has(period)
      == (from <= period < to
        and total_in(progress, period) >= quota_in(schedule.plan(rules), period))
  }

  claim every i in 0..result.size {
    every j in 0..i { result[j] < result[i] }
  }

  progress.keys()
    .filter(period => from <= period < to and progress[period] >= schedule.quota(rules, period))
    .sorted()
}
