// Waiting and reporting are safe while a period is open, and so rest costs nothing.

part of proved

// Time costs nothing unless a work period closes short. Open periods and rest periods, however
// many, leave the streak, the record and the skips as they were.
pub fn waiting_is_safe(run: Run, to: Int) -> ProofOnly<Bool> {
  claim result

  Run { tracker, taken, .. } = run
  spec plan: Plan = run.plan
  var later = copy tracker
  later.advance(to) catch _ { return proof_only(to < tracker.now) }
  before = tracker.status()
  after = later.status()
  spec first_open = first_open_at(plan.rules, tracker.now)
  spec first_open_later = first_open_at(plan.rules, to)
  spec is_nothing_missed = every period in first_open..first_open_later {
    needed_by(plan, taken, period) == 0
  }

  proof status_is_right(tracker, plan, taken)
  proof status_is_right(later, plan, taken)
  prove if is_nothing_missed { after.standing() == before.standing() } by {
    met = met_by(plan, taken)
    replays_agree(plan, blank(), met, first_open, met, first_open_later, Int.min_value(), to + 1)
    idle_stretch(plan, blank(), met, first_open, Int.min_value(), tracker.now + 1, to + 1)

    // The skips are counted as far as before, or further only by periods with no activity.
    settled = settled_until(plan, taken, tracker.now)
    settled_later = settled_until(plan, taken, to)
    replays_agree(
      plan,
      blank(),
      met,
      first_open,
      met,
      first_open_later,
      Int.min_value(),
      settled_later,
    )
    idle_stretch(plan, blank(), met, first_open, Int.min_value(), settled, settled_later)
  }

  proof_only(if is_nothing_missed { after.standing() == before.standing() } else { true })
}

// Rest is never due, and it costs nothing when it closes, however much of it there is.
pub fn rest_is_never_a_miss(run: Run, to: Int) -> ProofOnly<Bool> {
  claim result

  Run { tracker, taken, .. } = run
  var later = copy tracker
  later.advance(to) catch _ { return proof_only(to < tracker.now) }
  before = tracker.status()
  after = later.status()
  spec is_rest_due = before.next_due is some(due) and is_rest_or_off(run.plan, due.period)
  spec is_all_rest = every period in tracker.first_open()..later.first_open() {
    is_rest_or_off(run.plan, period)
  }

  proof next_due_is_right(tracker, run.plan, taken)
  prove every period: Int {
    if is_off(run.plan.leave, period) { rests_in(run.plan, period) }
  }

  _ = waiting_is_safe(run, to)
  proof_only(
    not is_rest_due and if is_all_rest { after.standing() == before.standing() } else { true }
  )
}

// Reporting activity never sets the streak or the record back. It spends skips only on a whole gap,
// and for a rest period it neither spends a skip nor pays for a miss.
pub fn reporting_is_safe(run: Run, activity: Activity) -> ProofOnly<Bool> {
  claim result

  Run { tracker, taken, .. } = run
  spec plan: Plan = run.plan
  var later = copy tracker
  later.record(activity) catch _ { return proof_only(later == tracker) }
  before = tracker.status()
  after = later.status()
  spec now = tracker.now
  spec history = taken + [activity]
  spec is_safe = after.current >= before.current
    and after.longest >= before.longest
    and after.confirmed_longest == before.confirmed_longest
    and (after.gap == before.gap or (after.gap == 0 and not rests_in(plan, activity.period)))
    and if after.skips < before.skips {
      not rests_in(plan, activity.period)
        and paid_for_whole_gap(before, after, misses: before.gap)
        and has_gap_ended(plan, history, now)
    } else {
      true
    }

  proof status_is_right(tracker, plan, taken)
  proof status_is_right(later, plan, history)
  prove is_safe by {
    met = met_by(plan, taken)
    more = met_by(plan, history)
    first_open = first_open_at(plan.rules, now)
    dawn = Int.min_value()
    settled = settled_until(plan, taken, now)
    settled_later = settled_until(plan, history, now)
    prove every period: Int {
      total_of(history, period)
        == total_of(taken, period) + if period == activity.period { activity.amount } else { 0 }
    }

    if met.has(activity.period) or not more.has(activity.period) {
      prove settled_later == settled
      replays_agree(plan, blank(), met, first_open, more, first_open, dawn, now + 1)
      replays_agree(plan, blank(), met, first_open, more, first_open, dawn, settled)
    } else {
      // The period is newly met. It can only release the gap's skips if it was the first short one.
      one_more_met(plan, met, more, activity.period, first_open, dawn, now + 1)
      open_periods_cost_only_the_gap(plan, met, first_open, dawn, settled, now + 1)
      if activity.period < settled {
        prove settled_later == settled
        one_more_met(plan, met, more, activity.period, first_open, dawn, settled)
      } else {
        prove if activity.period > settled {
          settled_later == settled
        } else {
          settled_later > settled
        }

        replays_agree(plan, blank(), met, first_open, more, first_open, dawn, settled)
        open_periods_cost_only_the_gap(plan, more, first_open, dawn, settled, settled_later)
      }
    }
  }

  proof_only(is_safe)
}

// Activity in a rest period spends no skip, and pays for no miss.
pub fn rest_spends_no_skip(run: Run, activity: Activity) -> ProofOnly<Bool> {
  claim result

  var later = copy run.tracker
  later.record(activity) catch _ { return proof_only(true) }
  before = run.tracker.status()
  after = later.status()
  spec is_free = after.skips >= before.skips and after.gap == before.gap

  prove if is_off(run.plan.leave, activity.period) { rests_in(run.plan, activity.period) }
  _ = reporting_is_safe(run, activity)
  proof_only(if is_rest_or_off(run.plan, activity.period) { is_free } else { true })
}

// Wherever a rest period comes in a history, open or closed and met or not, the streak and the
// skips after it are at least what they were before it, and the gap is the same. So this also
// covers one that a lower quota met, or that came from a log.
pub proof fn rest_takes_nothing(run: Run, period: Int) {
  require is_rest_or_off(run.plan, period)

  spec before = standing_before(run.plan, run.taken, run.tracker.now, period)
  spec after = standing_before(run.plan, run.taken, run.tracker.now, period + 1)
  claim after.streak >= before.streak and after.skips >= before.skips and after.gap == before.gap
}
