// The package's promises about whole runs of calls. This file is only here for its proofs, and the
// package's users can't import it.

import ./definition {
  blank, count_met, is_due, met_by, needed_by, rests_in, settled_until, standing_before, total_of,
  work_count,
}
import ./lemmas {
  closing_is_harmless, idle_stretch, misses_stay_in_the_gap, one_more_met, open_periods_add_alike,
  open_periods_add_those_met, open_periods_cost_only_the_gap, replays_agree,
}
import ./streaks { Activity, Refusal, Rules, Status, Tracker, next_due_is_right, status_is_right }

pub type Call = record(Activity) | advance(Int)

// A tracker, and the activity that it took. The functions that return one show that it may be any
// tracker that's new or built from a log, after any calls.
pub type Run { tracker: Tracker, taken: List<Activity> }
  claim @tracker.follows(@taken)

pub fn Run.new(rules: Rules, now: Int) -> Run { Run { tracker: Tracker(rules, now), taken: [] } }

pub fn Run.from_history(rules: Rules, history: [Activity], now: Int) -> Run fails Refusal {
  Run { tracker: Tracker.from_history(rules, history, now), taken: history }
}

// Makes any calls, and carries on after those that are refused.
pub fn Run.after(take self, calls: [Call]) -> Run {
  claim result.tracker.rules == old @tracker.rules

  var tracker = @tracker, taken = @taken
  for call in calls {
    // Whatever the call, the tracker stands for exactly the activity that it has taken.
    invariant tracker.follows(taken) and tracker.rules == old @tracker.rules

    match call {
      :record(activity) => {
        tracker.record(activity) catch _ { continue }
        taken.push(activity)
      }
      :advance(to) => tracker.advance(to) catch _ { continue }
    }
  }

  Run { tracker, taken }
}

// Two runs with the same rules that took the same amounts for each period, and have reached the
// same period, report the same status, in every field. It doesn't matter when the amounts came, in
// what order, or in how many pieces.
pub fn late_is_as_good_as_timely(timely: Run, late: Run) -> ProofOnly<Bool> {
  claim result

  spec rules = timely.tracker.rules
  now = timely.tracker.now
  a = timely.tracker.status()
  b = late.tracker.status()
  spec is_same_activity = late.tracker.rules == rules
    and late.tracker.now == now
    and every period: Int {
      total_of(timely.taken, period) == total_of(late.taken, period)
    }

  proof status_is_right(timely.tracker, timely.taken)
  proof status_is_right(late.tracker, late.taken)
  proof next_due_is_right(timely.tracker, timely.taken)
  proof next_due_is_right(late.tracker, late.taken)
  prove if is_same_activity { a == b } by {
    same_totals(rules, timely.taken, late.taken, now, settled_until(rules, late.taken, now))
    same_totals(rules, timely.taken, late.taken, now, now + 1)
    same_totals(rules, timely.taken, late.taken, now, now - rules.allowance)

    // What's due in either run is due in the other, so they pick the same first one.
    if a.next_due is some(due) {
      same_totals(rules, timely.taken, late.taken, now, due.period)
      prove is_due(rules, late.taken, now, due.period)
    }

    if b.next_due is some(due) {
      same_totals(rules, timely.taken, late.taken, now, due.period)
      prove is_due(rules, timely.taken, now, due.period)
    }
  }

  proof_only(if is_same_activity { a == b } else { true })
}

// Time costs nothing unless a work period closes short. Open periods and rest periods, however
// many, leave the streak, the record and the skips as they were.
pub fn waiting_is_safe(run: Run, to: Int) -> ProofOnly<Bool> {
  claim result

  Run { tracker, taken } = run
  spec rules = tracker.rules
  var later = copy tracker
  later.advance(to) catch _ { return proof_only(to < tracker.now) }
  before = tracker.status()
  after = later.status()
  spec edge = tracker.now - rules.allowance
  spec is_nothing_missed = every period in edge..to - rules.allowance {
    needed_by(rules, taken, period) == 0
  }

  proof status_is_right(tracker, taken)
  proof status_is_right(later, taken)
  prove if is_nothing_missed { after.standing() == before.standing() } by {
    met = met_by(rules, taken)
    replays_agree(rules, blank(), met, edge, met, to - rules.allowance, Int.min_value(), to + 1)
    idle_stretch(rules, blank(), met, edge, Int.min_value(), tracker.now + 1, to + 1)

    // The skips are counted as far as before, or further only by periods with no activity.
    settled = settled_until(rules, taken, tracker.now)
    settled_later = settled_until(rules, taken, to)
    replays_agree(
      rules,
      blank(),
      met,
      edge,
      met,
      to - rules.allowance,
      Int.min_value(),
      settled_later,
    )
    idle_stretch(rules, blank(), met, edge, Int.min_value(), settled, settled_later)
  }

  proof_only(if is_nothing_missed { after.standing() == before.standing() } else { true })
}

// `next_due` can be relied on. With no more activity, the streak is whole for as long as the due
// period is open, and it's still whole when that closes if, and only if, `can_skip` said so.
pub fn a_day_off_goes_as_promised(run: Run, to: Int) -> ProofOnly<Bool> {
  claim result

  Run { tracker, taken } = run
  spec rules = tracker.rules
  before = tracker.status()
  due = before.next_due else return proof_only(true)
  var later = copy tracker
  later.advance(to) catch _ { return proof_only(to < tracker.now) }
  after = later.status()
  spec first_open = to - rules.allowance
  spec is_kept = if first_open <= due.period {
    after.current == before.current
  } else if first_open == due.period + 1 {
    due.can_skip == (before.current > 0 and after.current == before.current)
  } else {
    true
  }

  proof status_is_right(tracker, taken)
  proof status_is_right(later, taken)
  proof next_due_is_right(tracker, taken)
  prove if first_open <= due.period + 1 { is_kept } by {
    met = met_by(rules, taken)
    edge = tracker.now - rules.allowance
    dawn = Int.min_value()
    idle_stretch(rules, blank(), met, edge, dawn, tracker.now + 1, to + 1)

    // Nothing before the due period is due, so those periods close with no effect.
    prove every period in dawn..due.period { not is_due(rules, taken, tracker.now, period) }
    if first_open <= due.period {
      closing_is_harmless(rules, met, edge, first_open, dawn, to + 1)
    } else {
      closing_is_harmless(rules, met, edge, first_open, dawn, due.period)
      open_periods_add_alike(rules, met, edge, first_open, dawn, first_open, to + 1)
      if due.period >= tracker.now {
        idle_stretch(rules, blank(), met, edge, dawn, due.period, to + 1)
      } else {
        open_periods_cost_only_the_gap(rules, met, edge, dawn, due.period, to + 1)
      }
    }
  }

  proof_only(is_kept)
}

// Reporting activity never sets the streak or the record back. It spends skips only on a whole gap,
// and for a rest period it neither spends a skip nor pays for a miss.
pub fn reporting_is_safe(run: Run, activity: Activity) -> ProofOnly<Bool> {
  claim result

  Run { tracker, taken } = run
  spec rules = tracker.rules
  var later = copy tracker
  later.record(activity) catch _ { return proof_only(later == tracker) }
  before = tracker.status()
  after = later.status()
  spec now = tracker.now
  spec history = taken + [activity]
  spec is_safe = after.current >= before.current
    and after.longest >= before.longest
    and after.confirmed_longest == before.confirmed_longest
    and (after.gap == before.gap or (after.gap == 0 and not rests_in(rules, activity.period)))
    and if after.skips < before.skips {
      not rests_in(rules, activity.period)
        and paid_for_whole_gap(before, after, misses: before.gap)
        and has_gap_ended(rules, history, now)
    } else {
      true
    }

  proof status_is_right(tracker, taken)
  proof status_is_right(later, history)
  prove is_safe by {
    met = met_by(rules, taken)
    more = met_by(rules, history)
    edge = now - rules.allowance
    dawn = Int.min_value()
    settled = settled_until(rules, taken, now)
    settled_later = settled_until(rules, history, now)
    prove every period: Int {
      total_of(history, period)
        == total_of(taken, period) + if period == activity.period { activity.amount } else { 0 }
    }

    if met.has(activity.period) or not more.has(activity.period) {
      prove settled_later == settled
      replays_agree(rules, blank(), met, edge, more, edge, dawn, now + 1)
      replays_agree(rules, blank(), met, edge, more, edge, dawn, settled)
    } else {
      // The period is newly met. It can only release the gap's skips if it was the first short one.
      one_more_met(rules, met, more, activity.period, edge, dawn, now + 1)
      open_periods_cost_only_the_gap(rules, met, edge, dawn, settled, now + 1)
      if activity.period < settled {
        prove settled_later == settled
        one_more_met(rules, met, more, activity.period, edge, dawn, settled)
      } else {
        prove if activity.period > settled {
          settled_later == settled
        } else {
          settled_later > settled
        }

        replays_agree(rules, blank(), met, edge, more, edge, dawn, settled)
        open_periods_cost_only_the_gap(rules, more, edge, dawn, settled, settled_later)
      }
    }
  }

  proof_only(is_safe)
}

// As a period goes by, the streak and the skips can suffer only if a work period closes short. Then
// skips go only on a whole gap, and they're all kept if the streak ends, as it must once the gap
// outgrows them. A longer jump gives the same status as its single periods do, by
// `late_is_as_good_as_timely`.
pub fn a_miss_costs_only_a_whole_gap(run: Run) -> ProofOnly<Bool> {
  claim result

  Run { tracker, taken } = run
  spec rules = tracker.rules
  to = tracker.now.checked_add(1) else return proof_only(true)
  var later = copy tracker
  later.advance(to) catch _ { return proof_only(false) }
  before = tracker.status()
  after = later.status()
  spec closing = tracker.now - rules.allowance
  spec is_miss = closing >= Int.min_value() and needed_by(rules, taken, closing) > 0
  spec is_safe = if not is_miss {
    after.standing() == before.standing()
  } else if before.gap + 1 > before.skips {
    // Only the open periods are left in the streak.
    after.current == count_met(met_by(rules, taken), closing + 1, to + 1)
      and after.skips >= before.skips
      and after.gap == 0
  } else if after.skips < before.skips {
    paid_for_whole_gap(before, after, misses: before.gap + 1) and has_gap_ended(rules, taken, to)
  } else {
    after.gap <= before.gap + 1 and after.current == before.current
  }

  proof status_is_right(tracker, taken)
  proof status_is_right(later, taken)
  prove is_safe by {
    met = met_by(rules, taken)
    dawn = Int.min_value()
    settled = settled_until(rules, taken, tracker.now)
    settled_later = settled_until(rules, taken, to)
    idle_stretch(rules, blank(), met, closing, dawn, to, to + 1)
    if is_miss {
      // The skips were counted up to the period that closes, and now carry on from its miss.
      prove settled == closing
      replays_agree(rules, blank(), met, closing, met, closing + 1, dawn, closing)
      open_periods_add_alike(rules, met, closing, closing + 1, dawn, closing + 1, to + 1)
      open_periods_cost_only_the_gap(rules, met, closing + 1, dawn, closing + 1, settled_later)
      open_periods_add_those_met(rules, met, closing + 1, dawn, closing + 1, closing + 1, to + 1)
    } else {
      replays_agree(rules, blank(), met, closing, met, closing + 1, dawn, to + 1)
      replays_agree(rules, blank(), met, closing, met, closing + 1, dawn, settled_later)
      idle_stretch(rules, blank(), met, closing, dawn, settled, settled_later)
    }
  }

  proof_only(is_safe)
}

// A streak never carries on across more misses than there are skips in hand, whatever was done in
// the rest periods among them. The misses are counted from the calendar, and not taken from `gap`.
pub fn the_skips_cover_every_miss(run: Run, from: Int) -> ProofOnly<Bool> {
  claim result

  Run { tracker, taken } = run
  spec rules = tracker.rules
  status = tracker.status()
  spec now = tracker.now
  spec met = met_by(rules, taken)
  spec to = settled_until(rules, taken, now)

  // No work period has been met since `from`, and the streak began before that.
  spec is_unpaid = from <= to
    and status.current > count_met(met, from, now + 1)
    and every period in from..to { rests_in(rules, period) or not met.has(period) }
  spec is_covered = work_count(rules, from, to) <= status.gap <= status.skips

  proof status_is_right(tracker, taken)
  prove if is_unpaid { is_covered } by {
    edge = now - rules.allowance
    misses_stay_in_the_gap(rules, met, edge, Int.min_value(), from, to)
    open_periods_add_those_met(rules, met, edge, Int.min_value(), from, to, now + 1)
  }

  proof_only(if is_unpaid { is_covered } else { true })
}

// The skips in hand covered every miss, no more than one went on each, and the streak goes on.
spec fn paid_for_whole_gap(before: Status, after: Status, misses: Int) -> Bool {
  before.skips - after.skips <= misses <= before.skips
    and after.gap == 0
    and after.current >= before.current > 0
}

// An open work period is met, and none before it is short. So the gap before it can't grow.
spec fn has_gap_ended(rules: Rules, history: [Activity], now: Int) -> Bool {
  first_open = max(now - rules.allowance, Int.min_value())
  any last in first_open..=now {
    not rests_in(rules, last)
      and every period in first_open..=last { needed_by(rules, history, period) == 0 }
  }
}

proof fn same_totals(rules: Rules, a: [Activity], b: [Activity], now: Int, to: Int) {
  require every period: Int { total_of(a, period) == total_of(b, period) }
  claim standing_before(rules, a, now, to) == standing_before(rules, b, now, to)

  edge = now - rules.allowance
  replays_agree(rules, blank(), met_by(rules, a), edge, met_by(rules, b), edge, Int.min_value(), to)
}
