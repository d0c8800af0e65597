// The package's promises about whole runs of calls. This file is only here for its proofs, and the
// package's users can't import it.

import ./proofs/definition {
  Plan, ask_alike, blank, count_met, have_same_settings, is_due, is_off, met_by, needed_by, on_met,
  pattern_rests, plan_of, quota_in, rests_in, settled_until, standing_before, total_of, work_count,
}
import ./proofs/law_lemmas {
  closing_is_harmless, misses_stay_in_the_gap, more_rest_only_holds_the_gap, one_more_met,
  open_periods_add_alike, open_periods_add_those_met, open_periods_cost_only_the_gap,
}
import ./proofs/stretch_lemmas { idle_stretch, replays_agree }
import ./proofs/withdrawal_lemmas { withdrawal_keeps_the_past, withdrawals_commute }
import ./streaks {
  Activity, GoalChange, Refusal, Rules, ScheduleRefusal, Scheduled, ScheduledKind, Status, TimeOff,
  Tracker, next_due_is_right, same_past, scheduled_is_right, status_is_right,
}

pub type Revision = book(TimeOff) | cancel(TimeOff) | change(GoalChange) | withdraw(Int)
pub type Call = record(Activity) | advance(Int) | revise(Revision)

// A tracker, and the plan and the activity that it took. The functions that return one show that it
// may be any tracker that's new or built from a log, after any calls.
pub type Run { tracker: Tracker, plan: ProofOnly<Plan>, taken: List<Activity> }
  claim @tracker.follows(@plan, @taken)

pub fn Run.new(rules: Rules, now: Int) -> Run {
  Run { tracker: Tracker(rules, now), plan: proof_only(plan_of(rules, [], [])), taken: [] }
}

pub fn Run.from_history(rules: Rules, history: [Activity], now: Int) -> Run fails Refusal {
  tracker = Tracker.from_history(rules, history, now)
  Run { tracker, plan: proof_only(plan_of(rules, [], [])), taken: history }
}

pub fn Run.from_scheduled_history(
  rules: Rules,
  history: [Activity],
  time_off: [TimeOff],
  changes: [GoalChange],
  now: Int,
) -> Run fails Refusal | ScheduleRefusal {
  tracker = Tracker.from_scheduled_history(rules, history, time_off, changes, now)
  Run { tracker, plan: proof_only(plan_of(rules, time_off, changes)), taken: history }
}

pub fn Run.revised(self, revision: Revision) -> Run fails ScheduleRefusal {
  claim succeeds == @takes(revision)
  claim if succeeds { result.plan == plan_after(@plan, revision) }
  claim if succeeds {
    result.taken == @taken and result.tracker.has_only_rescheduled(@tracker)
  }

  // All that can happen to a period that has begun is that an open one is booked off, or that the
  // current one gets a goal that starts in it.
  spec last_kept = if starts_in(revision, @tracker.now) { @tracker.now - 1 } else { @tracker.now }
  claim if succeeds {
    every period in Int.min_value()..=last_kept {
      quota_in(result.plan, period) == quota_in(@plan, period)
        and rests_in(result.plan, period)
          == (rests_in(@plan, period)
            or (revision is :book(range)
              and @tracker.first_open() <= range.first <= period <= range.last))
    }
  }

  // A current period that's met stays met.
  claim if succeeds and met_by(@plan, @taken).has(@tracker.now) {
    met_by(result.plan, @taken).has(@tracker.now)
  }

  var tracker = copy @tracker
  match revision {
    :book(range) => {
      tracker.book_time_off(range)
      Run { tracker, plan: proof_only(@plan.booking(range)), taken: copy @taken }
    }
    :cancel(range) => {
      tracker.cancel_time_off(range)
      Run { tracker, plan: proof_only(@plan.canceling(range)), taken: copy @taken }
    }
    :change(change) => {
      tracker.change_goal(change)

      // Today's quota changes only if the change starts today.
      prove quota_in(@plan.changing(change), tracker.now)
        == if change.from == tracker.now { change.quota } else { quota_in(@plan, tracker.now) }
      Run { tracker, plan: proof_only(@plan.changing(change)), taken: copy @taken }
    }
    :withdraw(from) => {
      tracker.withdraw_goal_change(from)
      proof withdrawal_keeps_the_past(@plan, from)
      Run { tracker, plan: proof_only(@plan.withdrawing(from)), taken: copy @taken }
    }
  }
}

spec fn plan_after(plan: Plan, revision: Revision) -> Plan {
  match revision {
    :book(range) => plan.booking(range)
    :cancel(range) => plan.canceling(range)
    :change(change) => plan.changing(change)
    :withdraw(from) => plan.withdrawing(from)
  }
}

// Whether a revision is taken depends only on the open periods, and on today's quota and total.
spec fn Run.takes(self, revision: Revision) -> Bool {
  now = @tracker.now
  match revision {
    :book(range) => now - @plan.rules.allowance <= range.first <= range.last
    :cancel(range) => now < range.first <= range.last
    :change(change) => now < change.from
      or (now == change.from and not (quota_in(@plan, now) <= total_of(@taken, now) < change.quota))
    :withdraw(from) => now < from
  }
}

spec fn starts_in(revision: Revision, period: Int) -> Bool {
  revision is :change(change) and change.from == period
}

fn Run.after_call(self, call: Call) -> Run {
  claim if succeeds { result.tracker.rules == @tracker.rules }

  var tracker = copy @tracker
  match call {
    :record(activity) => {
      tracker.record(activity)
      Run { ..self, tracker, taken: copy @taken + [activity] }
    }
    :advance(to) => {
      tracker.advance(to)
      Run { ..copy self, tracker }
    }
    :revise(revision) => @revised(revision)
  }
}

// Makes any calls, and carries on after those that are refused.
pub fn Run.after(take self, calls: [Call]) -> Run {
  claim result.tracker.rules == old @tracker.rules

  var run = self
  for call in calls {
    run = run.after_call(call) catch _ { continue }
  }

  run
}

// Two runs with the same skip settings and allowance that have reached the same period report the
// same status, in every field, if each period has the same total and quota in both, and is rest in
// both or neither. It doesn't matter when or in what order anything was reported, booked or
// changed.
pub fn late_is_as_good_as_timely(timely: Run, late: Run) -> ProofOnly<Bool> {
  claim result

  spec rules = timely.tracker.rules
  now = timely.tracker.now
  a = timely.tracker.status()
  b = late.tracker.status()
  spec is_same_calendar = have_same_settings(rules, late.tracker.rules)
    and late.tracker.now == now
    and every period: Int {
      ask_alike(timely.plan, late.plan, period)
        and total_of(timely.taken, period) == total_of(late.taken, period)
    }

  proof status_is_right(timely.tracker, timely.plan, timely.taken)
  proof status_is_right(late.tracker, late.plan, late.taken)
  proof next_due_is_right(timely.tracker, timely.plan, timely.taken)
  proof next_due_is_right(late.tracker, late.plan, late.taken)
  prove if is_same_calendar { a == b } by {
    settled = settled_until(late.plan, late.taken, now)
    prove settled == settled_until(timely.plan, timely.taken, now)
    same_past(timely.plan, timely.taken, late.plan, late.taken, now, settled)
    same_past(timely.plan, timely.taken, late.plan, late.taken, now, now + 1)
    same_past(timely.plan, timely.taken, late.plan, late.taken, now, now - rules.allowance)

    // What's due in either run is due in the other, so they pick the same first one.
    if a.next_due is some(due) {
      same_past(timely.plan, timely.taken, late.plan, late.taken, now, due.period)
      prove is_due(late.plan, late.taken, now, due.period)
    }

    if b.next_due is some(due) {
      same_past(timely.plan, timely.taken, late.plan, late.taken, now, due.period)

      // This is the same step as above, the other way round.
      prove is_due(timely.plan, timely.taken, now, due.period)
    }
  }

  proof_only(if is_same_calendar { a == b } else { true })
}

// Time costs nothing unless a work period closes short. Open periods and rest periods, however
// many, leave the streak, the record and the skips as they were.
pub fn waiting_is_safe(run: Run, to: Int) -> ProofOnly<Bool> {
  claim result

  Run { tracker, taken, .. } = run
  spec plan: Plan = run.plan
  var later = copy tracker
  later.advance(to) catch _ { return proof_only(to < tracker.now) }
  before = tracker.status()
  after = later.status()
  spec edge = tracker.now - plan.rules.allowance
  spec is_nothing_missed = every period in tracker.first_open()..to - plan.rules.allowance {
    needed_by(plan, taken, period) == 0
  }

  proof status_is_right(tracker, plan, taken)
  proof status_is_right(later, plan, taken)
  prove if is_nothing_missed { after.standing() == before.standing() } by {
    met = met_by(plan, taken)
    replays_agree(plan, blank(), met, edge, met, to - plan.rules.allowance, Int.min_value(), to + 1)
    idle_stretch(plan, blank(), met, edge, Int.min_value(), tracker.now + 1, to + 1)

    // The skips are counted as far as before, or further only by periods with no activity.
    settled = settled_until(plan, taken, tracker.now)
    settled_later = settled_until(plan, taken, to)
    replays_agree(
      plan,
      blank(),
      met,
      edge,
      met,
      to - plan.rules.allowance,
      Int.min_value(),
      settled_later,
    )
    idle_stretch(plan, blank(), met, edge, Int.min_value(), settled, settled_later)
  }

  proof_only(if is_nothing_missed { after.standing() == before.standing() } else { true })
}

// `next_due` can be relied on. With no more activity and no change to the schedule, the streak is
// whole for as long as the due period is open, and it's still whole when that closes if, and only
// if, `can_skip` said so.
pub fn a_day_off_goes_as_promised(run: Run, to: Int) -> ProofOnly<Bool> {
  claim result

  Run { tracker, taken, .. } = run
  spec plan: Plan = run.plan
  before = tracker.status()
  due = before.next_due else return proof_only(true)
  var later = copy tracker
  later.advance(to) catch _ { return proof_only(to < tracker.now) }
  after = later.status()
  spec first_open = to - plan.rules.allowance
  spec is_kept = if first_open <= due.period {
    after.current == before.current
  } else if first_open == due.period + 1 {
    due.can_skip == (before.current > 0 and after.current == before.current)
  } else {
    true
  }

  proof status_is_right(tracker, plan, taken)
  proof status_is_right(later, plan, taken)
  proof next_due_is_right(tracker, plan, taken)
  prove if first_open <= due.period + 1 { is_kept } by {
    met = met_by(plan, taken)
    edge = tracker.now - plan.rules.allowance
    dawn = Int.min_value()
    idle_stretch(plan, blank(), met, edge, dawn, tracker.now + 1, to + 1)

    // Nothing before the due period is due, so those periods close with no effect.
    prove every period in dawn..due.period { not is_due(plan, taken, tracker.now, period) }
    if first_open <= due.period {
      closing_is_harmless(plan, met, edge, first_open, dawn, to + 1)
    } else {
      closing_is_harmless(plan, met, edge, first_open, dawn, due.period)
      open_periods_add_alike(plan, met, edge, first_open, dawn, first_open, to + 1)
      if due.period >= tracker.now {
        idle_stretch(plan, blank(), met, edge, dawn, due.period, to + 1)
      } else {
        open_periods_cost_only_the_gap(plan, met, edge, dawn, due.period, to + 1)
      }
    }
  }

  proof_only(is_kept)
}

// Reporting activity never sets the streak or the record back. It spends skips only on a whole gap,
// and for a rest period it neither spends a skip nor pays for a miss.
pub fn reporting_is_safe(run: Run, activity: Activity) -> ProofOnly<Bool> {
  claim result

  Run { tracker, taken, .. } = run
  spec plan: Plan = run.plan
  var later = copy tracker
  later.record(activity) catch _ { return proof_only(later == tracker) }
  before = tracker.status()
  after = later.status()
  spec now = tracker.now
  spec history = taken + [activity]
  spec is_safe = after.current >= before.current
    and after.longest >= before.longest
    and after.confirmed_longest == before.confirmed_longest
    and (after.gap == before.gap or (after.gap == 0 and not rests_in(plan, activity.period)))
    and if after.skips < before.skips {
      not rests_in(plan, activity.period)
        and paid_for_whole_gap(before, after, misses: before.gap)
        and has_gap_ended(plan, history, now)
    } else {
      true
    }

  proof status_is_right(tracker, plan, taken)
  proof status_is_right(later, plan, history)
  prove is_safe by {
    met = met_by(plan, taken)
    more = met_by(plan, history)
    edge = now - plan.rules.allowance
    dawn = Int.min_value()
    settled = settled_until(plan, taken, now)
    settled_later = settled_until(plan, history, now)
    prove every period: Int {
      total_of(history, period)
        == total_of(taken, period) + if period == activity.period { activity.amount } else { 0 }
    }

    if met.has(activity.period) or not more.has(activity.period) {
      prove settled_later == settled
      replays_agree(plan, blank(), met, edge, more, edge, dawn, now + 1)
      replays_agree(plan, blank(), met, edge, more, edge, dawn, settled)
    } else {
      // The period is newly met. It can only release the gap's skips if it was the first short one.
      one_more_met(plan, met, more, activity.period, edge, dawn, now + 1)
      open_periods_cost_only_the_gap(plan, met, edge, dawn, settled, now + 1)
      if activity.period < settled {
        prove settled_later == settled
        one_more_met(plan, met, more, activity.period, edge, dawn, settled)
      } else {
        prove if activity.period > settled {
          settled_later == settled
        } else {
          settled_later > settled
        }

        replays_agree(plan, blank(), met, edge, more, edge, dawn, settled)
        open_periods_cost_only_the_gap(plan, more, edge, dawn, settled, settled_later)
      }
    }
  }

  proof_only(is_safe)
}

// As a period goes by, the streak and the skips can suffer only if a work period closes short. Then
// skips go only on a whole gap, and they're all kept if the streak ends, as it must once the gap
// outgrows them. A longer jump gives the same status as its single periods do, by
// `late_is_as_good_as_timely`.
pub fn a_miss_costs_only_a_whole_gap(run: Run) -> ProofOnly<Bool> {
  claim result

  Run { tracker, taken, .. } = run
  spec plan: Plan = run.plan
  to = tracker.now.checked_add(1) else return proof_only(true)
  var later = copy tracker
  later.advance(to) catch _ { return proof_only(false) }
  before = tracker.status()
  after = later.status()
  spec closing = tracker.now - plan.rules.allowance
  spec is_miss = closing >= Int.min_value() and needed_by(plan, taken, closing) > 0
  spec is_safe = if not is_miss {
    after.standing() == before.standing()
  } else if before.gap + 1 > before.skips {
    // Only the open periods are left in the streak.
    after.current == count_met(met_by(plan, taken), closing + 1, to + 1)
      and after.skips >= before.skips
      and after.gap == 0
  } else if after.skips < before.skips {
    paid_for_whole_gap(before, after, misses: before.gap + 1) and has_gap_ended(plan, taken, to)
  } else {
    after.gap <= before.gap + 1 and after.current == before.current
  }

  proof status_is_right(tracker, plan, taken)
  proof status_is_right(later, plan, taken)
  prove is_safe by {
    met = met_by(plan, taken)
    dawn = Int.min_value()
    settled = settled_until(plan, taken, tracker.now)
    settled_later = settled_until(plan, taken, to)
    idle_stretch(plan, blank(), met, closing, dawn, to, to + 1)
    if is_miss {
      // The skips were counted up to the period that closes, and now carry on from its miss.
      prove settled == closing
      replays_agree(plan, blank(), met, closing, met, closing + 1, dawn, closing)
      open_periods_add_alike(plan, met, closing, closing + 1, dawn, closing + 1, to + 1)
      open_periods_cost_only_the_gap(plan, met, closing + 1, dawn, closing + 1, settled_later)
      open_periods_add_those_met(plan, met, closing + 1, dawn, closing + 1, closing + 1, to + 1)
    } else {
      replays_agree(plan, blank(), met, closing, met, closing + 1, dawn, to + 1)
      replays_agree(plan, blank(), met, closing, met, closing + 1, dawn, settled_later)
      idle_stretch(plan, blank(), met, closing, dawn, settled, settled_later)
    }
  }

  proof_only(is_safe)
}

// A streak never carries on across more misses than there are skips in hand, whatever was done in
// the rest periods among them. The misses are counted from the calendar, and not taken from `gap`.
pub fn the_skips_cover_every_miss(run: Run, from: Int) -> ProofOnly<Bool> {
  claim result

  Run { tracker, taken, .. } = run
  spec plan: Plan = run.plan
  status = tracker.status()
  spec now = tracker.now
  spec met = met_by(plan, taken)
  spec to = settled_until(plan, taken, now)

  // No work period has been met since `from`, and the streak began before that.
  spec is_unpaid = from <= to
    and status.current > count_met(met, from, now + 1)
    and every period in from..to { rests_in(plan, period) or not met.has(period) }
  spec is_covered = work_count(plan, from, to) <= status.gap <= status.skips

  proof status_is_right(tracker, plan, taken)
  prove if is_unpaid { is_covered } by {
    edge = now - plan.rules.allowance
    misses_stay_in_the_gap(plan, met, edge, Int.min_value(), from, to)
    open_periods_add_those_met(plan, met, edge, Int.min_value(), from, to, now + 1)
  }

  proof_only(if is_unpaid { is_covered } else { true })
}

// Changing the schedule never lowers the streak or the record. They stay as they were, unless a
// goal from today has today newly met, which adds one to the streak. Only that kind of change or a
// booking can touch the skips, and they fall only if it lets a met work period pay for the whole
// gap that there already was.
pub fn revising_is_safe(run: Run, revision: Revision) -> ProofOnly<Bool> {
  claim result

  later = run.revised(revision) catch _ { return proof_only(true) }
  before = run.tracker.status()
  after = later.tracker.status()
  spec now = run.tracker.now
  spec is_from_today = starts_in(revision, now)
  spec is_newly_met = is_from_today
    and quota_in(later.plan, now) <= total_of(run.taken, now) < quota_in(run.plan, now)
  spec is_safe = after.current == before.current + (if is_newly_met { 1 } else { 0 })
    and after.longest
      == (if is_newly_met { max(before.longest, after.current) } else { before.longest })
    and after.confirmed_longest == before.confirmed_longest
    and (revision is :book(_) or is_from_today or after.standing() == before.standing())
    and if after.skips < before.skips {
      paid_for_whole_gap(before, after, misses: before.gap)
        and has_gap_ended(later.plan, run.taken, now)
    } else {
      true
    }

  proof status_is_right(run.tracker, run.plan, run.taken)
  proof status_is_right(later.tracker, later.plan, run.taken)
  prove is_safe by {
    met = met_by(later.plan, run.taken)
    edge = now - run.tracker.rules.allowance
    dawn = Int.min_value()
    settled = settled_until(run.plan, run.taken, now)
    settled_later = settled_until(later.plan, run.taken, now)
    if revision is :book(_) {
      replays_agree(run.plan, blank(), met_by(run.plan, run.taken), edge, met, edge, dawn, settled)
      replays_agree(run.plan, blank(), met_by(run.plan, run.taken), edge, met, edge, dawn, now + 1)
      more_rest_only_holds_the_gap(run.plan, later.plan, met, edge, dawn, settled)
      more_rest_only_holds_the_gap(run.plan, later.plan, met, edge, dawn, now + 1)
      open_periods_cost_only_the_gap(later.plan, met, edge, dawn, settled, settled_later)
      open_periods_cost_only_the_gap(later.plan, met, edge, dawn, settled, now + 1)
    } else if is_from_today {
      // Nothing differs before today, so the skips are counted as far as before, or as far as
      // today.
      prove min(settled_later, now) == min(settled, now)
      same_past(run.plan, run.taken, later.plan, run.taken, now, min(settled, now))
      same_past(run.plan, run.taken, later.plan, run.taken, now, now)
      past = standing_before(run.plan, run.taken, now, now)
      prove standing_before(run.plan, run.taken, now, now + 1)
        == if met_by(run.plan, run.taken).has(now) {
          on_met(run.plan.rules, past, rests_in(run.plan, now))
        } else {
          past
        }

      prove standing_before(later.plan, run.taken, now, now + 1)
        == if met.has(now) { on_met(run.plan.rules, past, rests_in(later.plan, now)) } else { past }
      prove after.current == before.current + (if is_newly_met { 1 } else { 0 })
    } else {
      prove settled_later == settled
      same_past(run.plan, run.taken, later.plan, run.taken, now, settled)
      same_past(run.plan, run.taken, later.plan, run.taken, now, now + 1)
    }
  }

  proof_only(is_safe)
}

// A change from today is taken unless today is met and would fall short of it, and a refusal gives
// today's whole total. If it's taken, today has its quota and pattern, any time off stays, and all
// that was ever recorded for today counts.
pub fn a_goal_can_start_today(run: Run, change: GoalChange) -> ProofOnly<Bool> {
  claim result

  Run { tracker, taken, .. } = run
  spec plan: Plan = run.plan
  now = tracker.now
  if change.from != now { return proof_only(true) }

  spec total = total_of(taken, now)
  spec would_fall_short = quota_in(plan, now) <= total < change.quota
  var later = copy tracker
  later.change_goal(change) catch reason {
    :would_fall_short(period, given, quota) = reason else return proof_only(false)
    return proof_only(
      would_fall_short and period == now and given == total and quota == change.quota
    )
  }

  today = later.scheduled(now) else return proof_only(false)
  needed = later.status().needed
  spec kind: ScheduledKind = if is_off(plan.leave, now) {
    :time_off
  } else if pattern_rests(change.pattern, now) {
    :rest
  } else {
    :work
  }

  proof status_is_right(later, plan.changing(change), taken)
  proof scheduled_is_right(later, plan.changing(change), taken)
  prove quota_in(plan.changing(change), now) == change.quota
  prove rests_in(plan.changing(change), now) == (kind != :work)
  proof_only(
    not would_fall_short
      and today == Scheduled { quota: change.quota, kind }
      and needed == if kind == :work { max(change.quota - total, 0) } else { 0 }
  )
}

// Before a new goal starts, it makes no difference to a period's quota, its kind or what it needs,
// even once activity has been reported for it.
pub fn earlier_periods_keep_their_goal(
  run: Run,
  change: GoalChange,
  activity: Activity,
) -> ProofOnly<Bool> {
  claim result

  var kept = copy run.tracker, changed = copy run.tracker
  changed.change_goal(change) catch _ { return proof_only(true) }
  spec was_alike = are_alike_before(kept, changed, change.from)

  // The change makes no difference to whether the report is taken, either.
  kept.record(activity) catch _ {
    changed.record(activity) catch _ { return proof_only(was_alike) }
    return proof_only(false)
  }

  changed.record(activity) catch _ { return proof_only(false) }
  proof_only(was_alike and are_alike_before(kept, changed, change.from))
}

spec fn are_alike_before(a: Tracker, b: Tracker, end: Int) -> Bool {
  every period in Int.min_value()..end {
    a.scheduled(period) == b.scheduled(period) and a.needed_in(period) == b.needed_in(period)
  }
}

// Withdrawing alters neither the streak, the record nor the skips, and no period before the one
// that it names. So it leaves every open period alone. `closed_periods_stay` covers the closed
// ones.
pub fn withdrawing_is_safe(run: Run, from: Int) -> ProofOnly<Bool> {
  claim result

  later = run.revised(:withdraw(from)) catch _ { return proof_only(from <= run.tracker.now) }
  before = run.tracker.status()
  after = later.tracker.status()

  _ = revising_is_safe(run, :withdraw(from))
  proof withdrawal_keeps_the_past(run.plan, from)
  proof_only(
    from > run.tracker.now
      and after.standing() == before.standing()
      and after.confirmed_longest == before.confirmed_longest
      and are_alike_before(run.tracker, later.tracker, from)
  )
}

// Two runs make the same calls, except that one never makes a change for the period `from`. Once
// the other has withdrawn its own, they give the same answers.
pub fn withdrawn_is_as_if_never_made(start: Run, from: Int, calls: [Call]) -> ProofOnly<Bool> {
  claim result

  if from <= start.tracker.now { return proof_only(true) }
  var made = copy start
  var unmade = start.revised(:withdraw(from)) catch _ { return proof_only(false) }
  for call in calls {
    invariant lacks_only_changes_for(unmade, made, from)

    // After this, it would be too late to withdraw.
    if call is :advance(to) and to >= from { break }
    (made, unmade) = both_after(made, unmade, from, call)
  }

  withdrawn = made.revised(:withdraw(from)) catch _ { return proof_only(false) }
  a = withdrawn.tracker.status()
  b = unmade.tracker.status()

  _ = late_is_as_good_as_timely(withdrawn, unmade)
  proof scheduled_is_right(withdrawn.tracker, withdrawn.plan, withdrawn.taken)
  proof scheduled_is_right(unmade.tracker, unmade.plan, unmade.taken)
  proof_only(a == b and are_alike_before(withdrawn.tracker, unmade.tracker, Int.max_value() + 1))
}

spec fn lacks_only_changes_for(unmade: Run, made: Run, from: Int) -> Bool {
  unmade.tracker.now == made.tracker.now < from
    and unmade.taken == made.taken
    and unmade.plan == made.plan.withdrawing(from)
}

// Makes a call in both runs, or just in the first if it's a change for the period `from`.
fn both_after(made: Run, unmade: Run, from: Int, call: Call) -> (Run, Run) {
  proved require lacks_only_changes_for(unmade, made, from)
  proved require not (call is :advance(to) and to >= from)
  claim lacks_only_changes_for(result.1, result.0, from)

  if call is :revise(revision) { return both_revised(made, unmade, from, revision) }
  (made.after_call(call) catch _ { copy made }, unmade.after_call(call) catch _ { copy unmade })
}

fn both_revised(made: Run, unmade: Run, from: Int, revision: Revision) -> (Run, Run) {
  proved require lacks_only_changes_for(unmade, made, from)
  claim lacks_only_changes_for(result.1, result.0, from)

  proof withdrawal_keeps_the_past(made.plan, from)
  proof withdrawal_can_wait(made.plan, from, revision)
  next = made.revised(revision) catch _ { copy made }
  if revision is :change(change) and change.from == from { return (next, copy unmade) }
  (next, unmade.revised(revision) catch _ { copy unmade })
}

// Withdrawing after a revision is the same as before it, unless it's a change for that period.
proof fn withdrawal_can_wait(plan: Plan, from: Int, revision: Revision) {
  claim plan_after(plan, revision).withdrawing(from)
    == if starts_in(revision, from) {
      plan.withdrawing(from)
    } else {
      plan_after(plan.withdrawing(from), revision)
    }

  if revision is :withdraw(other) { withdrawals_commute(plan.changes, from, other) }
}

// Changing the schedule alters neither what a closed period asked for, nor the standing after it.
pub fn closed_periods_stay(run: Run, revision: Revision, period: Int) -> ProofOnly<Bool> {
  claim result

  if period >= run.tracker.first_open() { return proof_only(true) }
  later = run.revised(revision) catch _ { return proof_only(true) }
  spec now = run.tracker.now
  spec is_unchanged = ask_alike(run.plan, later.plan, period)
    and standing_before(run.plan, run.taken, now, period + 1)
      == standing_before(later.plan, later.taken, now, period + 1)

  proof same_past(run.plan, run.taken, later.plan, later.taken, now, period + 1)
  proof_only(is_unchanged)
}

// This is rest of either kind. It names time off itself, so that the laws don't leave that to
// `rests_in`.
spec fn is_rest_or_off(plan: Plan, period: Int) -> Bool {
  rests_in(plan, period) or is_off(plan.leave, period)
}

// Rest is never due, and it costs nothing when it closes, however much of it there is.
pub fn rest_is_never_a_miss(run: Run, to: Int) -> ProofOnly<Bool> {
  claim result

  Run { tracker, taken, .. } = run
  var later = copy tracker
  later.advance(to) catch _ { return proof_only(to < tracker.now) }
  before = tracker.status()
  after = later.status()
  spec is_rest_due = before.next_due is some(due) and is_rest_or_off(run.plan, due.period)
  spec is_all_rest = every period in tracker.first_open()..later.first_open() {
    is_rest_or_off(run.plan, period)
  }

  proof next_due_is_right(tracker, run.plan, taken)
  prove every period: Int {
    if is_off(run.plan.leave, period) { rests_in(run.plan, period) }
  }

  _ = waiting_is_safe(run, to)
  proof_only(
    not is_rest_due and if is_all_rest { after.standing() == before.standing() } else { true }
  )
}

// Activity in a rest period spends no skip, and pays for no miss.
pub fn rest_spends_no_skip(run: Run, activity: Activity) -> ProofOnly<Bool> {
  claim result

  var later = copy run.tracker
  later.record(activity) catch _ { return proof_only(true) }
  before = run.tracker.status()
  after = later.status()
  spec is_free = after.skips >= before.skips and after.gap == before.gap

  prove if is_off(run.plan.leave, activity.period) { rests_in(run.plan, activity.period) }
  _ = reporting_is_safe(run, activity)
  proof_only(if is_rest_or_off(run.plan, activity.period) { is_free } else { true })
}

// Wherever a rest period comes in a history, open or closed and met or not, the streak and the
// skips after it are at least what they were before it, and the gap is the same. So this also
// covers one that a lower quota met, or that came from a log.
pub proof fn rest_takes_nothing(run: Run, period: Int) {
  require is_rest_or_off(run.plan, period)

  spec before = standing_before(run.plan, run.taken, run.tracker.now, period)
  spec after = standing_before(run.plan, run.taken, run.tracker.now, period + 1)
  claim after.streak >= before.streak and after.skips >= before.skips and after.gap == before.gap
}

// The skips in hand covered every miss, no more than one went on each, and the streak goes on.
spec fn paid_for_whole_gap(before: Status, after: Status, misses: Int) -> Bool {
  before.skips - after.skips <= misses <= before.skips
    and after.gap == 0
    and after.current >= before.current > 0
}

// An open work period is met, and none before it is short. So the gap before it can't grow.
spec fn has_gap_ended(plan: Plan, history: [Activity], now: Int) -> Bool {
  first_open = max(now - plan.rules.allowance, Int.min_value())
  any last in first_open..=now {
    not rests_in(plan, last)
      and every period in first_open..=last { needed_by(plan, history, period) == 0 }
  }
}
