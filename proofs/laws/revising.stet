// What a change to the schedule can and can't alter.

part of proved

// Changing the schedule never lowers the streak or the record. They stay as they were, unless a
// goal from today has today newly met, which adds one to the streak. Only that kind of change or a
// booking can touch the skips, and they fall only if it lets a met work period pay for the whole
// gap that there already was.
pub fn revising_is_safe(run: Run, revision: Revision) -> ProofOnly<Bool> {
  claim result

  later = run.revised(revision) catch _ { return proof_only(true) }
  before = run.tracker.status()
  after = later.tracker.status()
  spec now = run.tracker.now
  spec is_from_today = starts_in(revision, now)
  spec is_newly_met = is_from_today
    and quota_in(later.plan, now) <= total_of(run.taken, now) < quota_in(run.plan, now)
  spec is_safe = after.current == before.current + (if is_newly_met { 1 } else { 0 })
    and after.longest
      == (if is_newly_met { max(before.longest, after.current) } else { before.longest })
    and after.confirmed_longest == before.confirmed_longest
    and (revision is :book(_) or is_from_today or after.standing() == before.standing())
    and if after.skips < before.skips {
      paid_for_whole_gap(before, after, misses: before.gap)
        and has_gap_ended(later.plan, run.taken, now)
    } else {
      true
    }

  proof status_is_right(run.tracker, run.plan, run.taken)
  proof status_is_right(later.tracker, later.plan, run.taken)
  prove is_safe by {
    was_met = met_by(run.plan, run.taken)
    met = met_by(later.plan, run.taken)
    first_open = first_open_at(run.tracker.rules, now)
    dawn = Int.min_value()
    settled = settled_until(run.plan, run.taken, now)
    settled_later = settled_until(later.plan, run.taken, now)
    if revision is :book(_) {
      // A booking changes no quota, so the same periods are met.
      replays_agree(run.plan, blank(), was_met, first_open, met, first_open, dawn, settled)
      replays_agree(run.plan, blank(), was_met, first_open, met, first_open, dawn, now + 1)
      more_rest_only_holds_the_gap(run.plan, later.plan, met, first_open, dawn, settled)
      more_rest_only_holds_the_gap(run.plan, later.plan, met, first_open, dawn, now + 1)
      open_periods_cost_only_the_gap(later.plan, met, first_open, dawn, settled, settled_later)
      open_periods_cost_only_the_gap(later.plan, met, first_open, dawn, settled, now + 1)
    } else if is_from_today {
      // Nothing differs before today, so the skips are counted as far as before, or as far as
      // today.
      prove min(settled_later, now) == min(settled, now)
      same_past(run.plan, run.taken, later.plan, run.taken, now, min(settled, now))
      same_past(run.plan, run.taken, later.plan, run.taken, now, now)
      past = standing_before(run.plan, run.taken, now, now)
      prove standing_before(run.plan, run.taken, now, now + 1)
        == if was_met.has(now) {
          on_met(run.plan.rules, past, rests_in(run.plan, now))
        } else {
          past
        }

      prove standing_before(later.plan, run.taken, now, now + 1)
        == if met.has(now) { on_met(run.plan.rules, past, rests_in(later.plan, now)) } else { past }
      prove after.current == before.current + (if is_newly_met { 1 } else { 0 })
    } else {
      prove settled_later == settled
      same_past(run.plan, run.taken, later.plan, run.taken, now, settled)
      same_past(run.plan, run.taken, later.plan, run.taken, now, now + 1)
    }
  }

  proof_only(is_safe)
}

// Changing the schedule alters neither what a closed period asked for, nor the standing after it.
pub fn closed_periods_stay(run: Run, revision: Revision, period: Int) -> ProofOnly<Bool> {
  claim result

  if period >= run.tracker.first_open() { return proof_only(true) }
  later = run.revised(revision) catch _ { return proof_only(true) }
  spec now = run.tracker.now
  spec is_unchanged = ask_alike(run.plan, later.plan, period)
    and standing_before(run.plan, run.taken, now, period + 1)
      == standing_before(later.plan, later.taken, now, period + 1)

  proof same_past(run.plan, run.taken, later.plan, later.taken, now, period + 1)
  proof_only(is_unchanged)
}

// A change from today is taken unless today is met and would fall short of it, and a refusal gives
// today's whole total. If it's taken, today has its quota and pattern, any time off stays, and all
// that was ever recorded for today counts.
pub fn a_goal_can_start_today(run: Run, change: GoalChange) -> ProofOnly<Bool> {
  claim result

  Run { tracker, taken, .. } = run
  spec plan: Plan = run.plan
  now = tracker.now
  if change.from != now { return proof_only(true) }

  spec total = total_of(taken, now)
  spec would_fall_short = quota_in(plan, now) <= total < change.quota
  var later = copy tracker
  later.change_goal(change) catch reason {
    :would_fall_short(period, given, quota) = reason else return proof_only(false)
    return proof_only(
      would_fall_short and period == now and given == total and quota == change.quota
    )
  }

  today = later.scheduled(now) else return proof_only(false)
  needed = later.status().needed
  spec kind: ScheduledKind = if is_off(plan.leave, now) {
    :time_off
  } else if pattern_rests(change.pattern, now) {
    :rest
  } else {
    :work
  }

  proof status_is_right(later, plan.changing(change), taken)
  proof scheduled_is_right(later, plan.changing(change), taken)
  prove quota_in(plan.changing(change), now) == change.quota
  prove rests_in(plan.changing(change), now) == (kind != :work)
  proof_only(
    not would_fall_short
      and today == Scheduled { quota: change.quota, kind }
      and needed == if kind == :work { max(change.quota - total, 0) } else { 0 }
  )
}

// Before a new goal starts, it makes no difference to a period's quota, its kind or what it needs,
// even once activity has been reported for it.
pub fn earlier_periods_keep_their_goal(
  run: Run,
  change: GoalChange,
  activity: Activity,
) -> ProofOnly<Bool> {
  claim result

  var kept = copy run.tracker, changed = copy run.tracker
  changed.change_goal(change) catch _ { return proof_only(true) }
  spec was_alike = are_alike_before(kept, changed, change.from)

  // The change makes no difference to whether the report is taken, either.
  kept.record(activity) catch _ {
    changed.record(activity) catch _ { return proof_only(was_alike) }
    return proof_only(false)
  }

  changed.record(activity) catch _ { return proof_only(false) }
  proof_only(was_alike and are_alike_before(kept, changed, change.from))
}
