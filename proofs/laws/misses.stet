// What a miss does to the streak and the skips, and that `can_skip` foretells it.

part of proved

// As a period goes by, the streak and the skips can suffer only if a work period closes short. Then
// skips go only on a whole gap, and they're all kept if the streak ends, as it must once the gap
// outgrows them. A longer jump gives the same status as its single periods do, by
// `same_calendar_gives_same_status`.
pub fn a_miss_costs_only_a_whole_gap(run: Run) -> ProofOnly<Bool> {
  claim result

  Run { tracker, taken, .. } = run
  spec plan: Plan = run.plan
  to = tracker.now.checked_add(1) else return proof_only(true)
  var later = copy tracker
  later.advance(to) catch _ { return proof_only(false) }
  before = tracker.status()
  after = later.status()
  spec first_open = first_open_at(plan.rules, tracker.now)
  spec first_open_later = first_open_at(plan.rules, to)

  // The first open period closes, unless the allowance reaches back past the lowest Int.
  spec is_miss = first_open < first_open_later and needed_by(plan, taken, first_open) > 0
  spec is_safe = if not is_miss {
    after.standing() == before.standing()
  } else if before.gap + 1 > before.skips {
    // Only the open periods are left in the streak.
    after.current == count_met(met_by(plan, taken), first_open_later, to + 1)
      and after.skips >= before.skips
      and after.gap == 0
  } else if after.skips < before.skips {
    paid_for_whole_gap(before, after, misses: before.gap + 1) and has_gap_ended(plan, taken, to)
  } else {
    after.gap <= before.gap + 1 and after.current == before.current
  }

  proof status_is_right(tracker, plan, taken)
  proof status_is_right(later, plan, taken)
  prove is_safe by {
    met = met_by(plan, taken)
    dawn = Int.min_value()
    settled = settled_until(plan, taken, tracker.now)
    settled_later = settled_until(plan, taken, to)
    idle_stretch(plan, blank(), met, first_open, dawn, to, to + 1)
    if is_miss {
      // The skips were counted up to the period that closes, and now carry on from its miss.
      prove settled == first_open
      replays_agree(plan, blank(), met, first_open, met, first_open_later, dawn, first_open)
      open_periods_add_alike(
        plan,
        met,
        first_open,
        first_open_later,
        dawn,
        first_open_later,
        to + 1,
      )
      open_periods_cost_only_the_gap(
        plan, met, first_open_later, dawn, first_open_later, settled_later,
      )
      open_periods_add_those_met(
        plan,
        met,
        first_open_later,
        dawn,
        first_open_later,
        first_open_later,
        to + 1,
      )
    } else {
      replays_agree(plan, blank(), met, first_open, met, first_open_later, dawn, to + 1)
      replays_agree(plan, blank(), met, first_open, met, first_open_later, dawn, settled_later)
      idle_stretch(plan, blank(), met, first_open, dawn, settled, settled_later)
    }
  }

  proof_only(is_safe)
}

// A streak never carries on across more misses than there are skips in hand, whatever was done in
// the rest periods among them. The misses are counted from the calendar, and not taken from `gap`.
pub fn the_skips_cover_every_miss(run: Run, from: Int) -> ProofOnly<Bool> {
  claim result

  Run { tracker, taken, .. } = run
  spec plan: Plan = run.plan
  status = tracker.status()
  spec now = tracker.now
  spec met = met_by(plan, taken)
  spec to = settled_until(plan, taken, now)

  // No work period has been met since `from`, and the streak began before that.
  spec is_unpaid = from <= to
    and status.current > count_met(met, from, now + 1)
    and every period in from..to { rests_in(plan, period) or not met.has(period) }
  spec is_covered = work_count(plan, from, to) <= status.gap <= status.skips

  proof status_is_right(tracker, plan, taken)
  prove if is_unpaid { is_covered } by {
    first_open = first_open_at(plan.rules, now)
    misses_stay_in_the_gap(plan, met, first_open, Int.min_value(), from, to)
    open_periods_add_those_met(plan, met, first_open, Int.min_value(), from, to, now + 1)
  }

  proof_only(if is_unpaid { is_covered } else { true })
}

// `next_due` can be relied on. With no more activity and no change to the schedule, the streak is
// whole for as long as the due period is open, and it's still whole when that closes if, and only
// if, `can_skip` said so.
pub fn a_miss_goes_as_can_skip_says(run: Run, to: Int) -> ProofOnly<Bool> {
  claim result

  Run { tracker, taken, .. } = run
  spec plan: Plan = run.plan
  before = tracker.status()
  due = before.next_due else return proof_only(true)
  var later = copy tracker
  later.advance(to) catch _ { return proof_only(to < tracker.now) }
  after = later.status()
  spec first_open_later = first_open_at(plan.rules, to)
  spec is_kept = if first_open_later <= due.period {
    after.current == before.current
  } else if first_open_later == due.period + 1 {
    due.can_skip == (before.current > 0 and after.current == before.current)
  } else {
    true
  }

  proof status_is_right(tracker, plan, taken)
  proof status_is_right(later, plan, taken)
  proof next_due_is_right(tracker, plan, taken)
  prove if first_open_later <= due.period + 1 { is_kept } by {
    met = met_by(plan, taken)
    first_open = first_open_at(plan.rules, tracker.now)
    dawn = Int.min_value()
    idle_stretch(plan, blank(), met, first_open, dawn, tracker.now + 1, to + 1)

    // Nothing before the due period is due, so those periods close with no effect.
    prove every period in dawn..due.period { not is_due(plan, taken, tracker.now, period) }
    if first_open_later <= due.period {
      closing_is_harmless(plan, met, first_open, first_open_later, dawn, to + 1)
    } else {
      closing_is_harmless(plan, met, first_open, first_open_later, dawn, due.period)
      open_periods_add_alike(
        plan,
        met,
        first_open,
        first_open_later,
        dawn,
        first_open_later,
        to + 1,
      )
      if due.period >= tracker.now {
        idle_stretch(plan, blank(), met, first_open, dawn, due.period, to + 1)
      } else {
        // The streak that leads up to a past due period is still part of the current one.
        open_periods_cost_only_the_gap(plan, met, first_open, dawn, due.period, to + 1)
      }
    }
  }

  proof_only(is_kept)
}
