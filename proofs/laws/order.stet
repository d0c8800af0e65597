// The order of calls makes no difference, so a late report is as good as a timely one.

part of proved

// Two runs with the same skip settings and allowance that have reached the same period report the
// same status, in every field, if each period has the same total and quota in both, and is rest in
// both or neither. It doesn't matter when or in what order anything was reported, booked or
// changed.
pub fn late_is_as_good_as_timely(timely: Run, late: Run) -> ProofOnly<Bool> {
  claim result

  spec rules = timely.tracker.rules
  now = timely.tracker.now
  a = timely.tracker.status()
  b = late.tracker.status()
  spec is_same_calendar = have_same_settings(rules, late.tracker.rules)
    and late.tracker.now == now
    and every period: Int {
      ask_alike(timely.plan, late.plan, period)
        and total_of(timely.taken, period) == total_of(late.taken, period)
    }

  proof status_is_right(timely.tracker, timely.plan, timely.taken)
  proof status_is_right(late.tracker, late.plan, late.taken)
  proof next_due_is_right(timely.tracker, timely.plan, timely.taken)
  proof next_due_is_right(late.tracker, late.plan, late.taken)
  prove if is_same_calendar { a == b } by {
    settled = settled_until(late.plan, late.taken, now)
    prove settled == settled_until(timely.plan, timely.taken, now)
    same_past(timely.plan, timely.taken, late.plan, late.taken, now, settled)
    same_past(timely.plan, timely.taken, late.plan, late.taken, now, now + 1)
    same_past(timely.plan, timely.taken, late.plan, late.taken, now, now - rules.allowance)

    // What's due in either run is due in the other, so they pick the same first one.
    if a.next_due is some(due) {
      same_past(timely.plan, timely.taken, late.plan, late.taken, now, due.period)
      prove is_due(late.plan, late.taken, now, due.period)
    }

    if b.next_due is some(due) {
      same_past(timely.plan, timely.taken, late.plan, late.taken, now, due.period)

      // This is the same step as above, the other way round.
      prove is_due(timely.plan, timely.taken, now, due.period)
    }
  }

  proof_only(if is_same_calendar { a == b } else { true })
}
