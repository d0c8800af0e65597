// The order of calls makes no difference, so a late report is as good as a timely one.

part of proved

// Two runs with the same skip settings and allowance that have reached the same period report the
// same status, in every field, if each period has the same total and quota in both, and is rest in
// both or neither. It doesn't matter when or in what order anything was reported, booked or
// changed.
pub fn same_calendar_gives_same_status(run: Run, other: Run) -> ProofOnly<Bool> {
  claim result

  spec rules = run.tracker.rules
  now = run.tracker.now
  status = run.tracker.status()
  other_status = other.tracker.status()
  spec is_same_calendar = have_same_settings(rules, other.tracker.rules)
    and other.tracker.now == now
    and every period: Int {
      ask_alike(run.plan, other.plan, period)
        and total_of(run.taken, period) == total_of(other.taken, period)
    }

  proof status_is_right(run.tracker, run.plan, run.taken)
  proof status_is_right(other.tracker, other.plan, other.taken)
  proof next_due_is_right(run.tracker, run.plan, run.taken)
  proof next_due_is_right(other.tracker, other.plan, other.taken)
  prove if is_same_calendar { status == other_status } by {
    settled = settled_until(other.plan, other.taken, now)
    prove settled == settled_until(run.plan, run.taken, now)
    same_past(run.plan, run.taken, other.plan, other.taken, now, settled)
    same_past(run.plan, run.taken, other.plan, other.taken, now, now + 1)
    same_past(run.plan, run.taken, other.plan, other.taken, now, first_open_at(rules, now))

    // What's due in either run is due in the other, so they pick the same first one.
    if status.next_due is some(due) {
      same_past(run.plan, run.taken, other.plan, other.taken, now, due.period)
      prove is_due(other.plan, other.taken, now, due.period)
    }

    if other_status.next_due is some(due) {
      same_past(run.plan, run.taken, other.plan, other.taken, now, due.period)

      // This is the same step as above, the other way round.
      prove is_due(run.plan, run.taken, now, due.period)
    }
  }

  proof_only(if is_same_calendar { status == other_status } else { true })
}
