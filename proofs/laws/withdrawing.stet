// Withdrawing a change of goal is safe, and leaves no trace in any answer.

part of proved

// Withdrawing alters neither the streak, the record nor the skips, and no period before the one
// that it names. So it leaves every open period alone. `closed_periods_stay` covers the closed
// ones.
pub fn withdrawing_is_safe(run: Run, from: Int) -> ProofOnly<Bool> {
  claim result

  later = run.revised(:withdraw(from)) catch _ { return proof_only(from <= run.tracker.now) }
  before = run.tracker.status()
  after = later.tracker.status()

  _ = revising_is_safe(run, :withdraw(from))
  proof withdrawal_keeps_the_past(run.plan, from)
  proof_only(
    from > run.tracker.now
      and after.standing() == before.standing()
      and after.confirmed_longest == before.confirmed_longest
      and are_alike_before(run.tracker, later.tracker, from)
  )
}

// Two runs make the same calls, except that one never makes a change for the period `from`. Once
// the other has withdrawn its own, they give the same answers.
pub fn withdrawn_is_as_if_never_made(start: Run, from: Int, calls: [Call]) -> ProofOnly<Bool> {
  claim result

  if from <= start.tracker.now { return proof_only(true) }
  var made = copy start
  var unmade = start.revised(:withdraw(from)) catch _ { return proof_only(false) }
  for call in calls {
    invariant lacks_only_changes_for(unmade, made, from)

    // After this, it would be too late to withdraw.
    if call is :advance(to) and to >= from { break }
    (made, unmade) = both_after(made, unmade, from, call)
  }

  withdrawn = made.revised(:withdraw(from)) catch _ { return proof_only(false) }
  a = withdrawn.tracker.status()
  b = unmade.tracker.status()

  _ = same_calendar_gives_same_status(withdrawn, unmade)
  proof scheduled_is_right(withdrawn.tracker, withdrawn.plan, withdrawn.taken)
  proof scheduled_is_right(unmade.tracker, unmade.plan, unmade.taken)
  proof_only(a == b and are_alike_before(withdrawn.tracker, unmade.tracker, Int.max_value() + 1))
}
