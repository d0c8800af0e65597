// How `withdrawn_is_as_if_never_made` keeps two runs in step, when only one of them makes changes
// for some period.

part of proved

spec fn lacks_only_changes_for(unmade: Run, made: Run, from: Int) -> Bool {
  unmade.tracker.now == made.tracker.now < from
    and unmade.taken == made.taken
    and unmade.plan == made.plan.withdrawing(from)
}

// Makes a call in both runs, or just in the first if it's a change for the period `from`.
fn both_after(made: Run, unmade: Run, from: Int, call: Call) -> (Run, Run) {
  proved require lacks_only_changes_for(unmade, made, from)
  proved require not (call is :advance(to) and to >= from)
  claim lacks_only_changes_for(result.1, result.0, from)

  if call is :revise(revision) { return both_revised(made, unmade, from, revision) }
  (made.after_call(call) catch _ { copy made }, unmade.after_call(call) catch _ { copy unmade })
}

fn both_revised(made: Run, unmade: Run, from: Int, revision: Revision) -> (Run, Run) {
  proved require lacks_only_changes_for(unmade, made, from)
  claim lacks_only_changes_for(result.1, result.0, from)

  proof withdrawal_keeps_the_past(made.plan, from)
  proof withdrawal_can_wait(made.plan, from, revision)
  next = made.revised(revision) catch _ { copy made }
  if revision is :change(change) and change.from == from { return (next, copy unmade) }
  (next, unmade.revised(revision) catch _ { copy unmade })
}

// Withdrawing after a revision is the same as before it, unless it's a change for that period.
proof fn withdrawal_can_wait(plan: Plan, from: Int, revision: Revision) {
  claim plan_after(plan, revision).withdrawing(from)
    == if starts_in(revision, from) {
      plan.withdrawing(from)
    } else {
      plan_after(plan.withdrawing(from), revision)
    }

  if revision is :withdraw(other) { withdrawals_commute(plan.changes, from, other) }
}
