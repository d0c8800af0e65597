// Why a tracker, which keeps one change for each period and forgets old ones, can withdraw a change
// just as the definition does from the list of all that were ever made.

import ../streaks { GoalChange }
import ./definition { Plan, agree_from, ask_alike, change_in, none_starting }

proof fn one_more_change(changes: [GoalChange], last: GoalChange, from: Int) {
  spec kept = none_starting(changes, from)
  claim none_starting(changes + [last], from)
    == if last.from == from { kept } else { kept + [last] }
}

pub proof fn withdrawals_commute(changes: [GoalChange], a: Int, b: Int) {
  claim none_starting(none_starting(changes, a), b) == none_starting(none_starting(changes, b), a)
  decreases changes.size

  last = changes.last() else return
  earlier = changes[..changes.size - 1]
  prove changes == earlier + [last]
  withdrawals_commute(earlier, a, b)
  one_more_change(earlier, last, a)
  one_more_change(earlier, last, b)
  one_more_change(none_starting(earlier, a), last, b)
  one_more_change(none_starting(earlier, b), last, a)
}

// Leaving out the changes for one period makes no difference where none of them held.
proof fn other_goals_stay(changes: [GoalChange], from: Int, period: Int) {
  require not (change_in(changes, period) is some(change) and change.from == from)
  claim change_in(none_starting(changes, from), period) == change_in(changes, period)
  decreases changes.size

  last = changes.last() else return
  earlier = changes[..changes.size - 1]
  prove none_starting(changes, from)
    == if last.from == from {
      none_starting(earlier, from)
    } else {
      none_starting(earlier, from) + [last]
    }

  if not (change_in(earlier, period) is some(change) and change.from == from) {
    other_goals_stay(earlier, from, period)
  }
}

// A goal holds for as long as no other starts.
proof fn goal_carries_on(changes: [GoalChange], first: Int, period: Int) {
  require first <= period, every change in changes { change.from <= first or change.from > period }
  claim change_in(changes, period) == change_in(changes, first)
  decreases changes.size

  if changes.size > 0 { goal_carries_on(changes[..changes.size - 1], first, period) }
}

// Without the changes for one period, the goal before that period holds wherever they did.
proof fn earlier_goal_carries_on(changes: [GoalChange], from: Int, period: Int) {
  spec was_holding = change_in(changes, period) is some(change) and change.from == from
  claim change_in(none_starting(changes, from), period)
    == change_in(changes, if was_holding { from - 1 } else { period })

  if was_holding {
    goal_carries_on(none_starting(changes, from), from - 1, period)
    other_goals_stay(changes, from, from - 1)
  } else {
    // None of them held here, so nothing changes.
    other_goals_stay(changes, from, period)
  }
}

pub proof fn withdrawal_keeps_the_past(plan: Plan, from: Int) {
  claim every period: Int {
    if period < from { ask_alike(plan, plan.withdrawing(from), period) }
  } by {
    earlier_goal_carries_on(plan.changes, from, period)
  }
}

// What a tracker has forgotten makes no difference to the withdrawal of a later change.
pub proof fn withdrawals_agree(a: Plan, b: Plan, first_open: Int, from: Int) {
  require agree_from(a, b, first_open), first_open < from
  claim agree_from(a.withdrawing(from), b.withdrawing(from), first_open)

  prove every period: Int {
    if period >= first_open {
      change_in(none_starting(a.changes, from), period)
        == change_in(none_starting(b.changes, from), period)
    }
  } by {
    earlier_goal_carries_on(a.changes, from, period)

    // Both fall back on the goal of the period before `from`, which they agree on.
    earlier_goal_carries_on(b.changes, from, period)
  }
}
