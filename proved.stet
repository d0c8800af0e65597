// The package's promises about whole runs of calls, which are its laws. They're only here to be
// proved, and the package's users can't import them.

// An open period never breaks a streak, a report never sets one back, and rest is never a miss and
// never spends a skip.
part proofs/laws/open_and_rest

// Skips are spent only on a whole gap, they cover every miss, and `can_skip` can be relied on.
part proofs/laws/misses

// The status depends only on the calendar, and not on when anything was reported or planned.
part proofs/laws/order

// A change to the schedule never lowers the streak or alters a closed period, and a new goal can
// start today.
part proofs/laws/revising

// A withdrawn change is as if it had never been made.
part proofs/laws/withdrawing

// These have no laws, only what the laws are stated in and proved with.
part proofs/run, proofs/law_terms, proofs/twin_runs

import ./proofs/definition {
  Plan, ask_alike, blank, count_met, first_open_at, have_same_settings, is_due, is_off, met_by,
  needed_by, on_met, pattern_rests, plan_of, quota_in, rests_in, settled_until, standing_before,
  total_of, work_count,
}
import ./proofs/law_lemmas {
  closing_is_harmless, misses_stay_in_the_gap, more_rest_only_holds_the_gap, one_more_met,
  open_periods_add_alike, open_periods_add_those_met, open_periods_cost_only_the_gap,
}
import ./proofs/stretch_lemmas { idle_stretch, replays_agree }
import ./proofs/withdrawal_lemmas { withdrawal_keeps_the_past, withdrawals_commute }
import ./streaks {
  Activity, GoalChange, Refusal, Rules, ScheduleRefusal, Scheduled, ScheduledKind, Status, TimeOff,
  Tracker, next_due_is_right, same_past, scheduled_is_right, status_is_right,
}
