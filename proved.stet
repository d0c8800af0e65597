// The package's promises about whole runs of calls. This file is only here for its proofs, and the
// package's users can't import it.

import ./definition { blank, is_due, met_by, needed_by, settled_until, standing_before, total_of }
import ./lemmas {
  closing_is_harmless, idle_stretch, open_periods_add_alike, open_periods_cost_only_the_gap,
  replays_agree,
}
import ./streaks { Activity, Rules, Status, Tracker, next_due_is_right, status_is_right }

pub type Call = record(Activity) | advance(Int)

// A tracker, and the activity that it took.
pub data Run { tracker: Tracker, taken: List<Activity> }

// Makes any calls on a new tracker, and carries on after those that are refused.
pub fn run(rules: Rules, start: Int, calls: [Call]) -> Run {
  claim result.tracker.follows(result.taken) and result.tracker.rules == rules

  var tracker = Tracker(rules, now: start), taken = List<Activity>()
  for call in calls {
    // Whatever the call, the tracker stands for exactly the activity that it has taken.
    invariant tracker.follows(taken) and tracker.rules == rules

    match call {
      :record(activity) => {
        tracker.record(activity) catch _ { continue }
        taken.push(activity)
      }
      :advance(to) => tracker.advance(to) catch _ { continue }
    }
  }

  Run { tracker, taken }
}

// Two runs that took the same amounts for each period, and have reached the same period, report the
// same status, in every field. It doesn't matter when the amounts came, in what order, or in how
// many pieces.
pub fn late_is_as_good_as_timely(
  rules: Rules,
  start: Int,
  timely_calls: [Call],
  late_calls: [Call],
) -> ProofOnly<Bool> {
  claim result

  timely = run(rules, start, timely_calls)
  late = run(rules, start, late_calls)
  now = timely.tracker.now
  a = timely.tracker.status()
  b = late.tracker.status()
  spec is_same_activity = late.tracker.now == now and every period: Int {
    total_of(timely.taken, period) == total_of(late.taken, period)
  }

  proof status_is_right(timely.tracker, timely.taken)
  proof status_is_right(late.tracker, late.taken)
  proof next_due_is_right(timely.tracker, timely.taken)
  proof next_due_is_right(late.tracker, late.taken)
  prove if is_same_activity { a == b } by {
    prove settled_until(rules, timely.taken, now) == settled_until(rules, late.taken, now)
    same_totals(rules, timely.taken, late.taken, now, settled_until(rules, late.taken, now))
    same_totals(rules, timely.taken, late.taken, now, now + 1)
    same_totals(rules, timely.taken, late.taken, now, now - rules.allowance)
    if a.next_due is some(due) {
      same_totals(rules, timely.taken, late.taken, now, due.period)
      prove is_due(rules, late.taken, now, due.period)
    }

    if b.next_due is some(due) {
      same_totals(rules, timely.taken, late.taken, now, due.period)
      prove is_due(rules, timely.taken, now, due.period)
    }
  }

  proof_only(if is_same_activity { a == b } else { true })
}

// Time costs nothing unless a work period closes short. Open periods and rest periods, however
// many, leave the streak, the record and the skips as they were.
pub fn waiting_is_safe(rules: Rules, start: Int, calls: [Call], to: Int) -> ProofOnly<Bool> {
  claim result

  Run { tracker, taken } = run(rules, start, calls)
  var later = copy tracker
  later.advance(to) catch _ { return proof_only(to < tracker.now) }
  before = tracker.status()
  after = later.status()
  spec edge = tracker.now - rules.allowance
  spec is_nothing_missed = every period in edge..to - rules.allowance {
    needed_by(rules, taken, period) == 0
  }

  proof status_is_right(tracker, taken)
  proof status_is_right(later, taken)
  prove if is_nothing_missed { after.standing() == before.standing() } by {
    met = met_by(rules, taken)
    replays_agree(rules, blank(), met, edge, met, to - rules.allowance, Int.min_value(), to + 1)
    idle_stretch(rules, blank(), met, edge, Int.min_value(), tracker.now + 1, to + 1)

    // The skips are counted as far as before, or further only by periods with no activity.
    settled = settled_until(rules, taken, tracker.now)
    settled_later = settled_until(rules, taken, to)
    replays_agree(
      rules,
      blank(),
      met,
      edge,
      met,
      to - rules.allowance,
      Int.min_value(),
      settled_later,
    )
    prove settled_later == settled or tracker.now < settled <= settled_later
    idle_stretch(rules, blank(), met, edge, Int.min_value(), settled, settled_later)
  }

  proof_only(if is_nothing_missed { after.standing() == before.standing() } else { true })
}

// `next_due` can be relied on. With no more activity, the streak is whole for as long as the due
// period is open, and it's still whole when that closes if, and only if, `can_skip` said so.
pub fn a_day_off_goes_as_promised(
  rules: Rules,
  start: Int,
  calls: [Call],
  to: Int,
) -> ProofOnly<Bool> {
  claim result

  Run { tracker, taken } = run(rules, start, calls)
  before = tracker.status()
  due = before.next_due else return proof_only(true)
  var later = copy tracker
  later.advance(to) catch _ { return proof_only(to < tracker.now) }
  after = later.status()
  spec first_open = to - rules.allowance
  spec is_kept = if first_open <= due.period {
    after.current == before.current
  } else if first_open == due.period + 1 {
    due.can_skip == (before.current > 0 and after.current == before.current)
  } else {
    true
  }

  proof status_is_right(tracker, taken)
  proof status_is_right(later, taken)
  proof next_due_is_right(tracker, taken)
  prove if first_open <= due.period + 1 { is_kept } by {
    met = met_by(rules, taken)
    edge = tracker.now - rules.allowance
    dawn = Int.min_value()
    prove every period in dawn..due.period { not is_due(rules, taken, tracker.now, period) }
    idle_stretch(rules, blank(), met, edge, dawn, tracker.now + 1, to + 1)
    if first_open <= due.period {
      closing_is_harmless(rules, met, edge, first_open, dawn, to + 1)
    } else {
      closing_is_harmless(rules, met, edge, first_open, dawn, due.period)
      open_periods_add_alike(rules, met, edge, first_open, dawn, first_open, to + 1)
      if due.period >= tracker.now {
        idle_stretch(rules, blank(), met, edge, dawn, due.period, to + 1)
      } else {
        open_periods_cost_only_the_gap(rules, met, edge, dawn, due.period, to + 1)
      }
    }
  }

  proof_only(is_kept)
}

proof fn same_totals(rules: Rules, a: [Activity], b: [Activity], now: Int, to: Int) {
  require every period: Int { total_of(a, period) == total_of(b, period) }
  claim standing_before(rules, a, now, to) == standing_before(rules, b, now, to)

  edge = now - rules.allowance
  replays_agree(rules, blank(), met_by(rules, a), edge, met_by(rules, b), edge, Int.min_value(), to)
}
