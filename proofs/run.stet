// A run is a tracker after any series of calls. Each law is proved for every run.

part of proved

pub type Revision = book(TimeOff) | cancel(TimeOff) | change(GoalChange) | withdraw(Int)
pub type Call = record(Activity) | advance(Int) | revise(Revision)

// A tracker, and the plan and the activity that it took. The functions that return one show that it
// may be any tracker that's new or built from a log, after any calls.
pub type Run { tracker: Tracker, plan: ProofOnly<Plan>, taken: List<Activity> }
  claim @tracker.follows(@plan, @taken)

pub fn Run.new(rules: Rules, now: Int) -> Run {
  Run { tracker: Tracker(rules, now), plan: proof_only(plan_of(rules, [], [])), taken: [] }
}

pub fn Run.from_history(rules: Rules, history: [Activity], now: Int) -> Run fails Refusal {
  tracker = Tracker.from_history(rules, history, now)
  Run { tracker, plan: proof_only(plan_of(rules, [], [])), taken: history }
}

pub fn Run.from_scheduled_history(
  rules: Rules,
  history: [Activity],
  time_off: [TimeOff],
  changes: [GoalChange],
  now: Int,
) -> Run fails Refusal | ScheduleRefusal {
  tracker = Tracker.from_scheduled_history(rules, history, time_off, changes, now)
  Run { tracker, plan: proof_only(plan_of(rules, time_off, changes)), taken: history }
}

// Makes any calls, and carries on after those that are refused.
pub fn Run.after(take self, calls: [Call]) -> Run {
  claim result.tracker.rules == old @tracker.rules

  var run = self
  for call in calls {
    run = run.after_call(call) catch _ { continue }
  }

  run
}

fn Run.after_call(self, call: Call) -> Run {
  claim if succeeds { result.tracker.rules == @tracker.rules }

  var tracker = copy @tracker
  match call {
    :record(activity) => {
      tracker.record(activity)
      Run { ..self, tracker, taken: copy @taken + [activity] }
    }
    :advance(to) => {
      tracker.advance(to)
      Run { ..copy self, tracker }
    }
    :revise(revision) => @revised(revision)
  }
}

pub fn Run.revised(self, revision: Revision) -> Run fails ScheduleRefusal {
  claim succeeds == @takes(revision)
  claim if succeeds { result.plan == plan_after(@plan, revision) }
  claim if succeeds {
    result.taken == @taken and result.tracker.has_only_rescheduled(@tracker)
  }

  // All that can happen to a period that has begun is that an open one is booked off, or that the
  // current one gets a goal that starts in it.
  spec last_kept = if starts_in(revision, @tracker.now) { @tracker.now - 1 } else { @tracker.now }
  claim if succeeds {
    every period in Int.min_value()..=last_kept {
      quota_in(result.plan, period) == quota_in(@plan, period)
        and rests_in(result.plan, period)
          == (rests_in(@plan, period)
            or (revision is :book(range)
              and @tracker.first_open() <= range.first <= period <= range.last))
    }
  }

  // A current period that's met stays met.
  claim if succeeds and met_by(@plan, @taken).has(@tracker.now) {
    met_by(result.plan, @taken).has(@tracker.now)
  }

  var tracker = copy @tracker
  match revision {
    :book(range) => {
      tracker.book_time_off(range)
      Run { tracker, plan: proof_only(@plan.booking(range)), taken: copy @taken }
    }
    :cancel(range) => {
      tracker.cancel_time_off(range)
      Run { tracker, plan: proof_only(@plan.canceling(range)), taken: copy @taken }
    }
    :change(change) => {
      tracker.change_goal(change)

      // Today's quota changes only if the change starts today.
      prove quota_in(@plan.changing(change), tracker.now)
        == if change.from == tracker.now { change.quota } else { quota_in(@plan, tracker.now) }
      Run { tracker, plan: proof_only(@plan.changing(change)), taken: copy @taken }
    }
    :withdraw(from) => {
      tracker.withdraw_goal_change(from)
      proof withdrawal_keeps_the_past(@plan, from)
      Run { tracker, plan: proof_only(@plan.withdrawing(from)), taken: copy @taken }
    }
  }
}

spec fn plan_after(plan: Plan, revision: Revision) -> Plan {
  match revision {
    :book(range) => plan.booking(range)
    :cancel(range) => plan.canceling(range)
    :change(change) => plan.changing(change)
    :withdraw(from) => plan.withdrawing(from)
  }
}

// Whether a revision is taken depends only on the open periods, and on today's quota and total.
spec fn Run.takes(self, revision: Revision) -> Bool {
  now = @tracker.now
  match revision {
    :book(range) => first_open_at(@plan.rules, now) <= range.first <= range.last
    :cancel(range) => now < range.first <= range.last
    :change(change) => now < change.from
      or (now == change.from and not (quota_in(@plan, now) <= total_of(@taken, now) < change.quota))
    :withdraw(from) => now < from
  }
}

spec fn starts_in(revision: Revision, period: Int) -> Bool {
  revision is :change(change) and change.from == period
}
