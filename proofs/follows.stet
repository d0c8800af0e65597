// Proofs that a tracker, which forgets closed periods, stands for the whole history of its
// activity and its schedule.

part of streaks

// The tracker's state is the one that this plan and history give, however they were reported.
internal spec fn Tracker.follows(self, plan: Plan, history: [Activity]) -> Bool {
  agree_from(@plan(), plan, @first_open())
    and @closed.standing() == standing_before(plan, history, @now, @first_open())
    and sums_up(@open, plan, history, @now, from: @first_open())
}

// What the tracker still has of its plan.
internal spec fn Tracker.plan(self) -> Plan { @schedule.plan(@rules) }

spec fn sums_up(progress: Progress, plan: Plan, history: [Activity], now: Int, from: Int) -> Bool {
  every period: Int {
    if period >= from {
      (progress.get(period) else 0) == min(total_of(history, period), cap_in(plan, now, period))
    }
  }
}

spec fn met_in(progress: Progress, plan: Plan) -> [Int] {
  claim every period: Int {
    result.has(period) == (progress.get(period) is some(total) and total >= quota_in(plan, period))
  }

  claim every period in result { result.count(other => other == period) == 1 }

  progress.entry_list()
    .filter(entry => entry.value >= quota_in(plan, entry.key))
    .map(entry => entry.key)
}

// The open periods that are met.
internal spec fn Tracker.met(self) -> [Int] { met_in(@open, @plan()) }

// The standing after the closed periods, and the open ones before `to`.
internal spec fn Tracker.standing_at(self, to: Int) -> Standing {
  replay(@plan(), @closed.standing(), @met(), @first_open(), @first_open(), to)
}

// An open period is in the past and not at stake if there's no streak before it to protect.
internal spec fn Tracker.is_at_stake(self, period: Int) -> Bool {
  period >= @now or @closed.streak > 0 or @met().any(earlier => earlier < period)
}

internal spec fn Status.standing(self) -> Standing {
  Standing { streak: @current, longest: @longest, skips: @skips, gap: @gap }
}

// The code counts met periods straight from the totals.
proof fn met_before(progress: Progress, plan: Plan, to: Int) {
  claim met_in(progress, plan).count(period => period < to) == progress.entry_list()
    .count(entry => entry.key < to and entry.value >= quota_in(plan, entry.key))
}

// Replaying the totals from `middle` on finishes a replay of the history that stopped there.
proof fn totals_carry_on(
  plan: Plan,
  kept: Plan,
  history: [Activity],
  progress: Progress,
  then: Int,
  now: Int,
  middle: Int,
  to: Int,
) {
  require sums_up(progress, plan, history, then, from: middle), agree_from(kept, plan, middle)
  require then <= now and middle <= to <= Int.max_value() + 1
  require Int.min_value() <= middle <= first_open_at(plan.rules, then)

  spec start = standing_before(plan, history, then, middle)
  spec first_open = first_open_at(plan.rules, now)
  claim standing_before(plan, history, now, to)
    == replay(kept, start, met_in(progress, kept), first_open, middle, to)

  met = met_by(plan, history)

  // Cut the replay at `middle`.
  replay_in_two(plan, blank(), met, first_open, Int.min_value(), middle, to)

  // The periods before the cut were already closed `then`, so they look the same `now`.
  replays_agree(
    plan,
    blank(),
    met,
    first_open_at(plan.rules, then),
    met,
    first_open,
    Int.min_value(),
    middle,
  )

  // After the cut, the totals say which periods were met just as the history does.
  replays_agree(plan, start, met, first_open, met_in(progress, kept), first_open, middle, to)
  plans_replay_alike(kept, plan, start, met_in(progress, kept), first_open, middle, to)
}

// The standing at a period depends only on the total and the quota of each one before it, and on
// whether that's rest.
internal proof fn same_past(
  a: Plan,
  a_history: [Activity],
  b: Plan,
  b_history: [Activity],
  now: Int,
  to: Int,
) {
  require have_same_settings(a.rules, b.rules), to <= Int.max_value() + 1
  require every period in Int.min_value()..to {
    ask_alike(a, b, period) and total_of(a_history, period) == total_of(b_history, period)
  }

  claim standing_before(a, a_history, now, to) == standing_before(b, b_history, now, to)

  first_open = first_open_at(a.rules, now)
  met = met_by(b, b_history)
  replays_agree(a, blank(), met_by(a, a_history), first_open, met, first_open, Int.min_value(), to)
  plans_replay_alike(a, b, blank(), met, first_open, Int.min_value(), to)
}

// A tracker keeps up with a change of plan that leaves the closed periods, and every past period's
// quota, alone.
proof fn follows_new_plan(
  before: Tracker,
  after: Tracker,
  plan: Plan,
  next: Plan,
  history: [Activity],
) {
  require before.follows(plan, history), after.has_only_rescheduled(before)
  require agree_from(after.plan(), next, before.first_open())
  require every period in Int.min_value()..before.first_open() { ask_alike(plan, next, period) }
  require every period in Int.min_value()..before.now {
    quota_in(plan, period) == quota_in(next, period)
  }

  claim after.follows(next, history)

  same_past(plan, history, next, history, before.now, before.first_open())
}

// What a tracker reports is what the definition gives for its history.
internal proof fn status_is_right(tracker: Tracker, plan: Plan, history: [Activity]) {
  require tracker.follows(plan, history)

  spec now = tracker.now
  claim if tracker.status() returns status {
    status.standing() == reported(plan, history, now)
      and status.confirmed_longest
        == standing_before(plan, history, now, first_open_at(plan.rules, now)).longest
  }

  claim every period: Int {
    if period < first_open_at(plan.rules, now) {
      tracker.needed_in(period) is none
    } else {
      tracker.needed_in(period) is some(amount) and amount == needed_by(plan, history, period)
    }
  }

  first_open = tracker.first_open()
  settled_to = first_short_in(tracker.plan(), tracker.met(), first_open, now + 1)
  prove settled_to == first_short_in(plan, met_by(plan, history), first_open, now + 1)
  totals_carry_on(plan, tracker.plan(), history, tracker.open, now, now, first_open, now + 1)
  totals_carry_on(plan, tracker.plan(), history, tracker.open, now, now, first_open, settled_to)
}

// What a tracker says of a period is what the whole plan says.
internal proof fn scheduled_is_right(tracker: Tracker, plan: Plan, history: [Activity]) {
  require tracker.follows(plan, history)
  claim every period: Int {
    (tracker.scheduled(period) is none) == (period < first_open_at(plan.rules, tracker.now))
  }

  claim every period: Int {
    if tracker.scheduled(period) is some(Scheduled { quota, kind }) {
      quota == quota_in(plan, period)
        and (kind == :time_off) == is_off(plan.leave, period)
        and (kind == :work) == not rests_in(plan, period)
    }
  }
}

// The period that a tracker says is due is the first one that the definition gives, and it can be
// skipped just if the streak that leads up to it would survive a miss.
internal proof fn next_due_is_right(tracker: Tracker, plan: Plan, history: [Activity]) {
  require tracker.follows(plan, history)

  spec now = tracker.now
  claim if tracker.status() returns status and status.next_due is some(due) {
    is_due(plan, history, now, due.period)
      and due.amount == needed_by(plan, history, due.period)
      and due.can_skip
        == survives_a_miss(plan.rules, standing_before(plan, history, now, due.period))
  }

  claim if tracker.status() returns status {
    every period: Int {
      if is_due(plan, history, now, period) {
        status.next_due is some(due) and due.period <= period
      }
    }
  }

  prove every period: Int {
    if period >= tracker.first_open() {
      standing_before(plan, history, now, period) == tracker.standing_at(min(period, now + 1))
        and tracker.is_at_stake(period)
          == (period >= now or standing_before(plan, history, now, period).streak > 0)
    }
  } by {
    if period >= tracker.first_open() { standing_is_right(tracker, plan, history, period) }
  }
}

// A tracker's open periods give the same standing at any point as its history does.
proof fn standing_is_right(tracker: Tracker, plan: Plan, history: [Activity], period: Int) {
  require tracker.follows(plan, history), tracker.first_open() <= period <= Int.max_value()

  spec now = tracker.now
  spec standing = standing_before(plan, history, now, period)
  claim standing == tracker.standing_at(min(period, now + 1))
  claim (standing.streak > 0)
    == (tracker.closed.streak > 0 or tracker.met().any(earlier => earlier < period))

  first_open = tracker.first_open()
  start = tracker.closed.standing()
  totals_carry_on(plan, tracker.plan(), history, tracker.open, now, now, first_open, period)
  open_stretch(tracker.plan(), start, tracker.met(), first_open, period)
  if period > now {
    idle_stretch(tracker.plan(), start, tracker.met(), first_open, first_open, now + 1, period)
  }
}
