// Proofs that a tracker, which forgets closed periods, stands for the whole history of its
// activity.

part of streaks

// The tracker's state is the one that this history gives, however it was reported.
internal spec fn Tracker.follows(self, history: [Activity]) -> Bool {
  @closed.standing() == standing_before(@rules, history, @now, @first_open())
    and sums_up(@open, @rules, history, from: @first_open())
}

spec fn sums_up(progress: Progress, rules: Rules, history: [Activity], from: Int) -> Bool {
  every period: Int {
    if period >= from {
      (progress.get(period) else 0) == min(total_of(history, period), rules.quota)
    }
  }
}

spec fn met_in(progress: Progress, quota: Int) -> [Int] {
  claim every period: Int {
    result.has(period) == (progress.get(period) is some(total) and total >= quota)
  }

  claim every period in result { result.count(other => other == period) == 1 }

  progress.entry_list().filter(entry => entry.value >= quota).map(entry => entry.key)
}

// The open periods that are met.
internal spec fn Tracker.met(self) -> [Int] { met_in(@open, @rules.quota) }

// The standing after the closed periods, and the open ones before `to`.
internal spec fn Tracker.standing_at(self, to: Int) -> Standing {
  replay(@rules, @closed.standing(), @met(), @first_open(), @first_open(), to)
}

// An open period is in the past and not at stake if there's no streak before it to protect.
internal spec fn Tracker.is_at_stake(self, period: Int) -> Bool {
  period >= @now or @closed.streak > 0 or @met().any(earlier => earlier < period)
}

internal spec fn Status.standing(self) -> Standing {
  Standing { streak: @current, longest: @longest, skips: @skips, gap: @gap }
}

// Replaying the totals from `middle` on finishes a replay of the history that stopped there.
proof fn totals_carry_on(
  rules: Rules,
  history: [Activity],
  progress: Progress,
  then: Int,
  now: Int,
  middle: Int,
  to: Int,
) {
  require sums_up(progress, rules, history, from: middle)
  require then <= now and middle <= to
  require Int.min_value() <= middle <= max(then - rules.allowance, Int.min_value())

  spec start = standing_before(rules, history, then, middle)
  spec first_open = max(now - rules.allowance, Int.min_value())
  claim standing_before(rules, history, now, to)
    == replay(rules, start, met_in(progress, rules.quota), first_open, middle, to)

  met = met_by(rules, history)

  // Cut the replay at `middle`.
  replay_in_two(rules, blank(), met, now - rules.allowance, Int.min_value(), middle, to)

  // The periods before the cut were already closed `then`, so they look the same `now`.
  replays_agree(
    rules,
    blank(),
    met,
    then - rules.allowance,
    met,
    now - rules.allowance,
    Int.min_value(),
    middle,
  )

  // After the cut, the totals say which periods were met just as the history does.
  replays_agree(
    rules,
    start,
    met,
    now - rules.allowance,
    met_in(progress, rules.quota),
    first_open,
    middle,
    to,
  )
}

// Activity in an open period changes nothing about the closed ones.
proof fn closed_periods_stay(tracker: Tracker, history: [Activity], activity: Activity) {
  spec first_open = tracker.first_open()

  require activity.period >= first_open

  claim standing_before(tracker.rules, history + [activity], tracker.now, first_open)
    == standing_before(tracker.rules, history, tracker.now, first_open)

  rules = tracker.rules
  edge = tracker.now - rules.allowance
  replays_agree(
    rules,
    blank(),
    met_by(rules, history + [activity]),
    edge,
    met_by(rules, history),
    edge,
    Int.min_value(),
    first_open,
  )
}

// What a tracker reports is what the definition gives for its history.
internal proof fn status_is_right(tracker: Tracker, history: [Activity]) {
  require tracker.follows(history)

  spec rules = tracker.rules
  spec now = tracker.now
  claim if tracker.status() returns status {
    status.standing() == reported(rules, history, now)
      and status.confirmed_longest
        == standing_before(rules, history, now, now - rules.allowance).longest
  }

  claim every period: Int {
    if period < now - rules.allowance {
      tracker.needed_in(period) is none
    } else {
      tracker.needed_in(period) is some(amount) and amount == needed_by(rules, history, period)
    }
  }

  first_open = tracker.first_open()
  settled_to = first_short_in(rules, tracker.met(), first_open, now + 1)
  prove settled_to == first_short_in(rules, met_by(rules, history), first_open, now + 1)
  totals_carry_on(rules, history, tracker.open, now, now, first_open, now + 1)
  totals_carry_on(rules, history, tracker.open, now, now, first_open, settled_to)
}

// The period that a tracker says is due is the first one that the definition gives, and it can be
// skipped just if the streak that leads up to it would survive a miss.
internal proof fn next_due_is_right(tracker: Tracker, history: [Activity]) {
  require tracker.follows(history)

  spec rules = tracker.rules
  spec now = tracker.now
  claim if tracker.status() returns status and status.next_due is some(due) {
    is_due(rules, history, now, due.period)
      and due.amount == needed_by(rules, history, due.period)
      and due.can_skip == survives_a_miss(rules, standing_before(rules, history, now, due.period))
  }

  claim if tracker.status() returns status {
    every period: Int {
      if is_due(rules, history, now, period) {
        status.next_due is some(due) and due.period <= period
      }
    }
  }

  prove every period: Int {
    if period >= tracker.first_open() {
      standing_before(rules, history, now, period) == tracker.standing_at(min(period, now + 1))
        and tracker.is_at_stake(period)
          == (period >= now or standing_before(rules, history, now, period).streak > 0)
    }
  } by {
    if period >= tracker.first_open() { standing_is_right(tracker, history, period) }
  }
}

// A tracker's open periods give the same standing at any point as its history does.
proof fn standing_is_right(tracker: Tracker, history: [Activity], period: Int) {
  require tracker.follows(history), period >= tracker.first_open()

  spec rules = tracker.rules
  spec now = tracker.now
  spec standing = standing_before(rules, history, now, period)
  claim standing == tracker.standing_at(min(period, now + 1))
  claim (standing.streak > 0)
    == (tracker.closed.streak > 0 or tracker.met().any(earlier => earlier < period))

  first_open = tracker.first_open()
  start = tracker.closed.standing()
  totals_carry_on(rules, history, tracker.open, now, now, first_open, period)
  open_stretch(rules, start, tracker.met(), first_open, period)
  if period > now {
    idle_stretch(rules, start, tracker.met(), first_open, first_open, now + 1, period)
  }
}
