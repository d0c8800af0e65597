// Proofs that a tracker, which forgets closed periods, stands for the whole history of its
// activity.

part of streaks

// The tracker's state is the one that this history gives, however it was reported.
internal spec fn Tracker.follows(self, history: [Activity]) -> Bool {
  @closed.standing() == standing_before(@rules, history, @now, @first_open())
    and sums_up(@open, @rules, history, from: @first_open())
}

spec fn sums_up(progress: Progress, rules: Rules, history: [Activity], from: Int) -> Bool {
  every period: Int {
    if period >= from {
      (progress.get(period) else 0) == min(total_of(history, period), rules.quota)
    }
  }
}

spec fn met_in(progress: Progress, quota: Int) -> [Int] {
  claim every period: Int {
    result.has(period) == (progress.get(period) is some(total) and total >= quota)
  }

  progress.entry_list().filter(entry => entry.value >= quota).map(entry => entry.key)
}

// The open periods that are met.
internal spec fn Tracker.met(self) -> [Int] { met_in(@open, @rules.quota) }

// The standing after the closed periods, and the open ones before `to`.
internal spec fn Tracker.standing_at(self, to: Int) -> Standing {
  replay(@rules, @closed.standing(), @met(), @first_open(), @first_open(), to)
}

internal spec fn Status.standing(self) -> Standing {
  Standing { streak: @current, longest: @longest, skips: @skips, gap: @gap }
}

// Replaying the totals from `middle` on finishes a replay of the history that stopped there.
proof fn totals_carry_on(
  rules: Rules,
  history: [Activity],
  progress: Progress,
  then: Int,
  now: Int,
  middle: Int,
  to: Int,
) {
  require sums_up(progress, rules, history, from: middle)
  require then <= now and middle <= to
  require Int.min_value() <= middle <= max(then - rules.allowance, Int.min_value())

  spec start = standing_before(rules, history, then, middle)
  spec first_open = max(now - rules.allowance, Int.min_value())
  claim standing_before(rules, history, now, to)
    == replay(rules, start, met_in(progress, rules.quota), first_open, middle, to)

  met = met_by(rules, history)

  // Cut the replay at `middle`.
  replay_in_two(rules, blank(), met, now - rules.allowance, Int.min_value(), middle, to)

  // The periods before the cut were already closed `then`, so they look the same `now`.
  replays_agree(
    rules,
    blank(),
    met,
    then - rules.allowance,
    met,
    now - rules.allowance,
    Int.min_value(),
    middle,
  )

  // After the cut, the totals say which periods were met just as the history does.
  replays_agree(
    rules,
    start,
    met,
    now - rules.allowance,
    met_in(progress, rules.quota),
    first_open,
    middle,
    to,
  )
}

// Activity in an open period changes nothing about the closed ones.
proof fn closed_periods_stay(tracker: Tracker, history: [Activity], activity: Activity) {
  spec first_open = tracker.first_open()

  require activity.period >= first_open

  claim standing_before(tracker.rules, history + [activity], tracker.now, first_open)
    == standing_before(tracker.rules, history, tracker.now, first_open)

  rules = tracker.rules
  edge = tracker.now - rules.allowance
  replays_agree(
    rules,
    blank(),
    met_by(rules, history + [activity]),
    edge,
    met_by(rules, history),
    edge,
    Int.min_value(),
    first_open,
  )
}

// What a tracker reports is what the definition gives for its history.
internal proof fn status_is_right(tracker: Tracker, history: [Activity]) {
  require tracker.follows(history)

  spec rules = tracker.rules
  spec now = tracker.now
  claim if tracker.status() returns status {
    status.standing() == reported(rules, history, now)
      and status.confirmed_longest
        == standing_before(rules, history, now, now - rules.allowance).longest
  }

  claim every period: Int {
    if period < now - rules.allowance {
      tracker.needed_in(period) is none
    } else {
      tracker.needed_in(period) is some(amount) and amount == needed_by(rules, history, period)
    }
  }

  first_open = tracker.first_open()
  settled_to = first_short_in(rules, tracker.met(), first_open, now + 1)
  prove settled_to == first_short_in(rules, met_by(rules, history), first_open, now + 1)
  totals_carry_on(rules, history, tracker.open, now, now, first_open, now + 1)
  totals_carry_on(rules, history, tracker.open, now, now, first_open, settled_to)
}
