// Terms that several laws are stated in.

part of proved

// This is rest of either kind. It names time off itself, so that the laws don't leave that to
// `rests_in`.
spec fn is_rest_or_off(plan: Plan, period: Int) -> Bool {
  rests_in(plan, period) or is_off(plan.leave, period)
}

// The skips in hand covered every miss, no more than one went on each, and the streak goes on.
spec fn paid_for_whole_gap(before: Status, after: Status, misses: Int) -> Bool {
  before.skips - after.skips <= misses <= before.skips
    and after.gap == 0
    and after.current >= before.current > 0
}

// An open work period is met, and none before it is short. So the gap before it can't grow.
spec fn has_gap_ended(plan: Plan, history: [Activity], now: Int) -> Bool {
  first_open = first_open_at(plan.rules, now)
  any last in first_open..=now {
    not rests_in(plan, last)
      and every period in first_open..=last { needed_by(plan, history, period) == 0 }
  }
}

// Each period before `end` has the same quota, kind and needed amount in both trackers.
spec fn are_alike_before(a: Tracker, b: Tracker, end: Int) -> Bool {
  every period in Int.min_value()..end {
    a.scheduled(period) == b.scheduled(period) and a.needed_in(period) == b.needed_in(period)
  }
}
