// What's asked of each period, once time off is laid over its goal.

import ./bookings { Bookings, TimeOff }
import ./goals { Goals, Stretch }
import ./proofs/definition {
  Plan, agree_from, pattern_rests, plan_of, quota_in, rests_in, work_count,
}
import ./proofs/stretch_lemmas { one_pattern_stretch }
import ./rules { PeriodKind, Positive, Rules, is_rest_in, work_between }

internal data Schedule { time_off: Bookings = Bookings(), goals: Goals = Goals() }

internal fn Schedule.quota(self, rules: Rules, period: Int) -> Positive {
  claim result == quota_in(@plan(rules), period)

  @goals.stretch_from(rules, period).quota
}

internal fn Schedule.is_rest(self, rules: Rules, period: Int) -> Bool {
  claim result == rests_in(@plan(rules), period)

  @time_off.has(period) or is_rest_in(@goals.stretch_from(rules, period).pattern, period)
}

// Time off is given as a stretch with this pattern. Counting work periods and searching for a short
// one then pass over a whole booking at once, as over any other rest, with no case for time off.
const all_rest: List<PeriodKind> = [:rest]

// The stretch from this period to wherever the schedule next changes.
internal fn Schedule.stretch_from(self, rules: Rules, period: Int) -> Stretch {
  claim result.last >= period
  claim every later in period..=result.last {
    rests_in(@plan(rules), later) == pattern_rests(result.pattern, later)
  }

  goal = @goals.stretch_from(rules, period)
  range = @time_off.at_or_after(period) else return goal
  if range.first <= period {
    Stretch { ..goal, pattern: all_rest, last: min(goal.last, range.last) }
  } else {
    Stretch { ..goal, last: min(goal.last, range.first - 1) }
  }
}

// Counts the work periods in from..to, a stretch at a time.
internal fn Schedule.work_between(self, rules: Rules, from: Int, to: Int) -> i128 {
  require from <= to
  claim result == work_count(@plan(rules), from, to)

  var count: i128 = 0, next = from
  while next < to {
    // The periods before `next` have been counted.
    invariant from <= next <= to and count == work_count(@plan(rules), from, next)
    decreases to - next

    stretch = @stretch_from(rules, next)
    end = min(stretch.last, to - 1) + 1

    // Up to `end`, the plan's work periods are just those of this pattern.
    proof one_pattern_stretch(@plan(rules), stretch.pattern, from, next, end)
    count += work_between(stretch.pattern, next, end)
    next = end
  }

  count
}

// Drops whatever concerns only earlier periods.
internal fn Schedule.forget_before(edit self, period: Int) {
  claim @has_nothing_before(period)
  claim every rules: Rules { agree_from(@plan(rules), (old self).plan(rules), period) }

  @goals.forget_before(period)
  if period > Int.min_value() {
    @time_off.remove(TimeOff { first: Int.min_value(), last: period - 1 })
  }
}

// No time off comes before this period, and no goal has ended by it.
internal fn Schedule.has_nothing_before(self, period: Int) -> Bool {
  @time_off.ranges.all(range => range.first >= period)
    and (@goals.changes.size <= 1 or @goals.changes[1].from > period)
}

internal spec fn Schedule.plan(self, rules: Rules) -> Plan {
  plan_of(rules, @time_off.ranges, @goals.changes)
}
