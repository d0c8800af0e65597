// What's asked of each period, once time off is laid over its goal.

import ./bookings { Bookings, TimeOff }
import ./goals { Goals, Stretch }
import ./rules { PeriodKind, Positive, Rules, is_rest_in, work_between }

internal data Schedule { time_off: Bookings = Bookings(), goals: Goals = Goals() }

internal fn Schedule.quota(self, rules: Rules, period: Int) -> Positive {
  @goals.stretch_from(rules, period).quota
}

internal fn Schedule.is_rest(self, rules: Rules, period: Int) -> Bool {
  @time_off.has(period) or is_rest_in(@goals.stretch_from(rules, period).pattern, period)
}

const all_rest: List<PeriodKind> = [:rest]

// The stretch from this period to wherever the schedule next changes.
internal fn Schedule.stretch_from(self, rules: Rules, period: Int) -> Stretch {
  goal = @goals.stretch_from(rules, period)
  range = @time_off.at_or_after(period) else return goal
  if range.first <= period {
    Stretch { ..goal, pattern: all_rest, last: min(goal.last, range.last) }
  } else {
    Stretch { ..goal, last: min(goal.last, range.first - 1) }
  }
}

// Counts the work periods in from..to, a stretch at a time.
internal fn Schedule.work_between(self, rules: Rules, from: Int, to: Int) -> i128 {
  require from <= to

  var count: i128 = 0, next = from
  while next < to {
    stretch = @stretch_from(rules, next)
    end = min(stretch.last, to - 1) + 1
    count += work_between(stretch.pattern, next, end)
    next = end
  }

  count
}

// Drops whatever concerns only earlier periods.
internal fn Schedule.forget_before(edit self, period: Int) {
  @goals.forget_before(period)
  if period > Int.min_value() {
    @time_off.remove(TimeOff { first: Int.min_value(), last: period - 1 })
  }
}
