// What's asked of each period, once time off is laid over the rules.

import ./bookings { Bookings, TimeOff }
import ./rules { PeriodKind, Rules, is_rest_in, work_between }

internal data Schedule { time_off: Bookings = Bookings() }

internal fn Schedule.is_rest(self, rules: Rules, period: Int) -> Bool {
  @time_off.has(period) or is_rest_in(rules.pattern, period)
}

// Some periods in a row that follow one pattern, up to and including `last`.
internal data Stretch { pattern: [PeriodKind], last: Int }

const all_rest: List<PeriodKind> = [:rest]

// The stretch from this period to wherever the schedule next changes.
internal fn Schedule.stretch_from(self, rules: Rules, period: Int) -> Stretch {
  match @time_off.at_or_after(period) {
    some(range) if range.first <= period => Stretch { pattern: all_rest, last: range.last }
    some(range) => Stretch { pattern: rules.pattern, last: range.first - 1 }
    none => Stretch { pattern: rules.pattern, last: Int.max_value() }
  }
}

// Counts the work periods in from..to, a stretch at a time.
internal fn Schedule.work_between(self, rules: Rules, from: Int, to: Int) -> i128 {
  require from <= to

  var count: i128 = 0, next = from
  while next < to {
    stretch = @stretch_from(rules, next)
    end = min(stretch.last, to - 1) + 1
    count += work_between(stretch.pattern, next, end)
    next = end
  }

  count
}

// Drops whatever concerns only earlier periods.
internal fn Schedule.forget_before(edit self, period: Int) {
  if period > Int.min_value() {
    @time_off.remove(TimeOff { first: Int.min_value(), last: period - 1 })
  }
}
