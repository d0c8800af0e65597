// Which quota and pattern hold in each period.

import bytes { Bytes }
import json { Json }
import ./rules { PeriodKind, Positive, Rules }

// A quota and a pattern that hold from the period `from` until the next change starts. As in Rules,
// the pattern's first item is at period 0, and an empty one has no rest.
pub data GoalChange is Json, Bytes { from: Int, quota: Positive, pattern: List<PeriodKind> }

internal type Goals { pub readonly changes: List<GoalChange> }
  claim every i in 0..@changes.size {
    every j in 0..i { @changes[j].from < @changes[i].from }
  }

// Some periods in a row that have one quota and follow one pattern, up to and including `last`.
internal data Stretch { quota: Positive, pattern: [PeriodKind], last: Int }

internal fn Goals.new() -> Goals { Goals { changes: [] } }

// Takes changes in any order. They're sorted first so that each goes at the end, and moves no
// others. The sort is stable, so the later of two for one period still wins.
internal fn Goals.from_log(log: [GoalChange]) -> Goals {
  var goals = Goals()
  for change in log.sorted_by(change => change.from) { goals.put(change) }
  goals
}

// Returns none unless each change starts later than the one before.
internal fn Goals.from_sorted(take changes: List<GoalChange>) -> Goals? {
  for at, change in changes {
    if at > 0 and changes[at - 1].from >= change.from { return none }
  }

  Goals { changes }
}

// The stretch from this period to the next change. The rules hold before the first.
internal fn Goals.stretch_from(self, rules: Rules, period: Int) -> Stretch {
  started = @started_by(period)
  last = if started < @changes.size { @changes[started].from - 1 } else { Int.max_value() }
  if started == 0 {
    return Stretch { quota: rules.quota, pattern: rules.pattern, last }
  }

  Stretch { quota: @changes[started - 1].quota, pattern: @changes[started - 1].pattern, last }
}

// Adds a change, in place of any that starts in the same period.
internal fn Goals.put(edit self, take change: GoalChange) {
  started = @started_by(change.from)
  if started > 0 and @changes[started - 1].from == change.from {
    @changes[started - 1] = change
  } else {
    @changes.insert(started, change)
  }
}

// Drops the changes that another has taken over from by this period.
internal fn Goals.forget_before(edit self, period: Int) {
  started = @started_by(period)
  if started > 1 { @changes.remove_range(0, started - 1) }
}

// How many changes start in this period or before it.
fn Goals.started_by(self, period: Int) -> Int {
  @changes.partition_point(change => change.from <= period)
}
