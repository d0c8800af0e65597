// Which quota and pattern hold in each period.

import bytes { Bytes }
import json { Json }
import ./proofs/definition { change_in, none_starting }
import ./rules { PeriodKind, Positive, Rules }

// A quota and a pattern that hold from the period `from` until the next change starts. As in Rules,
// the pattern's first item is at period 0, and an empty one has no rest.
pub data GoalChange is Json, Bytes { from: Int, quota: Positive, pattern: List<PeriodKind> }

internal type Goals { pub readonly changes: List<GoalChange> }
  claim are_in_order(@changes)

spec fn are_in_order(changes: [GoalChange]) -> Bool {
  every i in 0..changes.size {
    every j in 0..i { changes[j].from < changes[i].from }
  }
}

// Some periods in a row that have one quota and follow one pattern, up to and including `last`.
internal data Stretch { quota: Positive, pattern: [PeriodKind], last: Int }

internal fn Goals.new() -> Goals { Goals { changes: [] } }

// Takes changes in any order. Of two for one period, the later wins.
internal fn Goals.from_log(log: [GoalChange]) -> Goals {
  claim every period: Int { change_in(result.changes, period) == change_in(log, period) }

  var latest = Map<Int, GoalChange>()
  for at, change in log {
    invariant every from, kept in latest { kept.from == from and log.has(kept) }
    invariant every period: Int {
      if change_in(log[..at], period) is some(holding) { latest.get(holding.from) == holding }
    }

    latest[change.from] = change
  }

  starts = latest.keys().sorted()
  changes = starts.map(from => latest[from])
  prove every i in 0..starts.size { changes[i].from == starts[i] and log.has(changes[i]) }
  Goals { changes }
}

// Returns none unless each change starts later than the one before.
internal fn Goals.from_sorted(take changes: List<GoalChange>) -> Goals? {
  claim (result is not none) == are_in_order(old changes)
  claim if result is some(goals) { goals.changes == old changes }

  for at, change in changes {
    if at > 0 and changes[at - 1].from >= change.from { return none }
  }

  Goals { changes }
}

// The stretch from this period to the next change. The starting goal holds before the first.
internal fn Goals.stretch_from(self, rules: Rules, period: Int) -> Stretch {
  claim result.last >= period
  claim every later in period..=result.last {
    change_in(@changes, later) == change_in(@changes, period)
  }

  claim if change_in(@changes, period) is some(change) {
    result.quota == change.quota and result.pattern == change.pattern
  } else {
    result.quota == rules.quota and result.pattern == rules.pattern
  }

  started = @started_by(period)
  last = if started < @changes.size { @changes[started].from - 1 } else { Int.max_value() }
  if started == 0 {
    return Stretch { quota: rules.quota, pattern: rules.pattern, last }
  }

  Stretch { quota: @changes[started - 1].quota, pattern: @changes[started - 1].pattern, last }
}

// Adds a change, in place of any that starts in the same period.
internal fn Goals.put(edit self, take change: GoalChange) {
  claim every period: Int {
    change_in(@changes, period) == change_in(old @changes + [old change], period)
  }

  started = @started_by(change.from)
  if started > 0 and @changes[started - 1].from == change.from {
    @changes[started - 1] = change
  } else {
    @changes.insert(started, change)
  }
}

// Drops the change that starts in this period, if there is one.
internal fn Goals.remove(edit self, from: Int) {
  claim @changes == none_starting(old @changes, from)

  started = @started_by(from)
  if started > 0 and @changes[started - 1].from == from { @changes.remove(started - 1) }
}

// Drops the changes that another has taken over from by this period.
internal fn Goals.forget_before(edit self, period: Int) {
  claim every later: Int {
    if later >= period { change_in(@changes, later) == change_in(old @changes, later) }
  }

  claim @changes.size <= 1 or @changes[1].from > period

  started = @started_by(period)
  if started > 1 { @changes.remove_range(0, started - 1) }
}

// How many changes start in this period or before it.
fn Goals.started_by(self, period: Int) -> Int {
  claim 0 <= result <= @changes.size
  claim every at, change in @changes { (at < result) == (change.from <= period) }

  @changes.partition_point(change => change.from <= period)
}
