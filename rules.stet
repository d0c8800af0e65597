// The rules that a tracker starts with, and which periods a pattern asks for activity in.

part proofs/pattern_lemmas

import json { Json }
import ./proofs/definition { first_open_at, pattern_rests, pattern_work }

pub type Positive = Int where it >= 1
pub type NonNegative = Int where it >= 0

// A work period has to meet the quota. A rest period may, but doesn't have to.
pub type PeriodKind = work | rest

// The quota and the pattern are the starting goal, which holds until the first change of goal. The
// other three are the settings, which hold for every period.
pub data Rules is Json {
  // The total amount that a period needs under the starting goal.
  quota: Positive = 1,

  // The starting goal's work and rest. It repeats in both directions, with its first item at period
  // 0. If it's empty, it has no rest.
  pattern: List<PeriodKind> = [],

  // A skip is earned whenever the streak reaches a multiple of this. With none, no skip is earned.
  skip_every: Positive? = none,

  // A skip that's earned with this many in hand is forfeited, unless paying for a gap makes room
  // for it. With none, there's no limit.
  max_skips: NonNegative? = none,

  // How many periods late activity may be reported. A period stays open until that has passed.
  allowance: NonNegative = 0,
}

// The earliest period that's still open, when the current one is `now`.
internal fn Rules.first_open(self, now: Int) -> Int {
  claim result == first_open_at(self, now)

  // If the allowance reaches back past the first period that there is, they're all open.
  now.checked_sub(@allowance) else Int.min_value()
}

// Whether the starting pattern rests in a period. `Tracker.scheduled` also knows of time off and
// new goals.
pub fn Rules.is_rest(self, period: Int) -> Bool {
  claim result == pattern_rests(@pattern, period)

  is_rest_in(@pattern, period)
}

internal fn is_rest_in(pattern: [PeriodKind], period: Int) -> Bool {
  claim result == pattern_rests(pattern, period)

  not pattern.is_empty() and pattern[period.floor_mod(pattern.size)] is :rest
}

internal fn has_work(pattern: [PeriodKind]) -> Bool { pattern.is_empty() or pattern.has(:work) }

// Counts the work periods in from..to, in a time that doesn't depend on how far apart they are.
// Two periods can be further apart than an Int holds.
internal fn work_between(pattern: [PeriodKind], from: Int, to: Int) -> i128 {
  require from <= to
  claim result == pattern_work(pattern, from, to)

  proof cycles_count_work(pattern, from, to)
  work_before(pattern, to) - work_before(pattern, from)
}

// Counts the work periods from 0 up to this one. The count is negative for a period before 0.
fn work_before(pattern: [PeriodKind], period: Int) -> i128 {
  claim result == work_by_cycles(pattern, period)

  if pattern.is_empty() { return period }

  cycles = period.floor_div(pattern.size)
  position = period.floor_mod(pattern.size)
  i128(cycles) * count_work(pattern) + count_work(pattern[..position])
}

fn count_work(kinds: [PeriodKind]) -> Size { kinds.count(kind => kind is :work) }
