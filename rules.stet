// The settings of a goal, and which periods it asks for activity in.

import json { Json }

pub type Positive = Int where it >= 1
pub type NonNegative = Int where it >= 0

// A work period has to meet the quota. A rest period may, but doesn't have to.
pub type PeriodKind = work | rest

pub data Rules is Json {
  // The total amount that a period needs.
  quota: Positive = 1,

  // Repeats in both directions, with its first item at period 0. If it's empty, there's no rest.
  pattern: List<PeriodKind> = [],

  // A skip is earned whenever the streak reaches a multiple of this. With none, no skip is earned.
  skip_every: Positive? = none,

  // A skip that's earned with this many in hand is forfeited. With none, there's no limit.
  max_skips: NonNegative? = none,

  // How many periods late activity may be reported. A period stays open until that has passed.
  allowance: NonNegative = 0,
}

// The earliest period that's still open, when the current one is `now`.
internal fn Rules.first_open(self, now: Int) -> Int {
  // If the allowance reaches back past the first period that there is, they're all open.
  now.checked_sub(@allowance) else Int.min_value()
}

pub fn Rules.is_rest(self, period: Int) -> Bool {
  not @pattern.is_empty() and @pattern[period.floor_mod(@pattern.size)] is :rest
}

internal fn Rules.has_work(self) -> Bool { @pattern.is_empty() or @pattern.has(:work) }

// Counts the work periods in from..to, in a time that doesn't depend on how far apart they are.
// Two periods can be further apart than an Int holds.
internal fn Rules.work_between(self, from: Int, to: Int) -> i128 {
  @work_before(to) - @work_before(from)
}

// Counts the work periods from 0 up to this one. The count is negative for a period before 0.
fn Rules.work_before(self, period: Int) -> i128 {
  if @pattern.is_empty() { return period }

  cycles = period.floor_div(@pattern.size)
  position = period.floor_mod(@pattern.size)
  i128(cycles) * count_work(@pattern) + count_work(@pattern[..position])
}

fn count_work(kinds: [PeriodKind]) -> Size { kinds.count(kind => kind is :work) }
