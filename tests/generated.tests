// The rules and the calls that generated tests draw. The numbers are small so that streaks, gaps,
// limits, bookings and changes run into each other. Some calls are out of range, to be refused.

import streaks { PeriodKind, Rules, TimeOff }

pub const longest_pattern = 4

pub type Few = Int where 0 <= it <= 3
pub type Pattern = List<PeriodKind> where it.size <= longest_pattern

// A `skip_every` of 0 stands for none.
pub data Settings { skip_every: Few, max_skips: Few?, allowance: Few }
pub data SmallRules { extra_quota: Few, pattern: Pattern, settings: Settings }

pub fn SmallRules.rules(self) -> Rules {
  Settings { skip_every, max_skips, allowance } = @settings
  Rules {
    quota: 1 + @extra_quota,
    pattern: @pattern,
    skip_every: if skip_every == 0 { none } else { skip_every },
    max_skips,
    allowance,
  }
}

// How far before the current period an activity is for.
pub type Lateness = Int where -2 <= it <= 4
pub type Amount = Int where -1 <= it <= 4
pub type Jump = Int where -1 <= it <= 4

// To keep up is to meet the current period and move to the next, once and then this many times
// more.
pub type Step = record(Lateness, Amount) | advance(Jump) | keep_up(Few)

// How far after the current period something begins, and how far after that a range ends.
pub type Lead = Int where -4 <= it <= 5
pub type Reach = Int where -1 <= it <= 5

pub fn range_ahead(now: Int, lead: Lead, reach: Reach) -> TimeOff {
  TimeOff { first: now + lead, last: now + lead + reach }
}

pub type Revision =
  | book(Lead, Reach)
  | cancel(Lead, Reach)
  | change(Lead, extra_quota: Few, Pattern)
  | withdraw(Lead)

pub type Call = step(Step) | revise(Revision)
