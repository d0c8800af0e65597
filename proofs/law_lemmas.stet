// Facts about the definition that only the laws need: what closing, meeting or resting in a period
// does to a replay.

import ./definition { Plan, blank, count_met, on_met, replay, rests_in, work_count }
import ./stretch_lemmas { replays_agree }

// Open periods add as much to a streak whatever became of the periods before them.
pub proof fn open_periods_add_alike(
  plan: Plan,
  met: [Int],
  a_open: Int,
  b_open: Int,
  from: Int,
  middle: Int,
  to: Int,
) {
  require a_open <= middle, b_open <= middle, from <= middle <= to
  claim replay(plan, blank(), met, a_open, from, to).streak
      - replay(plan, blank(), met, a_open, from, middle).streak
    == replay(plan, blank(), met, b_open, from, to).streak
      - replay(plan, blank(), met, b_open, from, middle).streak
  decreases to - middle

  if middle < to {
    open_periods_add_alike(plan, met, a_open, b_open, from, middle, to - 1)
  }
}

// Closing periods changes nothing if those that are short have no streak leading up to them.
pub proof fn closing_is_harmless(
  plan: Plan,
  met: [Int],
  a_open: Int,
  b_open: Int,
  from: Int,
  to: Int,
) {
  require a_open <= b_open
  require every period in max(from, a_open)..min(to, b_open) {
    met.has(period)
      or rests_in(plan, period)
      or replay(plan, blank(), met, a_open, from, period).streak == 0
  }

  claim replay(plan, blank(), met, a_open, from, to) == replay(plan, blank(), met, b_open, from, to)
  decreases max(to - from, 0)

  if from < to { closing_is_harmless(plan, met, a_open, b_open, from, to - 1) }
}

// Open periods take nothing from a streak. All that they take from the skips is the gap before
// them, whole, and only if a work period among them is met.
pub proof fn open_periods_cost_only_the_gap(
  plan: Plan,
  met: [Int],
  first_open: Int,
  from: Int,
  middle: Int,
  to: Int,
) {
  require first_open <= middle, from <= middle <= to

  spec before = replay(plan, blank(), met, first_open, from, middle)
  spec after = replay(plan, blank(), met, first_open, from, to)
  claim after.streak >= before.streak and (after.gap == before.gap or after.gap == 0)
  claim after.skips - after.gap >= before.skips - before.gap
  claim if after.skips < before.skips {
    after.gap == 0 and any period in middle..to { met.has(period) and not rests_in(plan, period) }
  }

  decreases to - middle

  if middle < to {
    open_periods_cost_only_the_gap(plan, met, first_open, from, middle, to - 1)
  }
}

// Meeting one more open period adds one to the streak. If it's a rest period, that's just as if it
// had come after all the others.
pub proof fn one_more_met(
  plan: Plan,
  met: [Int],
  more: [Int],
  extra: Int,
  first_open: Int,
  from: Int,
  to: Int,
) {
  require first_open <= extra, from <= extra < to, not met.has(extra)
  require every period in from..to { more.has(period) == (met.has(period) or period == extra) }

  spec before = replay(plan, blank(), met, first_open, from, to)
  spec after = replay(plan, blank(), more, first_open, from, to)
  claim after.streak == before.streak + 1 and after.longest >= before.longest
  claim if rests_in(plan, extra) { after == on_met(plan.rules, before, true) }

  decreases to - extra

  if extra < to - 1 {
    one_more_met(plan, met, more, extra, first_open, from, to - 1)
  } else {
    // Nothing differs before the extra period.
    replays_agree(plan, blank(), met, first_open, more, first_open, from, extra)
  }
}

// A streak that's longer than a stretch's met periods began before it. If no work period in the
// stretch was met, each one of them is then in the gap.
pub proof fn misses_stay_in_the_gap(
  plan: Plan,
  met: [Int],
  first_open: Int,
  from: Int,
  middle: Int,
  to: Int,
) {
  require from <= middle <= to
  require every period in middle..to {
    rests_in(plan, period) or (period < first_open and not met.has(period))
  }

  spec after = replay(plan, blank(), met, first_open, from, to)
  claim if after.streak > count_met(met, middle, to) { after.gap >= work_count(plan, middle, to) }

  decreases to - middle

  if middle < to {
    misses_stay_in_the_gap(plan, met, first_open, from, middle, to - 1)
  }
}

// Open periods add one to the streak for each of them that's met.
pub proof fn open_periods_add_those_met(
  plan: Plan,
  met: [Int],
  first_open: Int,
  from: Int,
  count_from: Int,
  middle: Int,
  to: Int,
) {
  require first_open <= middle, from <= count_from <= middle <= to
  claim replay(plan, blank(), met, first_open, from, to).streak
      - replay(plan, blank(), met, first_open, from, middle).streak
    == count_met(met, count_from, to) - count_met(met, count_from, middle)
  decreases to - middle

  if middle < to {
    open_periods_add_those_met(plan, met, first_open, from, count_from, middle, to - 1)
  }
}

// Making more of the open periods rest changes nothing, except that a gap may be left unpaid.
pub proof fn more_rest_only_holds_the_gap(
  plan: Plan,
  rested: Plan,
  met: [Int],
  first_open: Int,
  from: Int,
  to: Int,
) {
  require plan.rules == rested.rules
  require every period in from..to {
    rests_in(plan, period) == rests_in(rested, period)
      or (period >= first_open and rests_in(rested, period))
  }

  spec before = replay(plan, blank(), met, first_open, from, to)
  spec after = replay(rested, blank(), met, first_open, from, to)
  claim after.streak == before.streak and after.longest == before.longest
  claim after.skips - after.gap == before.skips - before.gap
  claim after.gap == before.gap or (before.gap == 0 and to > first_open)

  decreases max(to - from, 0)

  if from < to {
    more_rest_only_holds_the_gap(plan, rested, met, first_open, from, to - 1)
  }
}
