// Why the code may take whole stretches of periods at once, where the definition takes one at a
// time.

import ./definition {
  Plan, Standing, blank, count_met, have_same_settings, is_sound, on_many_met, on_met, on_missed,
  pattern_rests, pattern_work, replay, rests_in, work_count,
}
import ./rules { PeriodKind, Rules }

// A stretch that follows one pattern has that pattern's work periods.
internal proof fn one_pattern_stretch(
  plan: Plan,
  pattern: [PeriodKind],
  from: Int,
  middle: Int,
  to: Int,
) {
  require from <= middle <= to
  require every period in middle..to { rests_in(plan, period) == pattern_rests(pattern, period) }
  claim work_count(plan, from, to)
    == work_count(plan, from, middle) + pattern_work(pattern, middle, to)
  decreases to - middle

  if middle < to { one_pattern_stretch(plan, pattern, from, middle, to - 1) }
}

// A closed stretch in which nothing was met counts as one gap of all its work periods.
internal proof fn quiet_stretch(
  plan: Plan,
  start: Standing,
  met: [Int],
  first_open: Int,
  from: Int,
  quiet_from: Int,
  to: Int,
) {
  require is_sound(plan.rules, start), from <= quiet_from <= to <= first_open
  require every period in met { period < quiet_from or period >= to }
  claim replay(plan, start, met, first_open, from, to) == on_missed(
    plan.rules,
    replay(plan, start, met, first_open, from, quiet_from),
    work_count(plan, quiet_from, to),
  )
  decreases to - quiet_from

  if quiet_from < to {
    quiet_stretch(plan, start, met, first_open, from, quiet_from, to - 1)
  }
}

// Among open periods, all that matters is how many were met, and whether those were all rest.
internal proof fn open_stretch(plan: Plan, start: Standing, met: [Int], first_open: Int, to: Int) {
  require every period in met {
    period >= first_open and met.count(other => other == period) == 1
  }

  claim replay(plan, start, met, first_open, first_open, to) == on_many_met(
    plan.rules,
    start,
    met.count(period => period < to),
    met.all(period => period >= to or rests_in(plan, period)),
  )
  decreases max(to - first_open, 0)

  if first_open < to {
    open_stretch(plan, start, met, first_open, to - 1)
    prove met.count(period => period < to)
      == met.count(period => period < to - 1) + met.count(other => other == to - 1)
    prove met.count(other => other == to - 1) == if met.has(to - 1) { 1 } else { 0 }
    rest_leaves_as_many_spare(plan.rules, start, met.count(period => period < to - 1))
  }
}

// Met rest periods differ from met work periods only in that the gap is still to be paid for.
proof fn rest_leaves_as_many_spare(rules: Rules, start: Standing, count: Int) {
  spec rested = on_many_met(rules, start, count, true)
  spec worked = on_many_met(rules, start, count, false)
  claim rested.streak == worked.streak and rested.longest == worked.longest
  claim rested.skips - rested.gap == worked.skips - worked.gap
  claim count <= 0 or worked.gap == 0

  decreases max(count, 0)

  if count > 0 { rest_leaves_as_many_spare(rules, start, count - 1) }
}

// A replay can stop at any period, and carry on from there.
internal proof fn replay_in_two(
  plan: Plan,
  start: Standing,
  met: [Int],
  first_open: Int,
  from: Int,
  middle: Int,
  to: Int,
) {
  require from <= middle <= to
  claim replay(plan, start, met, first_open, from, to)
    == replay(plan, replay(plan, start, met, first_open, from, middle), met, first_open, middle, to)
  decreases to - middle

  if middle < to {
    replay_in_two(plan, start, met, first_open, from, middle, to - 1)
  }
}

// Two replays agree if the same periods are met, and the same work periods closed short.
internal proof fn replays_agree(
  plan: Plan,
  start: Standing,
  a: [Int],
  a_open: Int,
  b: [Int],
  b_open: Int,
  from: Int,
  to: Int,
) {
  require every period in from..to { a.has(period) == b.has(period) }
  require every period in from..to {
    a.has(period) or rests_in(plan, period) or (period < a_open) == (period < b_open)
  }

  claim replay(plan, start, a, a_open, from, to) == replay(plan, start, b, b_open, from, to)
  decreases max(to - from, 0)

  if from < to {
    replays_agree(plan, start, a, a_open, b, b_open, from, to - 1)
  }
}

// A replay is the same under two plans that rest in the same periods.
internal proof fn plans_replay_alike(
  a: Plan,
  b: Plan,
  start: Standing,
  met: [Int],
  first_open: Int,
  from: Int,
  to: Int,
) {
  require have_same_settings(a.rules, b.rules)
  require every period in from..to { rests_in(a, period) == rests_in(b, period) }
  claim replay(a, start, met, first_open, from, to) == replay(b, start, met, first_open, from, to)
  decreases max(to - from, 0)

  if from < to {
    plans_replay_alike(a, b, start, met, first_open, from, to - 1)
  }
}

// Open periods in which nothing was met change nothing.
internal proof fn idle_stretch(
  plan: Plan,
  start: Standing,
  met: [Int],
  first_open: Int,
  from: Int,
  idle_from: Int,
  to: Int,
) {
  require first_open <= idle_from <= to
  require every period in idle_from..to { not met.has(period) }
  claim replay(plan, start, met, first_open, from, to)
    == replay(plan, start, met, first_open, from, idle_from)
  decreases to - idle_from

  if idle_from < to {
    idle_stretch(plan, start, met, first_open, from, idle_from, to - 1)
  }
}

// Open periods add as much to a streak whatever became of the periods before them.
internal proof fn open_periods_add_alike(
  plan: Plan,
  met: [Int],
  a_open: Int,
  b_open: Int,
  from: Int,
  middle: Int,
  to: Int,
) {
  require a_open <= middle, b_open <= middle, from <= middle <= to
  claim replay(plan, blank(), met, a_open, from, to).streak
      - replay(plan, blank(), met, a_open, from, middle).streak
    == replay(plan, blank(), met, b_open, from, to).streak
      - replay(plan, blank(), met, b_open, from, middle).streak
  decreases to - middle

  if middle < to {
    open_periods_add_alike(plan, met, a_open, b_open, from, middle, to - 1)
  }
}

// Closing periods changes nothing if those that are short have no streak leading up to them.
internal proof fn closing_is_harmless(
  plan: Plan,
  met: [Int],
  a_open: Int,
  b_open: Int,
  from: Int,
  to: Int,
) {
  require a_open <= b_open
  require every period in max(from, a_open)..min(to, b_open) {
    met.has(period)
      or rests_in(plan, period)
      or replay(plan, blank(), met, a_open, from, period).streak == 0
  }

  claim replay(plan, blank(), met, a_open, from, to) == replay(plan, blank(), met, b_open, from, to)
  decreases max(to - from, 0)

  if from < to { closing_is_harmless(plan, met, a_open, b_open, from, to - 1) }
}

// Open periods take nothing from a streak. All that they take from the skips is the gap before
// them, whole, and only if a work period among them is met.
internal proof fn open_periods_cost_only_the_gap(
  plan: Plan,
  met: [Int],
  first_open: Int,
  from: Int,
  middle: Int,
  to: Int,
) {
  require first_open <= middle, from <= middle <= to

  spec before = replay(plan, blank(), met, first_open, from, middle)
  spec after = replay(plan, blank(), met, first_open, from, to)
  claim after.streak >= before.streak and (after.gap == before.gap or after.gap == 0)
  claim after.skips - after.gap >= before.skips - before.gap
  claim if after.skips < before.skips {
    after.gap == 0 and any period in middle..to { met.has(period) and not rests_in(plan, period) }
  }

  decreases to - middle

  if middle < to {
    open_periods_cost_only_the_gap(plan, met, first_open, from, middle, to - 1)
  }
}

// Meeting one more open period adds one to the streak. If it's a rest period, that's just as if it
// had come after all the others.
internal proof fn one_more_met(
  plan: Plan,
  met: [Int],
  more: [Int],
  extra: Int,
  first_open: Int,
  from: Int,
  to: Int,
) {
  require first_open <= extra, from <= extra < to, not met.has(extra)
  require every period in from..to { more.has(period) == (met.has(period) or period == extra) }

  spec before = replay(plan, blank(), met, first_open, from, to)
  spec after = replay(plan, blank(), more, first_open, from, to)
  claim after.streak == before.streak + 1 and after.longest >= before.longest
  claim if rests_in(plan, extra) { after == on_met(plan.rules, before, true) }

  decreases to - extra

  if extra < to - 1 {
    one_more_met(plan, met, more, extra, first_open, from, to - 1)
  } else {
    // Nothing differs before the extra period.
    replays_agree(plan, blank(), met, first_open, more, first_open, from, extra)
  }
}

// A streak that's longer than a stretch's met periods began before it. If no work period in the
// stretch was met, each one of them is then in the gap.
internal proof fn misses_stay_in_the_gap(
  plan: Plan,
  met: [Int],
  first_open: Int,
  from: Int,
  middle: Int,
  to: Int,
) {
  require from <= middle <= to
  require every period in middle..to {
    rests_in(plan, period) or (period < first_open and not met.has(period))
  }

  spec after = replay(plan, blank(), met, first_open, from, to)
  claim if after.streak > count_met(met, middle, to) { after.gap >= work_count(plan, middle, to) }

  decreases to - middle

  if middle < to {
    misses_stay_in_the_gap(plan, met, first_open, from, middle, to - 1)
  }
}

// Open periods add one to the streak for each of them that's met.
internal proof fn open_periods_add_those_met(
  plan: Plan,
  met: [Int],
  first_open: Int,
  from: Int,
  count_from: Int,
  middle: Int,
  to: Int,
) {
  require first_open <= middle, from <= count_from <= middle <= to
  claim replay(plan, blank(), met, first_open, from, to).streak
      - replay(plan, blank(), met, first_open, from, middle).streak
    == count_met(met, count_from, to) - count_met(met, count_from, middle)
  decreases to - middle

  if middle < to {
    open_periods_add_those_met(plan, met, first_open, from, count_from, middle, to - 1)
  }
}

// Making more of the open periods rest changes nothing, except that a gap may be left unpaid.
internal proof fn more_rest_only_holds_the_gap(
  plan: Plan,
  rested: Plan,
  met: [Int],
  first_open: Int,
  from: Int,
  to: Int,
) {
  require plan.rules == rested.rules
  require every period in from..to {
    rests_in(plan, period) == rests_in(rested, period)
      or (period >= first_open and rests_in(rested, period))
  }

  spec before = replay(plan, blank(), met, first_open, from, to)
  spec after = replay(rested, blank(), met, first_open, from, to)
  claim after.streak == before.streak and after.longest == before.longest
  claim after.skips - after.gap == before.skips - before.gap
  claim after.gap == before.gap or (before.gap == 0 and to > first_open)

  decreases max(to - from, 0)

  if from < to {
    more_rest_only_holds_the_gap(plan, rested, met, first_open, from, to - 1)
  }
}
