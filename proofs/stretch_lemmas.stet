// Why the code may take whole stretches of periods at once, where the definition takes one at a
// time.

import ../rules { PeriodKind, Rules }
import ./definition {
  Plan, Standing, have_same_settings, is_sound, on_many_met, on_missed, pattern_rests, pattern_work,
  replay, rests_in, work_count,
}

// A stretch that follows one pattern has that pattern's work periods.
pub proof fn one_pattern_stretch(
  plan: Plan,
  pattern: [PeriodKind],
  from: Int,
  middle: Int,
  to: Int,
) {
  require from <= middle <= to
  require every period in middle..to { rests_in(plan, period) == pattern_rests(pattern, period) }
  claim work_count(plan, from, to)
    == work_count(plan, from, middle) + pattern_work(pattern, middle, to)
  decreases to - middle

  if middle < to { one_pattern_stretch(plan, pattern, from, middle, to - 1) }
}

// A closed stretch in which nothing was met counts as one gap of all its work periods.
pub proof fn quiet_stretch(
  plan: Plan,
  start: Standing,
  met: [Int],
  first_open: Int,
  from: Int,
  quiet_from: Int,
  to: Int,
) {
  require is_sound(plan.rules, start), from <= quiet_from <= to <= first_open
  require every period in met { period < quiet_from or period >= to }
  claim replay(plan, start, met, first_open, from, to) == on_missed(
    plan.rules,
    replay(plan, start, met, first_open, from, quiet_from),
    work_count(plan, quiet_from, to),
  )
  decreases to - quiet_from

  if quiet_from < to {
    quiet_stretch(plan, start, met, first_open, from, quiet_from, to - 1)
  }
}

// Among open periods, all that matters is how many were met, and whether those were all rest.
pub proof fn open_stretch(plan: Plan, start: Standing, met: [Int], first_open: Int, to: Int) {
  require every period in met {
    period >= first_open and met.count(other => other == period) == 1
  }

  claim replay(plan, start, met, first_open, first_open, to) == on_many_met(
    plan.rules,
    start,
    met.count(period => period < to),
    met.all(period => period >= to or rests_in(plan, period)),
  )
  decreases max(to - first_open, 0)

  if first_open < to {
    open_stretch(plan, start, met, first_open, to - 1)
    prove met.count(period => period < to)
      == met.count(period => period < to - 1) + met.count(other => other == to - 1)
    prove met.count(other => other == to - 1) == if met.has(to - 1) { 1 } else { 0 }
    rest_leaves_as_many_spare(plan.rules, start, met.count(period => period < to - 1))
  }
}

// Met rest periods differ from met work periods only in that the gap is still to be paid for.
proof fn rest_leaves_as_many_spare(rules: Rules, start: Standing, count: Int) {
  spec rested = on_many_met(rules, start, count, true)
  spec worked = on_many_met(rules, start, count, false)
  claim rested.streak == worked.streak and rested.longest == worked.longest
  claim rested.skips - rested.gap == worked.skips - worked.gap
  claim count <= 0 or worked.gap == 0

  decreases max(count, 0)

  if count > 0 { rest_leaves_as_many_spare(rules, start, count - 1) }
}

// A replay can stop at any period, and carry on from there.
pub proof fn replay_in_two(
  plan: Plan,
  start: Standing,
  met: [Int],
  first_open: Int,
  from: Int,
  middle: Int,
  to: Int,
) {
  require from <= middle <= to
  claim replay(plan, start, met, first_open, from, to)
    == replay(plan, replay(plan, start, met, first_open, from, middle), met, first_open, middle, to)
  decreases to - middle

  if middle < to {
    replay_in_two(plan, start, met, first_open, from, middle, to - 1)
  }
}

// Two replays agree if the same periods are met, and the same work periods closed short.
pub proof fn replays_agree(
  plan: Plan,
  start: Standing,
  a: [Int],
  a_open: Int,
  b: [Int],
  b_open: Int,
  from: Int,
  to: Int,
) {
  require every period in from..to { a.has(period) == b.has(period) }
  require every period in from..to {
    a.has(period) or rests_in(plan, period) or (period < a_open) == (period < b_open)
  }

  claim replay(plan, start, a, a_open, from, to) == replay(plan, start, b, b_open, from, to)
  decreases max(to - from, 0)

  if from < to {
    replays_agree(plan, start, a, a_open, b, b_open, from, to - 1)
  }
}

// A replay is the same under two plans that rest in the same periods.
pub proof fn plans_replay_alike(
  a: Plan,
  b: Plan,
  start: Standing,
  met: [Int],
  first_open: Int,
  from: Int,
  to: Int,
) {
  require have_same_settings(a.rules, b.rules)
  require every period in from..to { rests_in(a, period) == rests_in(b, period) }
  claim replay(a, start, met, first_open, from, to) == replay(b, start, met, first_open, from, to)
  decreases max(to - from, 0)

  if from < to {
    plans_replay_alike(a, b, start, met, first_open, from, to - 1)
  }
}

// Open periods in which nothing was met change nothing.
pub proof fn idle_stretch(
  plan: Plan,
  start: Standing,
  met: [Int],
  first_open: Int,
  from: Int,
  idle_from: Int,
  to: Int,
) {
  require first_open <= idle_from <= to
  require every period in idle_from..to { not met.has(period) }
  claim replay(plan, start, met, first_open, from, to)
    == replay(plan, start, met, first_open, from, idle_from)
  decreases to - idle_from

  if idle_from < to {
    idle_stretch(plan, start, met, first_open, from, idle_from, to - 1)
  }
}
