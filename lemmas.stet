// Why the code may take whole stretches of periods at once, where the definition takes one at a
// time.

import ./definition {
  Standing, blank, count_met, is_sound, on_many_met, on_met, on_missed, replay, rests_in,
  work_count,
}
import ./rules { Rules }

// A closed stretch in which nothing was met counts as one gap of all its work periods.
internal proof fn quiet_stretch(
  rules: Rules,
  start: Standing,
  met: [Int],
  first_open: Int,
  from: Int,
  quiet_from: Int,
  to: Int,
) {
  require is_sound(rules, start), from <= quiet_from <= to <= first_open
  require every period in met { period < quiet_from or period >= to }
  claim replay(rules, start, met, first_open, from, to) == on_missed(
    rules,
    replay(rules, start, met, first_open, from, quiet_from),
    work_count(rules, quiet_from, to),
  )
  decreases to - quiet_from

  if quiet_from < to {
    quiet_stretch(rules, start, met, first_open, from, quiet_from, to - 1)
  }
}

// Among open periods, all that matters is how many were met, and whether those were all rest.
internal proof fn open_stretch(
  rules: Rules,
  start: Standing,
  met: [Int],
  first_open: Int,
  to: Int,
) {
  require every period in met {
    period >= first_open and met.count(other => other == period) == 1
  }

  claim replay(rules, start, met, first_open, first_open, to) == on_many_met(
    rules,
    start,
    met.count(period => period < to),
    met.all(period => period >= to or rests_in(rules, period)),
  )
  decreases max(to - first_open, 0)

  if first_open < to {
    open_stretch(rules, start, met, first_open, to - 1)
    prove met.count(period => period < to)
      == met.count(period => period < to - 1) + met.count(other => other == to - 1)
    prove met.count(other => other == to - 1) == if met.has(to - 1) { 1 } else { 0 }
    prove met.all(period => period >= to or rests_in(rules, period))
      == (met.all(period => period >= to - 1 or rests_in(rules, period))
        and (not met.has(to - 1) or rests_in(rules, to - 1)))
    rest_leaves_as_many_spare(rules, start, met.count(period => period < to - 1))
  }
}

// Met rest periods differ from met work periods only in that the gap is still to be paid for.
proof fn rest_leaves_as_many_spare(rules: Rules, start: Standing, count: Int) {
  spec rested = on_many_met(rules, start, count, true)
  spec worked = on_many_met(rules, start, count, false)
  claim rested.streak == worked.streak and rested.longest == worked.longest
  claim rested.skips - rested.gap == worked.skips - worked.gap
  claim count <= 0 or worked.gap == 0

  decreases max(count, 0)

  if count > 0 { rest_leaves_as_many_spare(rules, start, count - 1) }
}

// A replay can stop at any period, and carry on from there.
internal proof fn replay_in_two(
  rules: Rules,
  start: Standing,
  met: [Int],
  first_open: Int,
  from: Int,
  middle: Int,
  to: Int,
) {
  require from <= middle <= to
  claim replay(rules, start, met, first_open, from, to) == replay(
    rules,
    replay(rules, start, met, first_open, from, middle),
    met,
    first_open,
    middle,
    to,
  )
  decreases to - middle

  if middle < to {
    replay_in_two(rules, start, met, first_open, from, middle, to - 1)
  }
}

// Two replays agree if the same periods are met, and the same work periods closed short.
internal proof fn replays_agree(
  rules: Rules,
  start: Standing,
  a: [Int],
  a_open: Int,
  b: [Int],
  b_open: Int,
  from: Int,
  to: Int,
) {
  require every period in from..to { a.has(period) == b.has(period) }
  require every period in from..to {
    a.has(period) or rests_in(rules, period) or (period < a_open) == (period < b_open)
  }

  claim replay(rules, start, a, a_open, from, to) == replay(rules, start, b, b_open, from, to)
  decreases max(to - from, 0)

  if from < to {
    replays_agree(rules, start, a, a_open, b, b_open, from, to - 1)
  }
}

// Open periods in which nothing was met change nothing.
internal proof fn idle_stretch(
  rules: Rules,
  start: Standing,
  met: [Int],
  first_open: Int,
  from: Int,
  idle_from: Int,
  to: Int,
) {
  require first_open <= idle_from <= to
  require every period in idle_from..to { not met.has(period) }
  claim replay(rules, start, met, first_open, from, to)
    == replay(rules, start, met, first_open, from, idle_from)
  decreases to - idle_from

  if idle_from < to {
    idle_stretch(rules, start, met, first_open, from, idle_from, to - 1)
  }
}

// Open periods add as much to a streak whatever became of the periods before them.
internal proof fn open_periods_add_alike(
  rules: Rules,
  met: [Int],
  a_open: Int,
  b_open: Int,
  from: Int,
  middle: Int,
  to: Int,
) {
  require a_open <= middle, b_open <= middle, from <= middle <= to
  claim replay(rules, blank(), met, a_open, from, to).streak
      - replay(rules, blank(), met, a_open, from, middle).streak
    == replay(rules, blank(), met, b_open, from, to).streak
      - replay(rules, blank(), met, b_open, from, middle).streak
  decreases to - middle

  if middle < to {
    open_periods_add_alike(rules, met, a_open, b_open, from, middle, to - 1)
  }
}

// Closing periods changes nothing if those that are short have no streak leading up to them.
internal proof fn closing_is_harmless(
  rules: Rules,
  met: [Int],
  a_open: Int,
  b_open: Int,
  from: Int,
  to: Int,
) {
  require a_open <= b_open
  require every period in max(from, a_open)..min(to, b_open) {
    met.has(period)
      or rests_in(rules, period)
      or replay(rules, blank(), met, a_open, from, period).streak == 0
  }

  claim replay(rules, blank(), met, a_open, from, to)
    == replay(rules, blank(), met, b_open, from, to)
  decreases max(to - from, 0)

  if from < to {
    closing_is_harmless(rules, met, a_open, b_open, from, to - 1)
  }
}

// Open periods take nothing from a streak. All that they take from the skips is the gap before
// them, whole, and only if a work period among them is met.
internal proof fn open_periods_cost_only_the_gap(
  rules: Rules,
  met: [Int],
  first_open: Int,
  from: Int,
  middle: Int,
  to: Int,
) {
  require first_open <= middle, from <= middle <= to

  spec before = replay(rules, blank(), met, first_open, from, middle)
  spec after = replay(rules, blank(), met, first_open, from, to)
  claim after.streak >= before.streak and (after.gap == before.gap or after.gap == 0)
  claim after.skips - after.gap >= before.skips - before.gap
  claim if after.skips < before.skips {
    after.gap == 0 and any period in middle..to { met.has(period) and not rests_in(rules, period) }
  }

  decreases to - middle

  if middle < to {
    open_periods_cost_only_the_gap(rules, met, first_open, from, middle, to - 1)
  }
}

// Meeting one more open period adds one to the streak. If it's a rest period, that's just as if it
// had come after all the others.
internal proof fn one_more_met(
  rules: Rules,
  met: [Int],
  more: [Int],
  extra: Int,
  first_open: Int,
  from: Int,
  to: Int,
) {
  require first_open <= extra, from <= extra < to, not met.has(extra)
  require every period in from..to { more.has(period) == (met.has(period) or period == extra) }

  spec before = replay(rules, blank(), met, first_open, from, to)
  spec after = replay(rules, blank(), more, first_open, from, to)
  claim after.streak == before.streak + 1 and after.longest >= before.longest
  claim if rests_in(rules, extra) { after == on_met(rules, before, true) }

  decreases to - extra

  if extra < to - 1 {
    one_more_met(rules, met, more, extra, first_open, from, to - 1)
  } else {
    replays_agree(rules, blank(), met, first_open, more, first_open, from, extra)
  }
}

// A streak that's longer than a stretch's met periods began before it. If no work period in the
// stretch was met, each one of them is then in the gap.
internal proof fn misses_stay_in_the_gap(
  rules: Rules,
  met: [Int],
  first_open: Int,
  from: Int,
  middle: Int,
  to: Int,
) {
  require from <= middle <= to
  require every period in middle..to {
    rests_in(rules, period) or (period < first_open and not met.has(period))
  }

  spec after = replay(rules, blank(), met, first_open, from, to)
  claim if after.streak > count_met(met, middle, to) { after.gap >= work_count(rules, middle, to) }

  decreases to - middle

  if middle < to {
    misses_stay_in_the_gap(rules, met, first_open, from, middle, to - 1)
  }
}

// Open periods add one to the streak for each of them that's met.
internal proof fn open_periods_add_those_met(
  rules: Rules,
  met: [Int],
  first_open: Int,
  from: Int,
  count_from: Int,
  middle: Int,
  to: Int,
) {
  require first_open <= middle, from <= count_from <= middle <= to
  claim replay(rules, blank(), met, first_open, from, to).streak
      - replay(rules, blank(), met, first_open, from, middle).streak
    == count_met(met, count_from, to) - count_met(met, count_from, middle)
  decreases to - middle

  if middle < to {
    open_periods_add_those_met(rules, met, first_open, from, count_from, middle, to - 1)
  }
}
