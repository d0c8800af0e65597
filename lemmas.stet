// Why the code may take whole stretches of periods at once, where the definition takes one at a
// time.

import ./definition { Standing, is_sound, on_many_met, on_missed, replay, work_count }
import ./rules { Rules }

// A closed stretch in which nothing was met counts as one gap of all its work periods.
internal proof fn quiet_stretch(
  rules: Rules,
  start: Standing,
  met: [Int],
  first_open: Int,
  from: Int,
  quiet_from: Int,
  to: Int,
) {
  require is_sound(start), from <= quiet_from <= to <= first_open
  require every period in met { period < quiet_from or period >= to }
  claim replay(rules, start, met, first_open, from, to) == on_missed(
    replay(rules, start, met, first_open, from, quiet_from),
    work_count(rules, quiet_from, to),
  )
  decreases to - quiet_from

  if quiet_from < to {
    quiet_stretch(rules, start, met, first_open, from, quiet_from, to - 1)
  }
}

// Among open periods, all that matters is how many were met.
internal proof fn open_stretch(
  rules: Rules,
  start: Standing,
  met: [Int],
  first_open: Int,
  to: Int,
) {
  require every period in met {
    period >= first_open and met.count(other => other == period) == 1
  }

  claim replay(rules, start, met, first_open, first_open, to)
    == on_many_met(rules, start, met.count(period => period < to))
  decreases max(to - first_open, 0)

  if first_open < to {
    open_stretch(rules, start, met, first_open, to - 1)
    prove met.count(period => period < to)
      == met.count(period => period < to - 1) + met.count(period => period == to - 1)
  }
}
