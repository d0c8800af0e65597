// What a streak is, one period at a time. These definitions are never compiled, and call none of
// the package's code. The code is proved to agree with them.

import ../rules { PeriodKind, Rules }
import ../streaks { Activity, GoalChange, TimeOff }

pub spec fn pattern_rests(pattern: [PeriodKind], period: Int) -> Bool {
  pattern.size > 0 and pattern[period.floor_mod(pattern.size)] == :rest
}

// How many of the periods in from..to a pattern asks for work in.
pub spec fn pattern_work(pattern: [PeriodKind], from: Int, to: Int) -> Int {
  decreases max(to - from, 0)

  if to <= from { return 0 }
  pattern_work(pattern, from, to - 1) + if pattern_rests(pattern, to - 1) { 0 } else { 1 }
}

// The time off in a log, and each booking and cancellation since.
pub spec type Leave = listed(List<TimeOff>) | booked(Leave, TimeOff) | canceled(Leave, TimeOff)

// All that has been said about a schedule, in the order that it was said. Unlike a tracker, it
// keeps what concerns closed periods. Only a withdrawal takes anything out of it.
pub spec data Plan { rules: Rules, leave: Leave, changes: List<GoalChange> }

pub spec fn plan_of(rules: Rules, time_off: [TimeOff], changes: [GoalChange]) -> Plan {
  Plan { rules, leave: :listed(time_off), changes }
}

pub spec fn Plan.booking(self, range: TimeOff) -> Plan {
  Plan { ..self, leave: :booked(@leave, range) }
}

pub spec fn Plan.canceling(self, range: TimeOff) -> Plan {
  Plan { ..self, leave: :canceled(@leave, range) }
}

pub spec fn Plan.changing(self, change: GoalChange) -> Plan {
  Plan { ..self, changes: @changes + [change] }
}

// After a withdrawal, it's as if no change for that period had been made.
pub spec fn Plan.withdrawing(self, from: Int) -> Plan {
  Plan { ..self, changes: none_starting(@changes, from) }
}

pub spec fn none_starting(changes: [GoalChange], from: Int) -> [GoalChange] {
  changes.filter(change => change.from != from)
}

pub spec fn covers(range: TimeOff, period: Int) -> Bool { range.first <= period <= range.last }

pub spec fn any_covers(ranges: [TimeOff], period: Int) -> Bool {
  any range in ranges { covers(range, period) }
}

pub spec fn is_off(leave: Leave, period: Int) -> Bool {
  match leave {
    :listed(ranges) => any_covers(ranges, period)
    :booked(before, range) => is_off(before, period) or covers(range, period)
    :canceled(before, range) => is_off(before, period) and not covers(range, period)
  }
}

// The change that holds in a period is the last to have started. Of two that started together, it's
// the later in the list.
pub spec fn change_in(changes: [GoalChange], period: Int) -> GoalChange? {
  claim if result is some(change) { change.from <= period and changes.has(change) }
  claim every other in changes {
    if other.from <= period { result is some(change) and other.from <= change.from }
  }

  last = changes.last() else return none
  earlier = change_in(changes[..changes.size - 1], period)
  is_overtaken = earlier is some(other) and other.from > last.from
  if last.from > period or is_overtaken { earlier } else { last }
}

pub spec fn quota_in(plan: Plan, period: Int) -> Int {
  opaque

  claim result >= 1

  if change_in(plan.changes, period) is some(change) { change.quota } else { plan.rules.quota }
}

pub spec fn pattern_in(plan: Plan, period: Int) -> [PeriodKind] {
  if change_in(plan.changes, period) is some(change) { change.pattern } else { plan.rules.pattern }
}

pub spec fn rests_in(plan: Plan, period: Int) -> Bool {
  opaque

  is_off(plan.leave, period) or pattern_rests(pattern_in(plan, period), period)
}

// Two plans give a period the same quota, and it's rest in both or in neither.
pub spec fn ask_alike(a: Plan, b: Plan, period: Int) -> Bool {
  quota_in(a, period) == quota_in(b, period) and rests_in(a, period) == rests_in(b, period)
}

// The settings are the rules other than the starting goal.
pub spec fn have_same_settings(a: Rules, b: Rules) -> Bool {
  a.skip_every == b.skip_every and a.max_skips == b.max_skips and a.allowance == b.allowance
}

// Two plans differ only before this period.
pub spec fn agree_from(a: Plan, b: Plan, from: Int) -> Bool {
  opaque

  claim if result { a.rules == b.rules }
  claim every period: Int {
    if result and period >= from { ask_alike(a, b, period) }
  }

  a.rules == b.rules and every period: Int {
    if period >= from {
      is_off(a.leave, period) == is_off(b.leave, period)
        and change_in(a.changes, period) == change_in(b.changes, period)
    }
  }
}

// How many of the periods in from..to aren't rest periods.
pub spec fn work_count(plan: Plan, from: Int, to: Int) -> Int {
  claim 0 <= result <= max(to - from, 0)
  decreases max(to - from, 0)

  if to <= from { return 0 }
  work_count(plan, from, to - 1) + if rests_in(plan, to - 1) { 0 } else { 1 }
}

// How many of the periods in from..to are among those that met the quota.
pub spec fn count_met(met: [Int], from: Int, to: Int) -> Int {
  claim result >= 0
  decreases max(to - from, 0)

  if to <= from { return 0 }
  count_met(met, from, to - 1) + if met.has(to - 1) { 1 } else { 0 }
}

pub spec data Standing { streak: Int, longest: Int, skips: Int, gap: Int }

pub spec fn blank() -> Standing { Standing { streak: 0, longest: 0, skips: 0, gap: 0 } }

// How many of a standing's skips are in hand. Any others were earned in rest periods with the hand
// full, and are waiting for the room that paying for the gap will make.
pub spec fn held(rules: Rules, skips: Int) -> Int {
  if rules.max_skips is some(most) { min(skips, most) } else { skips }
}

// A met work period ends the gap, at the cost of a skip for each miss in it, and may then earn a
// skip. A met rest period leaves as many to spare, but pays for no miss.
pub spec fn on_met(rules: Rules, before: Standing, is_rest: Bool) -> Standing {
  streak = before.streak + 1
  left = before.skips - before.gap
  earns = rules.skip_every is some(interval) and streak % interval == 0
  spare = left + if earns and has_room(rules, left) { 1 } else { 0 }
  gap = if is_rest { before.gap } else { 0 }
  Standing { streak, longest: max(before.longest, streak), skips: spare + gap, gap }
}

spec fn has_room(rules: Rules, skips: Int) -> Bool {
  not (rules.max_skips is some(most) and skips >= most)
}

// Misses widen the gap for as long as the skips in hand cover all of it. After that the streak is
// over, and only those are kept.
pub spec fn on_missed(rules: Rules, before: Standing, count: Int) -> Standing {
  if before.streak > 0 and before.gap + count <= held(rules, before.skips) {
    Standing { ..before, gap: before.gap + count }
  } else {
    Standing { ..before, streak: 0, skips: held(rules, before.skips), gap: 0 }
  }
}

// The earliest period that's open when the current one is `now`. It stops at the lowest Int, since
// there's no period before that.
pub spec fn first_open_at(rules: Rules, now: Int) -> Int {
  max(now - rules.allowance, Int.min_value())
}

// The standing after the periods in from..to, of which those in `met` met the quota.
pub spec fn replay(
  plan: Plan,
  start: Standing,
  met: [Int],
  first_open: Int,
  from: Int,
  to: Int,
) -> Standing {
  claim if is_sound(plan.rules, start) { is_sound(plan.rules, result) }
  claim result.longest >= start.longest
  claim if met.is_empty() and start == blank() { result == blank() }
  decreases max(to - from, 0)

  if to <= from { return start }
  period = to - 1
  before = replay(plan, start, met, first_open, from, period)
  if met.has(period) {
    on_met(plan.rules, before, rests_in(plan, period))
  } else if period >= first_open or rests_in(plan, period) {
    before
  } else {
    on_missed(plan.rules, before, 1)
  }
}

pub spec fn is_sound(rules: Rules, standing: Standing) -> Bool {
  spare = standing.skips - standing.gap
  0 <= standing.gap <= held(rules, standing.skips)
    and held(rules, spare) == spare
    and standing.streak >= 0
    and (standing.streak > 0 or standing.gap == 0)
}

// The standing after some met periods of one kind, with no miss between them.
pub spec fn on_many_met(rules: Rules, before: Standing, count: Int, is_rest: Bool) -> Standing {
  claim result.streak == before.streak + max(count, 0)
  claim result.longest
    == if count <= 0 { before.longest } else { max(before.longest, result.streak) }
  decreases max(count, 0)

  if count <= 0 { return before }
  on_met(rules, on_many_met(rules, before, count - 1, is_rest), is_rest)
}

// All that was done in a period, with no regard to when or in what order it was reported.
pub spec fn total_of(history: [Activity], period: Int) -> Int {
  history.sum(activity => if activity.period == period { activity.amount } else { 0 })
}

// The periods whose activity adds up to their quotas.
pub spec fn met_by(plan: Plan, history: [Activity]) -> [Int] {
  claim every period: Int {
    result.has(period) == (total_of(history, period) >= quota_in(plan, period))
  }

  history
    .map(activity => activity.period)
    .filter(period => total_of(history, period) >= quota_in(plan, period))
}

// The standing after every period before `to`, as it's seen from the period `now`.
pub spec fn standing_before(plan: Plan, history: [Activity], now: Int, to: Int) -> Standing {
  replay(plan, blank(), met_by(plan, history), first_open_at(plan.rules, now), Int.min_value(), to)
}

// The first work period in from..to that isn't met, or `to` if there's none.
pub spec fn first_short_in(plan: Plan, met: [Int], from: Int, to: Int) -> Int {
  claim min(from, to) <= result <= to
  claim result == to or not (met.has(result) or rests_in(plan, result))
  claim every period in from..result { met.has(period) or rests_in(plan, period) }
  decreases max(to - from, 0)

  if to <= from { return to }
  if met.has(from) or rests_in(plan, from) { first_short_in(plan, met, from + 1, to) } else { from }
}

// Skips are counted only up to here, the first open work period that's short. What comes after it
// depends on whether it's met in time.
pub spec fn settled_until(plan: Plan, history: [Activity], now: Int) -> Int {
  first_open = first_open_at(plan.rules, now)
  first_short_in(plan, met_by(plan, history), first_open, now + 1)
}

// What the status says in the period `now`.
pub spec fn reported(plan: Plan, history: [Activity], now: Int) -> Standing {
  settled = standing_before(plan, history, now, settled_until(plan, history, now))
  Standing {
    ..standing_before(plan, history, now, now + 1),
    skips: held(plan.rules, settled.skips),
    gap: settled.gap,
  }
}

// What a period lacks of the quota, unless it's a rest period.
pub spec fn needed_by(plan: Plan, history: [Activity], period: Int) -> Int {
  if rests_in(plan, period) {
    0
  } else {
    max(quota_in(plan, period) - total_of(history, period), 0)
  }
}

// Whether a period still takes activity and needs some. One in the past counts only if a streak
// leads up to it.
pub spec fn is_due(plan: Plan, history: [Activity], now: Int, period: Int) -> Bool {
  first_open_at(plan.rules, now) <= period <= Int.max_value()
    and needed_by(plan, history, period) > 0
    and (period >= now or standing_before(plan, history, now, period).streak > 0)
}

pub spec fn survives_a_miss(rules: Rules, standing: Standing) -> Bool {
  on_missed(rules, standing, 1).streak > 0
}
