// Counts how many periods in a row a goal was met.
//
// A period is any Int, such as the number of a day, a week or a build. The current period and those
// within the allowance are open: they take activity, and can't break a streak. Earlier ones are
// closed, and only their tally is kept.

pub module

must only panic explicitly

part follows, saving, scheduling

import bytes { Bytes }
import json { Json }
import ./bookings { Bookings }
import ./definition {
  Plan, Standing, agree_from, ask_alike, blank, first_short_in, have_same_settings, held, is_due,
  is_off, is_sound, met_by, needed_by, on_many_met, plan_of, quota_in, replay, reported, rests_in,
  standing_before, survives_a_miss, total_of,
}
import ./goals { Goals }
import ./lemmas {
  idle_stretch, open_stretch, plans_replay_alike, quiet_stretch, replay_in_two, replays_agree,
}
import ./rules as settings
import ./schedule { Schedule }
import ./tally { Tally, add_counts }
import ./withdrawals { withdrawal_keeps_the_past, withdrawals_agree }

pub type Rules = settings.Rules
pub type PeriodKind = settings.PeriodKind
pub type Positive = settings.Positive
pub type NonNegative = settings.NonNegative

// An amount that was done in a period. The amounts for one period add up.
pub data Activity is Json, Bytes { period: Int, amount: Int = 1 }

// The standing so far. `current` and `longest` pass over open periods that are short of the quota,
// so they can be revised when one of those closes. `skips` and `gap` stop at the first open work
// period that's short, so no report and no passing of time takes back a skip that's shown as earned
// or spent. Only making rest of the period that paid for a gap puts its skips back in hand.
pub data Status is Json {
  // The met periods in the current streak.
  current: NonNegative,

  // The longest streak, counting the current one.
  longest: NonNegative,

  // The longest streak among closed periods. It never goes down, so base awards on this one. A
  // tracker that's rebuilt from a log is a new one, and may have a lower record.
  confirmed_longest: NonNegative,

  // The skips in hand, including those that the gap is waiting to use.
  skips: NonNegative,

  // The misses that are still to be paid for. The next met work period spends a skip on each.
  gap: NonNegative,

  // What the current period still needs. It's 0 if that's met or is a rest period.
  needed: NonNegative,

  // This is none if no work period is left, as when the pattern is all rest.
  next_due: Due?,
}

// The first work period that's short of the quota and that the streak depends on. It may be an
// earlier one that's still open, the current one, or one to come.
pub data Due {
  period: Int,

  // What the period still needs.
  amount: Positive,

  // Whether a skip would keep the streak alive if this period closed short.
  can_skip: Bool,
}

// Why an activity wasn't taken.
pub type Refusal =
  | negative_amount(amount: Int)
  | too_early(period: Int, now: Int)
  | too_late(period: Int, first_open: Int)

Refusal is Shown {
  fn text(self) -> Text {
    match self {
      :negative_amount(amount) => "the amount {amount} is negative"
      :too_early(period, now) => "period {period} hasn't begun, as the current period is {now}"
      :too_late(period, first_open) =>
        "period {period} is closed, as the allowance reaches back only to {first_open}"
    }
  }
}

// A tracker was asked to go to a period before its current one.
pub data WentBack { now: Int, to: Int }

WentBack is Shown {
  fn text(self) -> Text { "can't go back from period {@now} to {@to}" }
}

// The total for each period that has activity. A total stops at the highest quota that its period
// could have, since more would change nothing. So it can't overflow.
type Progress = Map<Int, NonNegative>

// Follows one streak.
pub type Tracker {
  // What the tracker started with. A change of goal leaves these as they are.
  pub readonly rules: Rules,

  // The current period.
  pub readonly now: Int,

  closed: Tally,
  open: Progress,
  schedule: Schedule,
}
  claim every period, total in @open {
    @now - @rules.allowance <= period <= @now
      and (period == @now or total <= quota_in(@schedule.plan(@rules), period))
  }
  claim if @rules.max_skips is some(most) {
    @closed.gap <= most and @closed.skips - @closed.gap <= most
  }
  claim @schedule.has_nothing_before(@rules.first_open(@now))

// Starts with no activity, in the period `now`.
pub fn Tracker.new(take rules: Rules, now: Int) -> Tracker {
  claim result.follows(plan_of(old rules, [], []), [])
    and result.rules == old rules
    and result.now == now

  Tracker { rules, now, closed: Tally {}, open: Map(), schedule: Schedule {} }
}

// Builds a tracker from a log in any order, as if each activity had been reported on time. Nothing
// in it is too late, so log only what `record` has taken. To keep time off and changes of goal, use
// `from_scheduled_history`.
pub fn Tracker.from_history(take rules: Rules, history: [Activity], now: Int) -> Tracker
    fails Refusal {
  claim fails == history.any(activity => activity.amount < 0 or activity.period > now)
  claim if fails :negative_amount(amount) {
    amount < 0 and history.any(activity => activity.amount == amount)
  }

  claim if fails :too_early(period, current) {
    period > current == now and history.any(activity => activity.period == period)
  }

  claim never (fails :too_late(_, _))
  claim if succeeds {
    result.follows(plan_of(old rules, [], []), history)
      and result.rules == old rules
      and result.now == now
  }

  Tracker.from_log(rules, Schedule {}, history, now)
}

// Builds a tracker as `from_history` does, with time off and changes of goal for any periods, past
// ones too. Of two changes for one period, the later in the list wins. Leave out time off that was
// canceled, and changes that were withdrawn along with any that they had replaced.
pub fn Tracker.from_scheduled_history(
  take rules: Rules,
  history: [Activity],
  time_off: [TimeOff],
  goal_changes: [GoalChange],
  now: Int,
) -> Tracker fails Refusal | ScheduleRefusal {
  claim fails
    == (time_off.any(range => range.last < range.first)
      or history.any(activity => activity.amount < 0 or activity.period > now))
  claim if fails ScheduleRefusal(reason) {
    reason is :backward(first, last) and last < first and time_off.has(TimeOff { first, last })
  }

  claim if fails Refusal(reason) { is_fault_in(history, now, reason) }
  claim if succeeds {
    result.follows(plan_of(old rules, time_off, goal_changes), history)
      and result.rules == old rules
      and result.now == now
  }

  for range in time_off { refuse_backward(range) }
  schedule = Schedule { time_off: Bookings.from_log(time_off), goals: Goals.from_log(goal_changes) }
  spec sorted = schedule.plan(rules)
  spec given = plan_of(rules, time_off, goal_changes)
  prove agree_from(sorted, given, Int.min_value())
  tracker = Tracker.from_log(rules, schedule, history, now)
  proof follows_new_plan(tracker, tracker, sorted, given, history)
  tracker
}

fn Tracker.from_log(
  take rules: Rules,
  take schedule: Schedule,
  history: [Activity],
  now: Int,
) -> Tracker fails Refusal {
  spec whole = (old schedule).plan(old rules)
  claim fails == history.any(activity => activity.amount < 0 or activity.period > now)
  claim if fails reason { is_fault_in(history, now, reason) }
  claim if succeeds {
    result.follows(whole, history) and result.rules == old rules and result.now == now
  }

  var progress = Progress()
  for at, activity in history {
    invariant sums_up(progress, schedule.plan(rules), history[..at], now, from: Int.min_value())
    invariant every period, _ in progress { period <= now }

    if refusal(activity, Int.min_value(), now) is some(reason) { fail reason }
    add_progress(edit progress, activity, highest_quota(rules, schedule, now, activity.period))
  }

  first_open = rules.first_open(now)
  closed = close_periods(rules, schedule, Tally {}, progress, Int.min_value(), first_open)
  proof totals_carry_on(whole, whole, history, progress, now, now, Int.min_value(), first_open)
  progress.retain((period, _) => period >= first_open)
  schedule.forget_before(first_open)
  prove agree_from(schedule.plan(rules), whole, first_open)
  prove every period, total in progress {
    first_open <= period <= now and (period == now or total <= quota_in(whole, period))
  }

  Tracker { rules, now, closed, open: progress, schedule }
}

spec fn is_fault_in(history: [Activity], now: Int, reason: Refusal) -> Bool {
  match reason {
    :negative_amount(amount) => amount < 0 and history.any(activity => activity.amount == amount)
    :too_early(period, current) =>
      period > current == now and history.any(activity => activity.period == period)
    :too_late(_, _) => false
  }
}

// The earliest period that activity can still be recorded for.
pub fn Tracker.first_open(self) -> Int {
  claim result == max(@now - @rules.allowance, Int.min_value())

  @rules.first_open(@now)
}

// Adds activity to an open period.
pub fn Tracker.record(edit self, activity: Activity) fails Refusal {
  claim succeeds == (activity.amount >= 0 and 0 <= @now - activity.period <= @rules.allowance)
  claim if fails :negative_amount(amount) { amount == activity.amount < 0 }
  claim if fails :too_early(period, now) { period == activity.period > now == @now }
  claim if fails :too_late(period, first_open) {
    period == activity.period < first_open == @first_open()
  }

  claim if fails { identical(self, old self) }
  claim @rules == old @rules and @now == old @now and @closed == old @closed
  claim every plan: Plan, history: List<Activity> {
    if succeeds and (old self).follows(plan, history) { @follows(plan, history + [activity]) }
  }

  if refusal(activity, @first_open(), @now) is some(reason) { fail reason }
  add_progress(edit @open, activity, highest_quota(@rules, @schedule, @now, activity.period))
  prove every plan: Plan, history: List<Activity> {
    if (old self).follows(plan, history) { @follows(plan, history + [activity]) }
  } by {
    same_past(plan, history, plan, history + [activity], @now, @first_open())
  }
}

// Makes `to` the current period, and closes those that fall out of the allowance. That's final, so
// check a long jump first: only a log or an earlier save can undo one that a wrong clock made.
pub fn Tracker.advance(edit self, to: Int) fails WentBack {
  claim fails == (to < old @now)
  claim if fails WentBack { now: current, to: asked } { current == @now and asked == to }
  claim if fails { identical(self, old self) } else { @now == to and @rules == old @rules }
  claim @closed.longest >= old @closed.longest
  claim every plan: Plan, history: List<Activity> {
    if (old self).follows(plan, history) { @follows(plan, history) }
  }

  if to < @now { fail WentBack { now: @now, to } }

  first_open = @rules.first_open(to)
  @closed = close_periods(@rules, @schedule, @closed, @open, @first_open(), first_open)
  @open.retain((period, _) => period >= first_open)
  if edit @open.get(@now) is some(total) {
    total = min(total, highest_quota(@rules, @schedule, to, @now))
  }

  @schedule.forget_before(first_open)
  @now = to
  prove every plan: Plan, history: List<Activity> {
    if (old self).follows(plan, history) { @follows(plan, history) }
  } by {
    if (old self).follows(plan, history) {
      totals_carry_on(
        plan,
        (old self).plan(),
        history,
        old @open,
        old @now,
        to,
        (old self).first_open(),
        first_open,
      )
    }
  }
}

pub fn Tracker.status(self) -> Status {
  spec hoped = @standing_at(@now + 1)
  spec kept = @standing_at(first_short_in(@plan(), @met(), @first_open(), @now + 1))
  claim result.current == hoped.streak and result.longest == hoped.longest
  claim result.skips == held(@rules, kept.skips) and result.gap == kept.gap
  claim result.confirmed_longest == @closed.longest
  claim if @rules.max_skips is some(most) { result.skips <= most }
  claim result.needed == @needed_in(@now)
  claim if result.next_due is some(due) {
    @is_at_stake(due.period)
      and due.amount == @needed_in(due.period)
      and due.can_skip == survives_a_miss(@rules, @standing_at(min(due.period, @now + 1)))
  }

  // No period that could break the streak comes before the one that's due.
  claim every period: Int {
    if period <= Int.max_value() and @needed_in(period) is some(amount) and amount > 0 {
      if @is_at_stake(period) { result.next_due is some(due) and due.period <= period }
    }
  }

  // With no closed streak, the period that holds up the skips may come before the one that's due.
  settled = @walk_from(@first_open())
  at_stake = @first_at_stake()
  due = if at_stake == @first_open() { settled } else { @walk_from(at_stake) }
  current = add_counts(@closed.streak, @met_through(@now))

  proof open_stretch(@plan(), @closed.standing(), @met(), @first_open(), @now + 1)
  prove is_sound(@rules, @closed.standing())

  Status {
    current,
    longest: max(@closed.longest, current),
    confirmed_longest: @closed.longest,
    skips: settled.tally.skips_in_hand(@rules),
    gap: settled.tally.gap,
    needed: @shortfall(@now),
    next_due: if due.short is some(period) {
      Due { period, amount: @shortfall(period), can_skip: due.tally.can_skip(@rules, 1) }
    } else {
      none
    },
  }
}

// What an open or future period still needs, which is 0 if it's met or is a rest period. Returns
// none for a closed one.
pub fn Tracker.needed_in(self, period: Int) -> NonNegative? {
  if period < @first_open() { none } else { @shortfall(period) }
}

fn Tracker.quota(self, period: Int) -> Positive {
  claim result == quota_in(@plan(), period)
  claim never panics
  claim terminates

  @schedule.quota(@rules, period)
}

fn Tracker.is_rest(self, period: Int) -> Bool { @schedule.is_rest(@rules, period) }

fn Tracker.shortfall(self, period: Int) -> NonNegative {
  if @is_rest(period) { 0 } else { max(@quota(period) - total_in(@open, period), 0) }
}

// Where a walk through the periods came to one that's short, if it did, and the tally up to there.
data Walk { short: Int?, tally: Tally }

fn Tracker.walk_from(self, from: Int) -> Walk {
  require @first_open() <= from <= @now

  spec end = first_short_in(@plan(), @met(), from, @now + 1)
  claim result.short == @first_short(from)
  claim result.tally.standing() == @standing_at(end)

  short = @first_short(from)
  prove end == min(short else @now + 1, @now + 1)
  Walk { short, tally: @tally_through(min(short else @now, @now)) }
}

// The first work period from this one on that's short of the quota.
fn Tracker.first_short(self, from: Int) -> Int? {
  claim if result is some(period) { period >= from and @shortfall(period) > 0 }
  claim every period in from..=Int.max_value() {
    if @shortfall(period) > 0 { result is some(first) and first <= period }
  }

  var next = from
  loop {
    invariant next >= from and every period in from..next { @shortfall(period) == 0 }
    decreases Int.max_value() - next

    // A stretch that has work is short within one round of its pattern after the last met period.
    stretch = @schedule.stretch_from(@rules, next)
    if settings.has_work(stretch.pattern) {
      for period in next..=stretch.last {
        if @shortfall(period) > 0 { return period }
      }
    }

    next = try stretch.last.checked_add(1)
  }
}

// The closed tally, with the met open periods up to and including `last` added to it.
fn Tracker.tally_through(self, last: Int) -> Tally {
  claim result.standing() == @standing_at(last + 1)

  met_count = @met_through(last)
  is_all_rest =
    @open.all((period, total) => period > last or total < @quota(period) or @is_rest(period))
  var tally = @closed
  for done in 0..met_count {
    invariant tally.standing() == on_many_met(@rules, @closed.standing(), done, is_all_rest)

    tally = tally.after_met(@rules, is_all_rest)
  }

  prove @met().all(period => period >= last + 1 or rests_in(@plan(), period)) == is_all_rest
  proof open_stretch(@plan(), @closed.standing(), @met(), @first_open(), last + 1)
  tally
}

// Counts the met open periods up to and including `last`.
fn Tracker.met_through(self, last: Int) -> NonNegative {
  claim result == @met().count(period => period < last + 1)

  proof met_before(@open, @plan(), last + 1)
  proof count_same(
    @open.entry_list(),
    entry => entry.key < last + 1 and entry.value >= quota_in(@plan(), entry.key),
    entry => entry.key <= last and entry.value >= @quota(entry.key),
  )
  @open.count((period, total) => period <= last and total >= @quota(period))
}

// The first open period that's part of the current streak, or `now` if there's no streak.
fn Tracker.first_at_stake(self) -> Int {
  claim @first_open() <= result <= @now
  claim if @closed.streak > 0 { result == @first_open() }
  claim every period in @met() { result <= period }
  claim @closed.streak > 0 or result == @now or @met().has(result)

  if @closed.streak > 0 { return @first_open() }

  earlier = met_periods(@rules, @schedule, @open, @first_open(), @now)

  // The prover needs a long search without this step.
  prove every period in @met() { period == @now or earlier.has(period) }
  earlier.first() else @now
}

fn refusal(activity: Activity, first_open: Int, now: Int) -> Refusal? {
  if activity.amount < 0 { return :negative_amount(activity.amount) }
  if activity.period > now { return :too_early(activity.period, now) }
  if activity.period < first_open { return :too_late(activity.period, first_open) }
  none
}

fn total_in(progress: Progress, period: Int) -> NonNegative { progress.get(period) else 0 }

// A past period's quota is fixed, but the current one's can still be changed to anything.
fn highest_quota(rules: Rules, schedule: Schedule, now: Int, period: Int) -> Positive {
  if period < now { schedule.quota(rules, period) } else { Int.max_value() }
}

fn add_progress(edit progress: Progress, activity: Activity, most: Positive) {
  require activity.amount >= 0

  total = total_in(progress, activity.period)
  progress[activity.period] = total + min(activity.amount, most - total)
}

// Adds the periods in from..to to a tally. It steps from one met period to the next, so a long
// silence costs no more than a short one.
fn close_periods(
  rules: Rules,
  schedule: Schedule,
  before: Tally,
  progress: Progress,
  from: Int,
  to: Int,
) -> Tally {
  require from <= to
  proved require is_sound(rules, before.standing())
  spec plan = schedule.plan(rules)
  spec all_met = met_in(progress, plan)
  claim result.standing() == replay(plan, before.standing(), all_met, to, from, to)

  var tally = before, next = from
  met = met_periods(rules, schedule, progress, from, to)
  for at, period in met {
    invariant from <= next <= to and next == if at == 0 { from } else { met[at - 1] + 1 }
    invariant tally.standing() == replay(plan, before.standing(), all_met, to, from, next)

    prove every other in met { other < next or other >= period }
    prove every other in all_met {
      if from <= other < to { met.has(other) }
    }

    proof quiet_stretch(plan, before.standing(), all_met, to, from, next, period)
    tally = tally.after_missed(rules, schedule.work_between(rules, next, period))
    tally = tally.after_met(rules, schedule.is_rest(rules, period))
    next = period + 1
  }

  // No met period is left, so the rest is one quiet stretch.
  prove every other in met { other < next }
  prove every other in all_met {
    if from <= other < to { met.has(other) }
  }

  proof quiet_stretch(plan, before.standing(), all_met, to, from, next, to)
  tally.after_missed(rules, schedule.work_between(rules, next, to))
}

// The periods in from..to that met their quotas, in order.
fn met_periods(
  rules: Rules,
  schedule: Schedule,
  progress: Progress,
  from: Int,
  to: Int,
) -> List<Int> {
  claim every period: Int {
    result.has(period)
      == (from <= period < to
        and total_in(progress, period) >= quota_in(schedule.plan(rules), period))
  }

  claim every i in 0..result.size {
    every j in 0..i { result[j] < result[i] }
  }

  progress.keys()
    .filter(period => from <= period < to and progress[period] >= schedule.quota(rules, period))
    .sorted()
}
