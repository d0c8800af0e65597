// Counts how many periods in a row a goal was met.
//
// A period is any Int, such as the number of a day, a week or a build. The current period and those
// within the allowance are open: they take activity, and can't break a streak. Earlier ones are
// closed, and only their tally is kept.

pub module

must only panic explicitly

// The everyday calls are in this file, and the other public ones are in these.
part log_calls, saving, schedule_calls

// These have the work behind the calls.
part closing, status_search, totals

// This only proves.
part proofs/follows

import bytes { Bytes }
import json { Json }
import ./bookings { Bookings }
import ./goals { Goals }
import ./proofs/definition {
  Plan, Standing, agree_from, ask_alike, blank, first_open_at, first_short_in, have_same_settings,
  held, is_due, is_off, is_sound, met_by, needed_by, on_many_met, plan_of, quota_in, replay,
  reported, rests_in, standing_before, survives_a_miss, total_of,
}
import ./proofs/stretch_lemmas {
  idle_stretch, open_stretch, plans_replay_alike, quiet_stretch, replay_in_two, replays_agree,
}
import ./proofs/withdrawal_lemmas { withdrawal_keeps_the_past, withdrawals_agree }
import ./rules { has_work }
import ./schedule { Schedule }
import ./tally { Tally, add_counts }

pub type Rules = rules.Rules
pub type PeriodKind = rules.PeriodKind
pub type Positive = rules.Positive
pub type NonNegative = rules.NonNegative

// An amount that was done in a period. The amounts for one period add up.
pub data Activity is Json, Bytes { period: Int, amount: Int = 1 }

// The standing so far. `current` and `longest` pass over open periods that are short of the quota,
// so they can be revised when one of those closes. `skips` and `gap` stop at the first open work
// period that's short, so no report and no passing of time takes back a skip that's shown as earned
// or spent. Only making rest of the period that paid for a gap puts its skips back in hand.
pub data Status is Json {
  // The met periods in the current streak.
  current: NonNegative,

  // The longest streak, counting the current one.
  longest: NonNegative,

  // The longest streak among closed periods. It never goes down, so base awards on this one. A
  // tracker that's rebuilt from a log is a new one, and may have a lower record.
  confirmed_longest: NonNegative,

  // The skips in hand, including those that the gap is waiting to use.
  skips: NonNegative,

  // The misses that are still to be paid for. The next met work period spends a skip on each.
  gap: NonNegative,

  // What the current period still needs. It's 0 if that's met or is a rest period.
  needed: NonNegative,

  // This is none if no work period is left, as when the pattern is all rest.
  next_due: Due?,
}

// The first work period that's short of the quota and that the streak depends on. It may be an
// earlier one that's still open, the current one, or one to come.
pub data Due {
  period: Int,

  // What the period still needs.
  amount: Positive,

  // Whether a skip would keep the streak alive if this period closed short.
  can_skip: Bool,
}

// Why an activity wasn't taken.
pub type Refusal =
  | negative_amount(amount: Int)
  | too_early(period: Int, now: Int)
  | too_late(period: Int, first_open: Int)

Refusal is Shown {
  fn text(self) -> Text {
    match self {
      :negative_amount(amount) => "the amount {amount} is negative"
      :too_early(period, now) => "period {period} hasn't begun, as the current period is {now}"
      :too_late(period, first_open) =>
        "period {period} is closed, as the allowance reaches back only to {first_open}"
    }
  }
}

// A tracker was asked to go to a period before its current one.
pub data WentBack { now: Int, to: Int }

WentBack is Shown {
  fn text(self) -> Text { "can't go back from period {@now} to {@to}" }
}

// Follows one streak.
pub type Tracker {
  // What the tracker started with. A change of goal leaves these as they are.
  pub readonly rules: Rules,

  // The current period.
  pub readonly now: Int,

  closed: Tally,
  open: Progress,
  schedule: Schedule,
}
  claim every period, total in @open {
    @now - @rules.allowance <= period <= @now
      and total <= cap_in(@schedule.plan(@rules), @now, period)
  }
  claim if @rules.max_skips is some(most) {
    @closed.gap <= most and @closed.skips - @closed.gap <= most
  }
  claim @schedule.has_nothing_before(@rules.first_open(@now))

// Starts with no activity, in the period `now`.
pub fn Tracker.new(take rules: Rules, now: Int) -> Tracker {
  claim result.follows(plan_of(old rules, [], []), [])
    and result.rules == old rules
    and result.now == now

  Tracker { rules, now, closed: Tally {}, open: Map(), schedule: Schedule {} }
}

// The earliest period that activity can still be recorded for.
pub fn Tracker.first_open(self) -> Int {
  claim result == max(@now - @rules.allowance, Int.min_value())

  @rules.first_open(@now)
}

// Adds activity to an open period.
pub fn Tracker.record(edit self, activity: Activity) fails Refusal {
  claim succeeds == (activity.amount >= 0 and 0 <= @now - activity.period <= @rules.allowance)
  claim if fails :negative_amount(amount) { amount == activity.amount < 0 }
  claim if fails :too_early(period, now) { period == activity.period > now == @now }
  claim if fails :too_late(period, first_open) {
    period == activity.period < first_open == @first_open()
  }

  claim if fails { identical(self, old self) }
  claim @rules == old @rules and @now == old @now and @closed == old @closed
  claim every plan: Plan, history: List<Activity> {
    if succeeds and (old self).follows(plan, history) { @follows(plan, history + [activity]) }
  }

  refuse_impossible(activity, @now)
  if activity.period < @first_open() { fail :too_late(activity.period, @first_open()) }

  add_progress(edit @open, activity, total_cap(@rules, @schedule, @now, activity.period))
  prove every plan: Plan, history: List<Activity> {
    if (old self).follows(plan, history) { @follows(plan, history + [activity]) }
  } by {
    same_past(plan, history, plan, history + [activity], @now, @first_open())
  }
}

// Makes `to` the current period, and closes those that fall out of the allowance. That's final, so
// check a long jump first: only a log or an earlier save can undo one that a wrong clock made.
pub fn Tracker.advance(edit self, to: Int) fails WentBack {
  claim fails == (to < old @now)
  claim if fails WentBack { now: current, to: asked } { current == @now and asked == to }
  claim if fails { identical(self, old self) } else { @now == to and @rules == old @rules }
  claim @closed.longest >= old @closed.longest
  claim every plan: Plan, history: List<Activity> {
    if (old self).follows(plan, history) { @follows(plan, history) }
  }

  if to < @now { fail WentBack { now: @now, to } }

  first_open = @rules.first_open(to)
  @closed = close_periods(@rules, @schedule, @closed, @open, @first_open(), first_open)
  @open.retain((period, _) => period >= first_open)

  // The period that's left behind becomes a past one, so its cap falls to its quota.
  if to > @now and edit @open.get(@now) is some(total) {
    total = min(total, @schedule.quota(@rules, @now))
  }

  @schedule.forget_before(first_open)
  @now = to
  prove every plan: Plan, history: List<Activity> {
    if (old self).follows(plan, history) { @follows(plan, history) }
  } by {
    if (old self).follows(plan, history) {
      totals_carry_on(
        plan,
        (old self).plan(),
        history,
        old @open,
        old @now,
        to,
        (old self).first_open(),
        first_open,
      )
    }
  }
}

// The streak, the record, the skips and what's needed next.
pub fn Tracker.status(self) -> Status {
  spec hoped = @standing_at(@now + 1)
  spec kept = @standing_at(first_short_in(@plan(), @met(), @first_open(), @now + 1))
  claim result.current == hoped.streak and result.longest == hoped.longest
  claim result.skips == held(@rules, kept.skips) and result.gap == kept.gap
  claim result.confirmed_longest == @closed.longest
  claim if @rules.max_skips is some(most) { result.skips <= most }
  claim result.needed == @needed_in(@now)
  claim if result.next_due is some(due) {
    @is_at_stake(due.period)
      and due.amount == @needed_in(due.period)
      and due.can_skip == survives_a_miss(@rules, @standing_at(min(due.period, @now + 1)))
  }

  // No period that could break the streak comes before the one that's due.
  claim every period: Int {
    if period <= Int.max_value() and @needed_in(period) is some(amount) and amount > 0 {
      if @is_at_stake(period) { result.next_due is some(due) and due.period <= period }
    }
  }

  // With no closed streak, the period that holds up the skips may come before the one that's due.
  settled = @walk_from(@first_open())
  at_stake = @first_at_stake()
  walk_to_due = if at_stake == @first_open() { settled } else { @walk_from(at_stake) }
  current = add_counts(@closed.streak, @met_through(@now))

  proof open_stretch(@plan(), @closed.standing(), @met(), @first_open(), @now + 1)
  prove is_sound(@rules, @closed.standing())

  Status {
    current,
    longest: max(@closed.longest, current),
    confirmed_longest: @closed.longest,
    skips: settled.tally.skips_in_hand(@rules),
    gap: settled.tally.gap,
    needed: @shortfall(@now),
    next_due: if walk_to_due.short is some(period) {
      Due { period, amount: @shortfall(period), can_skip: walk_to_due.tally.can_skip(@rules, 1) }
    } else {
      none
    },
  }
}

// What an open or future period still needs, which is 0 if it's met or is a rest period. Returns
// none for a closed one.
pub fn Tracker.needed_in(self, period: Int) -> NonNegative? {
  if period < @first_open() { none } else { @shortfall(period) }
}

fn Tracker.quota(self, period: Int) -> Positive {
  claim result == quota_in(@plan(), period)
  claim never panics
  claim terminates

  @schedule.quota(@rules, period)
}

fn Tracker.is_rest(self, period: Int) -> Bool { @schedule.is_rest(@rules, period) }

fn Tracker.shortfall(self, period: Int) -> NonNegative {
  if @is_rest(period) { 0 } else { max(@quota(period) - total_in(@open, period), 0) }
}

// No such activity can have been done, so it's refused in a log too.
fn refuse_impossible(activity: Activity, now: Int) fails Refusal {
  if activity.amount < 0 { fail :negative_amount(activity.amount) }
  if activity.period > now { fail :too_early(activity.period, now) }
}
