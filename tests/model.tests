// Compares the package with a slow model, which keeps every activity and reads the whole calendar
// again for each answer. The model uses the package's data types, and none of its code.

import bytes
import json
import streaks { Activity, Due, GoalChange, Rules, Scheduled, Status, TimeOff, Tracker }
import ./generated { Few, Revision, SmallRules, Step, longest_pattern, range_ahead }
import ./helpers { saved_and_read }

// Nothing happens before this period.
const dawn = -10

data Model {
  rules: Rules,
  now: Int,
  log: List<Activity> = [],
  time_off: Set<Int> = Set(),
  changes: Map<Int, GoalChange> = Map(),
}

// Looks back from a period for the change that holds in it.
fn Model.change(self, period: Int) -> read GoalChange? {
  @changes.get(try @changes.keys().filter(from => from <= period).max())
}

fn Model.quota(self, period: Int) -> Int { @change(period)?.quota else @rules.quota }

fn Model.total(self, period: Int) -> Int {
  @log.sum(activity => if activity.period == period { activity.amount } else { 0 })
}

fn Model.is_met(self, period: Int) -> Bool { @total(period) >= @quota(period) }

fn Model.is_closed(self, period: Int) -> Bool { @now - period > @rules.allowance }

fn Model.is_work(self, period: Int) -> Bool {
  if @time_off.has(period) { return false }
  pattern = if @change(period) is some(change) { change.pattern[..] } else { @rules.pattern[..] }
  size = pattern.size
  size == 0 or pattern[(period % size + size) % size] == :work
}

fn Model.is_due(self, period: Int) -> Bool { not @is_met(period) and @is_work(period) }

fn Model.needed_in(self, period: Int) -> Int? {
  if @is_closed(period) { return none }
  if @is_due(period) { @quota(period) - @total(period) } else { 0 }
}

fn Model.scheduled(self, period: Int) -> Scheduled? {
  if @is_closed(period) { return none }
  Scheduled {
    quota: @quota(period),
    kind: if @is_work(period) { :work } else if @time_off.has(period) { :time_off } else { :rest },
  }
}

data Count { current: Int, began: Int, longest: Int, skips: Int, gap: Int }

// Reads the calendar as far as `last`. It measures each gap whole, and only then decides whether
// the skips cover it. With no streak, `began` is the current period.
fn Model.count(self, last: Int) -> Count {
  var current = 0, began = @now, longest = 0, skips = 0, waiting = 0, gap = 0
  for period in dawn..=last {
    if @is_due(period) and @is_closed(period) { gap += 1 }
    if not @is_met(period) { continue }

    if current > 0 and gap <= skips {
      current += 1
    } else {
      began = period
      current = 1
      waiting = 0
      gap = 0
    }

    if @is_work(period) {
      skips += waiting - gap
      waiting = 0
      gap = 0
    }

    longest = max(longest, current)
    if @rules.skip_every is some(interval) and current % interval == 0 { skips += 1 }

    if @rules.max_skips is some(most) and skips > most {
      skips = most
      if waiting < gap { waiting += 1 }
    }
  }

  if current > 0 and gap <= skips { return Count { current, began, longest, skips, gap } }
  Count { current: 0, began: @now, longest, skips, gap: 0 }
}

fn Model.next_due(self) -> Due? {
  // After this nothing changes, so one more round of the longest pattern is enough.
  horizon = max(@now, (@time_off.keys() + @changes.keys()).max() else @now)
  for period in @count(@now).began..=horizon + longest_pattern + 1 {
    if @needed_in(period) is some(amount) and amount > 0 {
      // Let the period close short, and see what's left of the streak.
      later = Model { ..self, now: period + @rules.allowance + 1 }
      return Due { period, amount, can_skip: later.count(period).current > 0 }
    }
  }

  none
}

fn Model.status(self) -> Status {
  count = @count(@now)

  // Skips are counted as far as the first period that could still go either way.
  var last_settled = @now
  for period in reverse @now - @rules.allowance..=@now {
    if @is_due(period) { last_settled = period - 1 }
  }

  settled = @count(last_settled)
  Status {
    current: count.current,
    longest: count.longest,
    confirmed_longest: @count(@now - @rules.allowance - 1).longest,
    skips: settled.skips,
    gap: settled.gap,
    needed: @needed_in(@now) else panic("the current period is open"),
    next_due: @next_due(),
  }
}

// The model's time grows with the cube of this limit.
type Steps = List<Step> where it.size <= 48

fn record_in_both(edit tracker: Tracker, edit model: Model, activity: Activity) {
  if activity.amount < 0 or activity.period > model.now or model.is_closed(activity.period) {
    expect tracker.record(activity) fails _
  } else {
    tracker.record(activity)
    model.log.push(activity)
  }

  expect_agreement(tracker, model)
}

fn advance_both(edit tracker: Tracker, edit model: Model, to: Int) {
  if to < model.now {
    expect tracker.advance(to) fails _
  } else {
    tracker.advance(to)
    model.now = to
  }

  expect_agreement(tracker, model)
}

fn expect_agreement(tracker: Tracker, model: Model) {
  expect tracker.now == model.now
  expect tracker.status() == model.status()
  for period in model.now - 4..=model.now + 8 {
    expect tracker.scheduled(period) == model.scheduled(period)
    expect tracker.needed_in(period) == model.needed_in(period)
  }
}

fn take_step(edit tracker: Tracker, edit model: Model, step: Step) {
  match step {
    :record(lateness, amount) => {
      activity = Activity { period: model.now - lateness, amount }
      record_in_both(edit tracker, edit model, activity)
    }
    :advance(periods) => advance_both(edit tracker, edit model, to: model.now + periods)
    :keep_up(periods) => for _ in 0..=periods {
      activity = Activity { period: model.now, amount: model.quota(model.now) }
      record_in_both(edit tracker, edit model, activity)
      advance_both(edit tracker, edit model, to: model.now + 1)
    }
  }
}

test "a tracker agrees with the model after each call" (small: SmallRules, steps: Steps) {
  rules = small.rules()
  var tracker = Tracker(rules, now: -5), model = Model { rules, now: -5 }
  for step in steps {
    take_step(edit tracker, edit model, step)
    _ = saved_and_read(tracker)
  }

  expect Tracker.from_history(rules, model.log.reversed(), model.now) == tracker
}

type Turns = List<(Revision, Step)> where it.size <= 32

fn revise_both(edit tracker: Tracker, edit model: Model, revision: Revision) {
  match revision {
    :book(lead, reach) => {
      range = range_ahead(model.now, lead, reach)
      if reach < 0 or model.is_closed(range.first) {
        expect tracker.book_time_off(range) fails _
      } else {
        tracker.book_time_off(range)
        for period in range.first..=range.last { model.time_off.add(period) }
      }
    }
    :cancel(lead, reach) => {
      range = range_ahead(model.now, lead, reach)
      if reach < 0 or lead <= 0 {
        expect tracker.cancel_time_off(range) fails _
      } else {
        tracker.cancel_time_off(range)
        model.time_off.retain(period => period < range.first or period > range.last)
      }
    }
    :change(lead, extra_quota, pattern) => {
      change = GoalChange { from: model.now + lead, quota: 1 + extra_quota, pattern }
      var changed = copy model
      changed.changes[change.from] = change

      if lead < 0 {
        expect tracker.change_goal(change) fails reason
          and reason == :already_begun(change.from, model.now)
      } else if changed.count(model.now).current < model.count(model.now).current {
        // No change may lower the streak.
        expect tracker.change_goal(change) fails reason
          and reason == :would_fall_short(model.now, model.total(model.now), change.quota)
      } else {
        tracker.change_goal(change)
        model = changed
      }
    }
    :withdraw(lead) => {
      from = model.now + lead
      if lead <= 0 {
        expect tracker.withdraw_goal_change(from) fails reason
          and reason == :already_begun(from, model.now)
      } else {
        tracker.withdraw_goal_change(from)
        _ = model.changes.swap_remove(from)
      }
    }
  }

  expect_agreement(tracker, model)
}

test "a tracker agrees with the model as its schedule changes" (small: SmallRules, turns: Turns) {
  rules = small.rules()
  var tracker = Tracker(rules, now: -5), model = Model { rules, now: -5 }
  for (revision, step) in turns {
    revise_both(edit tracker, edit model, revision)
    _ = saved_and_read(tracker)
    take_step(edit tracker, edit model, step)
    _ = saved_and_read(tracker)
  }

  time_off = model.time_off.map(period => TimeOff { first: period, last: period })
  changes = model.changes.values()
  expect Tracker.from_scheduled_history(rules, model.log, time_off, changes, model.now) == tracker
}

fn is_change_for(revision: Revision, model: Model, from: Int) -> Bool {
  revision is :change(lead, _, _) and model.now + lead == from
}

test "a withdrawn change is as if it had never been made" (
  small: SmallRules,
  extra_lead: Few,
  turns: Turns,
) {
  rules = small.rules()
  from = -4 + extra_lead
  var tracker = Tracker(rules, now: -5), model = Model { rules, now: -5 }
  var twin = copy tracker, twin_model = copy model
  revise_both(edit tracker, edit model, :change(from - model.now, 3, [:rest, :work]))
  for (revision, step) in turns {
    if model.now >= from { break }
    if not is_change_for(revision, model, from) {
      revise_both(edit twin, edit twin_model, revision)
    }

    revise_both(edit tracker, edit model, revision)

    var withdrawn = copy tracker, withdrawn_model = copy model
    revise_both(edit withdrawn, edit withdrawn_model, :withdraw(from - model.now))
    expect json.encode(withdrawn) == json.encode(twin)
    expect bytes.encode(withdrawn) == bytes.encode(twin)

    take_step(edit tracker, edit model, step)
    take_step(edit twin, edit twin_model, step)
  }
}

test "every change from today agrees with the model, whatever is recorded before and after it" {
  rules = Rules {
    quota: 2,
    pattern: if each(false, true) { [:work, :work, :rest] } else { [] },
    skip_every: 1,
    max_skips: each(1, 2),
    allowance: each(0, 1),
  }

  var start = Tracker(rules, now: 0), start_model = Model { rules, now: 0 }
  take_step(edit start, edit start_model, :keep_up(0))
  take_step(edit start, edit start_model, :advance(each(0, 1, 2)))
  take_step(edit start, edit start_model, :record(0, each(0..=4)))

  // These are each quota from 1 to 3, for work and for rest.
  changes: List<Revision> =
    List.filled_by(6, i => :change(0, i % 3, if i < 3 { [] } else { [:rest] }))
  for first in changes {
    for second in changes {
      var tracker = copy start, model = copy start_model
      revise_both(edit tracker, edit model, first)
      revise_both(edit tracker, edit model, second)
      _ = saved_and_read(tracker)
      for step in [Step.record(1, 2), :record(0, 1), :advance(1), :record(1, 1), :advance(1)] {
        take_step(edit tracker, edit model, step)
      }
    }
  }
}

test "every calendar of six periods agrees with the model, with any time off booked late" {
  rules = Rules { skip_every: 1, max_skips: each(1, 2), allowance: each(0, 2) }
  for calendar in 0..(1 << 12) {
    var tracker = Tracker(rules, now: 0), model = Model { rules, now: 0 }
    for period in 0..6 {
      take_step(edit tracker, edit model, :record(0, (calendar >> period) & 1))
      if ((calendar >> (6 + period)) & 1) == 1 {
        revise_both(edit tracker, edit model, :book(-rules.allowance, 0))
      }

      take_step(edit tracker, edit model, :advance(1))
    }
  }
}

test "every calendar of nine periods agrees with the model, reported as late as allowed" {
  rules = Rules {
    pattern: if each(false, true) { [:work, :work, :rest] } else { [] },
    skip_every: each(1, 2),
    max_skips: 2,
    allowance: each(0, 2),
  }

  for calendar in 0..(1 << 9) {
    var tracker = Tracker(rules, now: 0), model = Model { rules, now: 0 }
    for period in 0..9 {
      advance_both(edit tracker, edit model, to: period + rules.allowance)
      record_in_both(edit tracker, edit model, Activity {
        period,
        amount: (calendar >> period) & 1,
      })
    }
  }
}

// Here met periods follow short ones that are still open, which late reports alone never give.
test "every calendar of nine periods agrees with the model, reported on time" {
  rules = Rules {
    pattern: if each(false, true) { [:work, :work, :work, :rest] } else { [] },
    skip_every: 2,
    max_skips: each(1, 2),
    allowance: each(1, 2),
  }

  for calendar in 0..(1 << 9) {
    var tracker = Tracker(rules, now: 0), model = Model { rules, now: 0 }
    for period in 0..9 {
      record_in_both(edit tracker, edit model, Activity {
        period,
        amount: (calendar >> period) & 1,
      })

      advance_both(edit tracker, edit model, to: period + 1)
    }
  }
}
