// Compares the package with a slow model, which keeps every activity and reads the whole calendar
// again for each answer. The model uses the package's data types, and none of its code.

import bytes
import json
import streaks { Activity, Due, PeriodKind, Rules, Status, Tracker }

// Nothing happens before this period.
const dawn = -10

data Model { rules: Rules, now: Int, log: List<Activity> = [] }

fn Model.total(self, period: Int) -> Int {
  @log.sum(activity => if activity.period == period { activity.amount } else { 0 })
}

fn Model.is_met(self, period: Int) -> Bool { @total(period) >= @rules.quota }

fn Model.is_closed(self, period: Int) -> Bool { @now - period > @rules.allowance }

fn Model.is_work(self, period: Int) -> Bool {
  size = @rules.pattern.size
  size == 0 or @rules.pattern[(period % size + size) % size] == :work
}

fn Model.is_due(self, period: Int) -> Bool { not @is_met(period) and @is_work(period) }

fn Model.needed_in(self, period: Int) -> Int? {
  if @is_closed(period) { return none }
  if @is_due(period) { @rules.quota - @total(period) } else { 0 }
}

data Count { current: Int, began: Int, longest: Int, skips: Int, gap: Int }

// Reads the calendar as far as `last`. It measures each gap whole, and only then decides whether
// the skips cover it. With no streak, `began` is the current period.
fn Model.count(self, last: Int) -> Count {
  var current = 0, began = @now, longest = 0, skips = 0, waiting = 0, gap = 0
  for period in dawn..=last {
    if @is_due(period) and @is_closed(period) { gap += 1 }
    if not @is_met(period) { continue }

    if current > 0 and gap <= skips {
      current += 1
    } else {
      began = period
      current = 1
      waiting = 0
      gap = 0
    }

    if @is_work(period) {
      skips += waiting - gap
      waiting = 0
      gap = 0
    }

    longest = max(longest, current)
    if @rules.skip_every is some(interval) and current % interval == 0 { skips += 1 }

    if @rules.max_skips is some(most) and skips > most {
      skips = most
      if waiting < gap { waiting += 1 }
    }
  }

  if current > 0 and gap <= skips { return Count { current, began, longest, skips, gap } }
  Count { current: 0, began: @now, longest, skips, gap: 0 }
}

fn Model.next_due(self) -> Due? {
  for period in @count(@now).began..=@now + @rules.pattern.size + 1 {
    if @needed_in(period) is some(amount) and amount > 0 {
      // Let the period close short, and see what's left of the streak.
      later = Model { ..self, now: period + @rules.allowance + 1 }
      return Due { period, amount, can_skip: later.count(period).current > 0 }
    }
  }

  none
}

fn Model.status(self) -> Status {
  count = @count(@now)

  // Skips are counted as far as the first period that could still go either way.
  var last_settled = @now
  for period in reverse @now - @rules.allowance..=@now {
    if @is_due(period) { last_settled = period - 1 }
  }

  settled = @count(last_settled)
  Status {
    current: count.current,
    longest: count.longest,
    confirmed_longest: @count(@now - @rules.allowance - 1).longest,
    skips: settled.skips,
    gap: settled.gap,
    needed: @needed_in(@now) else panic("the current period is open"),
    next_due: @next_due(),
  }
}

// The numbers are small so that streaks, gaps and limits run into each other.
type Few = Int where 0 <= it <= 3
type Pattern = List<PeriodKind> where it.size <= 4

data SmallRules {
  extra_quota: Few,
  pattern: Pattern,
  skip_every: Few,
  max_skips: Few?,
  allowance: Few,
}

fn SmallRules.rules(self) -> Rules {
  Rules {
    quota: 1 + @extra_quota,
    pattern: @pattern,
    skip_every: if @skip_every == 0 { none } else { @skip_every },
    max_skips: @max_skips,
    allowance: @allowance,
  }
}

type Lateness = Int where -1 <= it <= 4
type Amount = Int where -1 <= it <= 4
type Step = record(Lateness, Amount) | advance(Lateness) | keep_up(Few)

// The model's time grows with the cube of this limit.
type Steps = List<Step> where it.size <= 48

fn record_in_both(edit tracker: Tracker, edit model: Model, activity: Activity) {
  if activity.amount < 0 or activity.period > model.now or model.is_closed(activity.period) {
    expect tracker.record(activity) fails _
  } else {
    tracker.record(activity)
    model.log.push(activity)
  }

  expect_agreement(tracker, model)
}

fn advance_both(edit tracker: Tracker, edit model: Model, to: Int) {
  if to < model.now {
    expect tracker.advance(to) fails _
  } else {
    tracker.advance(to)
    model.now = to
  }

  expect_agreement(tracker, model)
}

fn expect_agreement(tracker: Tracker, model: Model) {
  expect tracker.now == model.now
  expect tracker.status() == model.status()
  for period in model.now - 4..=model.now + 2 {
    expect tracker.needed_in(period) == model.needed_in(period)
  }
}

test "a tracker agrees with the model after each call" (small: SmallRules, steps: Steps) {
  rules = small.rules()
  var tracker = Tracker(rules, now: -5), model = Model { rules, now: -5 }
  for step in steps {
    match step {
      :record(lateness, amount) => {
        activity = Activity { period: model.now - lateness, amount }
        record_in_both(edit tracker, edit model, activity)
      }
      :advance(periods) => advance_both(edit tracker, edit model, to: model.now + periods)
      :keep_up(periods) => for _ in 0..=periods {
        record_in_both(edit tracker, edit model, Activity {
          period: model.now,
          amount: rules.quota,
        })

        advance_both(edit tracker, edit model, to: model.now + 1)
      }
    }

    expect json.try_decode<Tracker>(json.encode(tracker)) == tracker
    expect bytes.try_decode<Tracker>(bytes.encode(tracker)) == tracker
  }

  expect Tracker.from_history(rules, model.log.reversed(), model.now) == tracker
}

test "every calendar of nine periods agrees with the model, reported as late as allowed" {
  rules = Rules {
    pattern: if each(false, true) { [:work, :work, :rest] } else { [] },
    skip_every: each(1, 2),
    max_skips: 2,
    allowance: each(0, 2),
  }

  for calendar in 0..(1 << 9) {
    var tracker = Tracker(rules, now: 0), model = Model { rules, now: 0 }
    for period in 0..9 {
      advance_both(edit tracker, edit model, to: period + rules.allowance)
      record_in_both(edit tracker, edit model, Activity {
        period,
        amount: (calendar >> period) & 1,
      })
    }
  }
}

// Here met periods follow short ones that are still open, which late reports alone never give.
test "every calendar of nine periods agrees with the model, reported on time" {
  rules = Rules {
    pattern: if each(false, true) { [:work, :work, :work, :rest] } else { [] },
    skip_every: 2,
    max_skips: each(1, 2),
    allowance: each(1, 2),
  }

  for calendar in 0..(1 << 9) {
    var tracker = Tracker(rules, now: 0), model = Model { rules, now: 0 }
    for period in 0..9 {
      record_in_both(edit tracker, edit model, Activity {
        period,
        amount: (calendar >> period) & 1,
      })

      advance_both(edit tracker, edit model, to: period + 1)
    }
  }
}
