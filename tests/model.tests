// Compares the package with a slow model, which keeps every activity and reads the whole calendar
// again for each answer. The model uses the package's data types, and none of its code.

import streaks { Activity, PeriodKind, Rules, Status, Tracker }

// Nothing happens before this period.
const dawn = -10

data Model { rules: Rules, now: Int, log: List<Activity> = [] }

fn Model.total(self, period: Int) -> Int {
  @log.sum(activity => if activity.period == period { activity.amount } else { 0 })
}

fn Model.is_met(self, period: Int) -> Bool { @total(period) >= @rules.quota }

fn Model.is_closed(self, period: Int) -> Bool { @now - period > @rules.allowance }

fn Model.is_due(self, period: Int) -> Bool {
  size = @rules.pattern.size
  not @is_met(period) and (size == 0 or @rules.pattern[(period % size + size) % size] == :work)
}

// Measures each gap whole, and only then decides whether the skips cover it.
fn Model.status(self) -> Status {
  var current = 0, longest = 0, confirmed_longest = 0, skips = 0, gap = 0
  for period in dawn..=@now {
    if @is_due(period) and @is_closed(period) and current > 0 { gap += 1 }
    if not @is_met(period) { continue }

    if gap <= skips { skips -= gap } else { current = 0 }
    gap = 0
    current += 1
    if @rules.skip_every is some(interval) and current % interval == 0 {
      skips = min(skips + 1, @rules.max_skips)
    }

    longest = max(longest, current)
    if @is_closed(period) { confirmed_longest = longest }
  }

  if gap > skips {
    current = 0
    gap = 0
  }

  Status { current, longest, confirmed_longest, skips, gap }
}

// The numbers are small so that streaks, gaps and limits run into each other.
type Few = Int where 0 <= it <= 3
type Pattern = List<PeriodKind> where it.size <= 4

data SmallRules {
  extra_quota: Few,
  pattern: Pattern,
  skip_every: Few,
  max_skips: Few,
  allowance: Few,
}

fn SmallRules.rules(self) -> Rules {
  Rules {
    quota: 1 + @extra_quota,
    pattern: @pattern,
    skip_every: if @skip_every == 0 { none } else { @skip_every },
    max_skips: @max_skips,
    allowance: @allowance,
  }
}

type Lateness = Int where -1 <= it <= 4
type Amount = Int where -1 <= it <= 4
type Step = record(Lateness, Amount) | advance(Lateness) | keep_up(Few)

fn record_in_both(edit tracker: Tracker, edit model: Model, activity: Activity) {
  if activity.amount < 0 or activity.period > model.now or model.is_closed(activity.period) {
    expect tracker.record(activity) fails _
  } else {
    tracker.record(activity)
    model.log.push(activity)
  }

  expect_agreement(tracker, model)
}

fn advance_both(edit tracker: Tracker, edit model: Model, to: Int) {
  if to < model.now {
    expect tracker.advance(to) fails _
  } else {
    tracker.advance(to)
    model.now = to
  }

  expect_agreement(tracker, model)
}

fn expect_agreement(tracker: Tracker, model: Model) {
  expect tracker.now == model.now
  expect tracker.status() == model.status()
}

test "a tracker agrees with the model after each call" (small: SmallRules, steps: List<Step>) {
  rules = small.rules()
  var tracker = Tracker(rules, now: -5), model = Model { rules, now: -5 }
  for step in steps {
    match step {
      :record(lateness, amount) => {
        activity = Activity { period: model.now - lateness, amount }
        record_in_both(edit tracker, edit model, activity)
      }
      :advance(periods) => advance_both(edit tracker, edit model, to: model.now + periods)
      :keep_up(periods) => for _ in 0..=periods {
        record_in_both(edit tracker, edit model, Activity {
          period: model.now,
          amount: rules.quota,
        })

        advance_both(edit tracker, edit model, to: model.now + 1)
      }
    }
  }
}

test "every calendar of nine periods agrees with the model, reported as late as allowed" {
  rules = Rules {
    pattern: if each(false, true) { [:work, :work, :rest] } else { [] },
    skip_every: each(1, 2),
    max_skips: 2,
    allowance: each(0, 2),
  }

  for calendar in 0..(1 << 9) {
    var tracker = Tracker(rules, now: 0), model = Model { rules, now: 0 }
    for period in 0..9 {
      advance_both(edit tracker, edit model, to: period + rules.allowance)
      record_in_both(edit tracker, edit model, Activity {
        period,
        amount: (calendar >> period) & 1,
      })
    }
  }
}
