// What a streak is, one period at a time. These definitions are never compiled, and call none of
// the package's code. The code is proved to agree with them.

import ./rules { Rules }

internal spec fn rests_in(rules: Rules, period: Int) -> Bool {
  rules.pattern.size > 0 and rules.pattern[period.floor_mod(rules.pattern.size)] == :rest
}

// How many of the periods in from..to aren't rest periods.
internal spec fn work_count(rules: Rules, from: Int, to: Int) -> Int {
  claim result >= 0
  decreases max(to - from, 0)

  if to <= from { return 0 }
  work_count(rules, from, to - 1) + if rests_in(rules, to - 1) { 0 } else { 1 }
}
