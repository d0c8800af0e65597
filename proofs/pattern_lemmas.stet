// Why counting a pattern's work periods by whole cycles is the same as counting them one by one.

part of rules

spec fn work_by_cycles(pattern: [PeriodKind], period: Int) -> Int {
  size = pattern.size
  if size == 0 { return period }

  period.floor_div(size) * pattern.count(kind => kind is :work)
    + pattern[..period.floor_mod(size)].count(kind => kind is :work)
}

proof fn cycles_count_one_period(pattern: [PeriodKind], period: Int) {
  claim work_by_cycles(pattern, period + 1) - work_by_cycles(pattern, period)
    == if pattern_rests(pattern, period) { 0 } else { 1 }

  size = pattern.size
  if size == 0 { return }
  if period.floor_mod(size) == size - 1 {
    prove (period + 1).floor_div(size) == period.floor_div(size) + 1
      and (period + 1).floor_mod(size) == 0
  }
}

proof fn cycles_count_work(pattern: [PeriodKind], from: Int, to: Int) {
  require from <= to
  claim work_by_cycles(pattern, to) - work_by_cycles(pattern, from)
    == pattern_work(pattern, from, to)
  decreases to - from

  if from < to {
    cycles_count_work(pattern, from, to - 1)
    cycles_count_one_period(pattern, to - 1)
  }
}
