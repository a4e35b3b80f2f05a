// The lemmas behind recurrence.stet's claims.
part of recurrence

proof fn periods_are_in_order(rule: Rule, a: Date, b: Date) {
  claim if epoch_day(a) <= epoch_day(b) { period_of(rule, a) <= period_of(rule, b) }
}

spec fn is_found_before(
  rule: Rule,
  start: Date,
  first: Date,
  last: Date,
  found: [Date],
  day: Int,
) -> Bool {
  every date: Date {
    found.has(date)
      == (epoch_day(first) <= epoch_day(date) <= epoch_day(last)
        and (date == start or (falls_on(rule, start, date) and epoch_day(date) < day)))
  }
}

spec fn is_counted_before(rule: Rule, start: Date, seen: Int, day: Int) -> Bool {
  if rule.ending is :count(count) {
    seen == picks_before(rule, start, day) and seen <= count
  } else {
    true
  }
}

// A step's period has just its own picks, and there are none from there to the next step's.
proof fn picks_of_step(rule: Rule, start: Date, step: Int, period: Int) {
  require step >= 0, period == period_of(rule, start) + step * rule.interval
  claim every date: Date {
    if period_of(rule, date) == period {
      is_picked(rule, start, date)
        == (epoch_day(start) <= epoch_day(date) and is_picked_in(rule, start, period, date))
    }
  }

  claim every date: Date {
    if period < period_of(rule, date) < period + rule.interval { not is_picked(rule, start, date) }
  }
}

proof fn none_picked_between(rule: Rule, start: Date, from: Int, to: Int) {
  require epoch_day(start) <= from <= to <= 2_932_896
  require every date: Date {
    if from <= epoch_day(date) < to { not is_picked(rule, start, date) }
  }

  claim picks_before(rule, start, from) == picks_before(rule, start, to)
}

// A pick adds one to the count, which never falls again.
proof fn count_from(rule: Rule, start: Date, date: Date) {
  require is_picked(rule, start, date)
  claim picks_before(rule, start, epoch_day(date) + 1)
    == picks_before(rule, start, epoch_day(date)) + 1
  claim every later: Date {
    if epoch_day(date) <= epoch_day(later) {
      picks_before(rule, start, epoch_day(date)) <= picks_before(rule, start, epoch_day(later))
    }
  }
}
