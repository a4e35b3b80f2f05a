// Finds the dates on which a repeating event falls.
//
// A rule divides the calendar into periods, which are days, weeks, months or years. It uses every
// `interval`th one from the event's start, and picks some days from each.
part proofs/recurrence

import time { Date, date_of_epoch_day, epoch_day }
import ./rule { ByDay, Rule, Weekday }

// Whether an event that began on `start` falls on `date`, apart from UNTIL. No range comes into it.
pub spec fn falls_on(rule: Rule, start: Date, date: Date) -> Bool {
  opaque
  date == start
    or (is_picked(rule, start, date)
      and if rule.ending is :count(count) { picks_before(rule, start, epoch_day(date)) < count })
}

spec fn is_picked(rule: Rule, start: Date, date: Date) -> Bool {
  opaque
  epoch_day(start) <= epoch_day(date)
    and (period_of(rule, date) - period_of(rule, start)) % rule.interval == 0
    and is_picked_in(rule, start, period_of(rule, date), date)
}

spec fn picks_before(rule: Rule, start: Date, day: Int) -> Int {
  opaque
  range_list(epoch_day(start), day)
    .count(earlier => is_picked(rule, start, date_of_epoch_day(earlier)))
}

spec fn is_picked_in(rule: Rule, start: Date, period: Int, date: Date) -> Bool {
  opaque
  matching = whole_period(rule, period).filter(day => matches(rule, start, day))
  any at, day in matching {
    day == date
      and (rule.positions.is_empty()
        or any position in rule.positions { position == at + 1 or position == at - matching.size })
  }
}

spec fn whole_period(rule: Rule, period: Int) -> [Date] {
  opaque

  claim is_ascending(result)
  claim every date: Date { result.has(date) == (period_of(rule, date) == period) }

  every_date().filter(date => period_of(rule, date) == period)
}

spec fn every_date() -> [Date] {
  opaque

  claim is_ascending(result)
  claim every date: Date { result.has(date) }

  all = range_list(-719_528, 2_932_897).map(day => date_of_epoch_day(day))
  prove every date: Date { all[epoch_day(date) + 719_528] == date } by {
    time.epoch_day_round_trip(date)
  }

  all
}

spec fn is_ascending(list: [Date]) -> Bool {
  every i in 0..list.size {
    every j in i + 1..list.size { epoch_day(list[i]) < epoch_day(list[j]) }
  }
}

// Returns the dates from `first` to `last` of an event that began on `start`, in order.
//
// It doesn't apply UNTIL, which needs the event's time of day and its clock. `start` is always an
// occurrence, but only adds to COUNT if the rule picks it. Calendars differ on that, and this
// reading blocks every date that any of them would.
pub fn dates(rule: Rule, start: Date, first: Date, last: Date) -> List<Date> {
  // **No date is missed or made up,** however many periods are skipped to reach `first`.
  claim every date: Date {
    result.has(date)
      == (epoch_day(first) <= epoch_day(date) <= epoch_day(last) and falls_on(rule, start, date))
  }

  var found = List<Date>(), seen = 0
  if first <= start <= last { found.push(start) }

  // Earlier periods can be skipped, unless their occurrences have to be counted.
  origin = period_of(rule, start)
  earliest = if rule.ending is :count(_) { start } else { max(start, first) }
  first_step = (period_of(rule, earliest) - origin) / rule.interval
  last_step = (period_of(rule, last) - origin).floor_div(rule.interval)

  // Every date before this day has been dealt with.
  spec var next = epoch_day(earliest)
  for step in first_step..last_step + 1 {
    // `found` and `seen` are right as far as `next`.
    invariant is_found_before(rule, start, first, last, found, next)
    invariant is_counted_before(rule, start, seen, next)

    // The picks before `next` are those of the earlier periods.
    invariant every date: Date {
      if is_picked(rule, start, date) and epoch_day(date) >= epoch_day(earliest) {
        (epoch_day(date) < next) == (period_of(rule, date) < origin + step * rule.interval)
      }
    }

    period = origin + step * rule.interval
    picks = picked_dates(rule, start, period)
    proof picks_of_step(rule, start, step, period)
    for at, date in picks {
      invariant is_found_before(rule, start, first, last, found, next)

      // The count is kept up a pick at a time.
      invariant is_counted_before(rule, start, seen, next)
      invariant every other: Date {
        if is_picked(rule, start, other) and epoch_day(other) >= epoch_day(earliest) {
          (epoch_day(other) < next) == (period_of(rule, other) < period or picks[..at].has(other))
        }
      }

      if date < start { continue }
      prove every other: Date {
        if is_picked(rule, start, other) {
          (epoch_day(other) < epoch_day(date))
            == (period_of(rule, other) < period or picks[..at].has(other))
        }
      } by {
        periods_are_in_order(rule, other, date)
        periods_are_in_order(rule, date, other)
      }

      prove if rule.ending is :count(_) { seen == picks_before(rule, start, epoch_day(date)) } by {
        none_picked_between(rule, start, next, epoch_day(date))
      }

      proof count_from(rule, start, date)
      if rule.ending is :count(count) and seen == count { return found }
      seen += 1
      if date != start and first <= date <= last { found.push(date) }
      spec next = max(next, epoch_day(date) + 1)
    }
  }

  found
}

// The day number of some day on which the rule's week starts. Day 4 is Monday, January 5, 1970.
fn week_origin(rule: Rule) -> Int { 4 + Int(rule.week_start) }

// Numbers the periods, so that each is one more than the one before.
fn period_of(rule: Rule, date: Date) -> Int {
  match rule.frequency {
    :daily => date.day_number()
    :weekly => (date.day_number() - week_origin(rule)).floor_div(7)
    :monthly => date.year * 12 + date.month - 1
    :yearly => date.year
  }
}

fn dates_in(rule: Rule, period: Int) -> List<Date> {
  claim is_ascending(result)
  claim every date: Date { result.has(date) == (period_of(rule, date) == period) }

  match rule.frequency {
    :daily => [Date.from_day_number(period)]
    :weekly => {
      // A week can run past either end of the years 0 to 9999.
      days = List.filled_by(7, day => week_origin(rule) + period * 7 + day)
      days.filter_map(day => time.DayNumber.of(day)).map(day => Date.from_day_number(day))
    }
    :monthly => {
      month = time.YearMonth { year: period / 12, month: period % 12 + 1 }
      month.first_day().through(month.last_day())
    }
    :yearly =>
      Date { year: period, month: 1, day: 1 }.through(Date { year: period, month: 12, day: 31 })
  }
}

fn picked_dates(rule: Rule, start: Date, period: Int) -> List<Date> {
  claim is_ascending(result)
  claim every date in result { period_of(rule, date) == period }
  claim every date: Date { result.has(date) == is_picked_in(rule, start, period, date) }

  days = dates_in(rule, period)
  proof same_members_sorted(days, whole_period(rule, period), (a, b) => epoch_day(a) < epoch_day(b))
  matching = days.filter(date => matches(rule, start, date))
  if rule.positions.is_empty() { return matching }

  var picked = List<Date>()
  for at, date in matching {
    invariant is_ascending(picked)
    invariant every day: Date {
      picked.has(day) == any i in 0..at {
        matching[i] == day
          and any position in rule.positions { position == i + 1 or position == i - matching.size }
      }
    }

    invariant every day in picked {
      every later in matching[at..] { epoch_day(day) < epoch_day(later) }
    }

    if rule.positions.any(position => is_at(position, at + 1, matching.size)) { picked.push(date) }
  }

  picked
}

// Returns whether `position` names the `place`th of `size` things, counting from 1.
fn is_at(position: Int, place: Int, size: Int) -> Bool {
  position == place or position == place - size - 1
}

fn matches(rule: Rule, start: Date, date: Date) -> Bool {
  if not rule.months.is_empty() and not rule.months.has(date.month) { return false }

  // A rule that names no days takes them from the start. A month without that day is skipped.
  if rule.month_days.is_empty() and rule.weekdays.is_empty() {
    return match rule.frequency {
      :daily => true
      :weekly => date.weekday() == start.weekday()
      :monthly => date.day == start.day
      :yearly => date.day == start.day and (date.month == start.month or not rule.months.is_empty())
    }
  }

  month_size = time.days_in_month(date.year, date.month)
  (rule.month_days.is_empty() or rule.month_days.any(day => is_at(day, date.day, month_size)))
    and (rule.weekdays.is_empty() or rule.weekdays.any(day => is_weekday(rule, day, date)))
}

fn is_weekday(rule: Rule, wanted: ByDay, date: Date) -> Bool {
  if Weekday.of(date) != wanted.weekday { return false }
  nth = wanted.nth else return true

  // Weekdays are numbered within the month, unless the rule is yearly and names no months.
  (day, size) = if rule.frequency == :yearly and rule.months.is_empty() {
    (date.day_of_year(), Date { year: date.year, month: 12, day: 31 }.day_of_year())
  } else {
    (Int(date.day), time.days_in_month(date.year, date.month))
  }

  place = day.ceil_div(7)
  is_at(nth, place, place + (size - day) / 7)
}
