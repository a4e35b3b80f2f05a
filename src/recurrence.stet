// Finds the dates on which a repeating event falls.
//
// A rule divides the calendar into periods, which are days, weeks, months or years. It uses every
// `interval`th one from the event's start, and picks some days from each.
import time { Date }
import ./rule { ByDay, Rule, Weekday }

// Returns the dates from `first` to `last` of an event that began on `start`, in order.
//
// It doesn't apply UNTIL, which needs the event's time of day and its clock. `start` is always an
// occurrence, but only adds to COUNT if the rule picks it. Calendars differ on that, and this
// reading blocks every date that any of them would.
pub fn dates(rule: Rule, start: Date, first: Date, last: Date) -> List<Date> {
  var found = List<Date>(), seen = 0
  if first <= start <= last { found.push(start) }

  // Earlier periods can be skipped, unless their occurrences have to be counted.
  origin = period_of(rule, start)
  earliest = if rule.ending is :count(_) { start } else { max(start, first) }
  first_step = (period_of(rule, earliest) - origin) / rule.interval
  last_step = (period_of(rule, last) - origin).floor_div(rule.interval)
  for step in first_step..=last_step {
    for date in picked_dates(rule, start, origin + step * rule.interval) {
      if date < start { continue }
      if rule.ending is :count(count) and seen == count { return found }
      seen += 1
      if date != start and first <= date <= last { found.push(date) }
    }
  }

  found
}

// The day number of some day on which the rule's week starts. Day 4 is Monday, January 5, 1970.
fn week_origin(rule: Rule) -> Int { 4 + Int(rule.week_start) }

// Numbers the periods, so that each is one more than the one before.
fn period_of(rule: Rule, date: Date) -> Int {
  match rule.frequency {
    :daily => date.day_number()
    :weekly => (date.day_number() - week_origin(rule)).floor_div(7)
    :monthly => date.year * 12 + date.month - 1
    :yearly => date.year
  }
}

fn dates_in(rule: Rule, period: Int) -> List<Date> {
  match rule.frequency {
    :daily => [Date.from_day_number(period)]
    :weekly => {
      // A week can run past either end of the years 0 to 9999.
      days = List.filled_by(7, day => week_origin(rule) + period * 7 + day)
      days.filter_map(day => time.DayNumber.of(day)).map(day => Date.from_day_number(day))
    }
    :monthly => {
      month = time.YearMonth { year: period / 12, month: period % 12 + 1 }
      month.first_day().through(month.last_day())
    }
    :yearly =>
      Date { year: period, month: 1, day: 1 }.through(Date { year: period, month: 12, day: 31 })
  }
}

fn picked_dates(rule: Rule, start: Date, period: Int) -> List<Date> {
  matching = dates_in(rule, period).filter(date => matches(rule, start, date))
  if rule.positions.is_empty() { return matching }

  var picked = List<Date>()
  for at, date in matching {
    if rule.positions.any(position => is_at(position, at + 1, matching.size)) { picked.push(date) }
  }

  picked
}

// Returns whether `position` names the `place`th of `size` things, counting from 1.
fn is_at(position: Int, place: Int, size: Int) -> Bool {
  position == place or position == place - size - 1
}

fn matches(rule: Rule, start: Date, date: Date) -> Bool {
  if not rule.months.is_empty() and not rule.months.has(date.month) { return false }

  // A rule that names no days takes them from the start. A month without that day is skipped.
  if rule.month_days.is_empty() and rule.weekdays.is_empty() {
    return match rule.frequency {
      :daily => true
      :weekly => date.weekday() == start.weekday()
      :monthly => date.day == start.day
      :yearly => date.day == start.day and (date.month == start.month or not rule.months.is_empty())
    }
  }

  month_size = time.days_in_month(date.year, date.month)
  (rule.month_days.is_empty() or rule.month_days.any(day => is_at(day, date.day, month_size)))
    and (rule.weekdays.is_empty() or rule.weekdays.any(day => is_weekday(rule, day, date)))
}

fn is_weekday(rule: Rule, wanted: ByDay, date: Date) -> Bool {
  if Weekday.of(date) != wanted.weekday { return false }
  nth = wanted.nth else return true

  // Weekdays are numbered within the month, unless the rule is yearly and names no months.
  (day, size) = if rule.frequency == :yearly and rule.months.is_empty() {
    (date.day_of_year(), Date { year: date.year, month: 12, day: 31 }.day_of_year())
  } else {
    (Int(date.day), time.days_in_month(date.year, date.month))
  }

  place = day.ceil_div(7)
  is_at(nth, place, place + (size - day) / 7)
}
