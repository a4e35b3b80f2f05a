import ./rule { parse }

fn day(text: Str) -> Date { Date.parse(text) else panic("a test has a bad date") }

fn between(text: Str, start: Str, first: Str, last: Str) -> Text {
  dates(parse(text), day(start), day(first), day(last)).map(date => date.text()).join(" ")
}

fn all_of(text: Str, start: Str) -> Text { between(text, start, start, "2099-12-31") }

test "examples from RFC 5545" {
  expect all_of("FREQ=DAILY;INTERVAL=10;COUNT=4", "1997-09-02")
    == "1997-09-02 1997-09-12 1997-09-22 1997-10-02"
  expect all_of("FREQ=MONTHLY;INTERVAL=2;COUNT=4;BYDAY=1SU,-1SU", "1997-09-07")
    == "1997-09-07 1997-09-28 1997-11-02 1997-11-30"
  expect all_of("FREQ=MONTHLY;COUNT=3;BYMONTHDAY=-3", "1997-09-28")
    == "1997-09-28 1997-10-29 1997-11-28"
  expect all_of("FREQ=YEARLY;COUNT=3;BYMONTH=6,7", "1997-06-10")
    == "1997-06-10 1997-07-10 1998-06-10"
  expect all_of("FREQ=YEARLY;COUNT=3;BYDAY=20MO", "1997-05-19")
    == "1997-05-19 1998-05-18 1999-05-17"
  expect all_of("FREQ=MONTHLY;COUNT=3;BYDAY=FR;BYMONTHDAY=13", "1998-02-13")
    == "1998-02-13 1998-03-13 1998-11-13"
  expect all_of("FREQ=MONTHLY;COUNT=3;BYDAY=MO,TU,WE,TH,FR;BYSETPOS=-2", "1997-09-29")
    == "1997-09-29 1997-10-30 1997-11-27"
}

test "the day that a week starts on decides which weeks are skipped" {
  text = "FREQ=WEEKLY;INTERVAL=2;COUNT=4;BYDAY=TU,SU"
  expect all_of(text, "1997-08-05") == "1997-08-05 1997-08-10 1997-08-19 1997-08-24"
  expect all_of("{text};WKST=SU", "1997-08-05") == "1997-08-05 1997-08-17 1997-08-19 1997-08-31"
}

test "a day that doesn't exist is skipped, and isn't counted" {
  expect all_of("FREQ=MONTHLY;COUNT=3", "2027-01-31") == "2027-01-31 2027-03-31 2027-05-31"
  expect all_of("FREQ=YEARLY;COUNT=2", "2028-02-29") == "2028-02-29 2032-02-29"
  expect all_of("FREQ=YEARLY;BYMONTH=2;BYMONTHDAY=30", "2027-01-01") == "2027-01-01"
}

test "occurrences before the range add to COUNT" {
  expect between("FREQ=DAILY;COUNT=10", "2027-02-20", "2027-02-28", "2027-03-31")
    == "2027-02-28 2027-03-01"
}

test "a start that the rule doesn't pick is an extra occurrence" {
  expect all_of("FREQ=WEEKLY;BYDAY=WE;COUNT=2", "2027-03-01") == "2027-03-01 2027-03-03 2027-03-10"
}

test "the ends of the calendar, and a huge interval" {
  expect between("FREQ=WEEKLY", "0000-01-01", "0000-01-01", "0000-01-09") == "0000-01-01 0000-01-08"
  expect between("FREQ=WEEKLY", "0000-01-01", "9999-12-20", "9999-12-31") == "9999-12-25"
  expect all_of("FREQ=DAILY;INTERVAL={Int.max_value()}", "2027-03-01") == "2027-03-01"
}

type Interval = Int where 1 <= it <= 5
type Days = Int where -40 <= it <= 800

test "a range has the same dates as the whole series has there" (
  frequency: rule.Frequency,
  week_start: Weekday,
  interval: Interval,
  weekdays: List<Weekday>,
  from: Days,
  to: Days,
) {
  repeat = Rule {
    frequency,
    interval,
    week_start,
    weekdays: weekdays.map(weekday => ByDay { weekday }),
  }

  start = day("2027-03-03")
  first = Date.from_day_number(start.day_number() + from)
  last = Date.from_day_number(start.day_number() + to)
  whole = dates(repeat, start, start, day("2029-12-31"))
  expect dates(repeat, start, first, last) == whole.filter(date => first <= date <= last)
}
