import ./paris { local, paris, utc, utc_span }

fn one_day(date: Str, now: Str = "01-01T00:00") -> Span? {
  range(paris(), local(date).date, local(date).date, utc(now))
}

test "a range runs to the end of its last day, and leaves out the past" {
  expect one_day("03-01") == utc_span("02-28T23:00", "03-01T23:00")
  expect one_day("03-01", "03-01T09:10") == utc_span("03-01T09:10", "03-01T23:00")
  expect one_day("03-01", "03-01T23:00") is none
}

test "meetings start on a step from midnight, and end within the range" {
  expect candidates(paris(), utc_span("03-01T21:10", "03-01T23:00"), 1h, 30m)
    == [utc_span("03-01T21:30", "03-01T22:30"), utc_span("03-01T22:00", "03-01T23:00")]
}

test "a meeting can run past midnight" {
  expect candidates(paris(), utc_span("03-01T22:00", "03-02T00:00"), 2h, 1h)
    == [utc_span("03-01T22:00", "03-02T00:00")]
}

test "a day on which the clocks change has an hour more or less" {
  expect one_day("03-28") is some(short) and candidates(paris(), short, 1h, 1h).size == 23
  expect one_day("10-31") is some(long) and candidates(paris(), long, 1h, 1h).size == 25
}

test "a day's first start is tried even if the clocks then go back to the day before" {
  // Until 2011, Newfoundland went from 00:01 back to 23:01. In 2027 that would be at 02:31 UTC.
  clock =
    zone.parse_posix("NST3:30NDT,M3.2.0/0:01,M11.1.0/0:01") else panic("a test has a bad zone")
  meeting = utc_span("11-07T02:30", "11-07T03:00")
  expect candidates(clock, meeting, 30m, 1h) == [meeting]
}

test "the last day that can be searched has all of its starts" {
  last = Date { year: 9998, month: 12, day: 31 }
  expect range(paris(), last, last, utc("01-01T00:00")) is some(day)
    and candidates(paris(), day, 1h, 1h).size == 24
}
