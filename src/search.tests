import ./paris { local, paris, utc, utc_span }

fn one_day(date: Str, now: Str = "01-01T00:00") -> Span? {
  range(paris(), local(date).date, local(date).date, utc(now))
}

test "a range runs to the end of its last day, and leaves out the past" {
  expect one_day("03-01") == utc_span("02-28T23:00", "03-01T23:00")
  expect one_day("03-01", "03-01T09:10") == utc_span("03-01T09:10", "03-01T23:00")
  expect one_day("03-01", "03-01T23:00") is none
}

test "meetings start on a step from midnight, and end within the range" {
  expect candidates(paris(), utc_span("03-01T21:10", "03-01T23:00"), 1h, 30m)
    == [utc_span("03-01T21:30", "03-01T22:30"), utc_span("03-01T22:00", "03-01T23:00")]
}

test "a meeting can run past midnight" {
  expect candidates(paris(), utc_span("03-01T22:00", "03-02T00:00"), 2h, 1h)
    == [utc_span("03-01T22:00", "03-02T00:00")]
}

test "a day on which the clocks change has an hour more or less" {
  expect one_day("03-28") is some(short) and candidates(paris(), short, 1h, 1h).size == 23
  expect one_day("10-31") is some(long) and candidates(paris(), long, 1h, 1h).size == 25
}
