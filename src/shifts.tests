import ./paris { paris, utc_span }

fn shift(days: Str, start: Str, end: Str) -> Shift {
  json.decode<Shift>(
    json.object()
      .put("days", days.split(' ').map(day => "{day}"))
      .put("start", start)
      .put("end", end)
      .finish()
  )
}

// From Friday, March 26 to Monday, March 29, with the clocks going forward on the Sunday.
fn over_the_weekend(shifts: [Shift]) -> List<Span> {
  range = utc_span("03-26T00:00", "03-30T00:00")
  working_time(shifts, paris(), range).spans.filter(span => span.overlaps(range))
}

test "working hours stay at the same local time when the clocks change" {
  expect over_the_weekend([shift("mon fri", "09:00", "17:00")])
    == [utc_span("03-26T08:00", "03-26T16:00"), utc_span("03-29T07:00", "03-29T15:00")]
}

test "a night shift runs into the range from the day before" {
  expect over_the_weekend([shift("thu", "22:00", "06:00")])
    == [utc_span("03-25T21:00", "03-26T05:00")]
}

test "shifts that meet at midnight are one stretch" {
  expect over_the_weekend([shift("sat sun", "00:00", "24:00")])
    == [utc_span("03-26T23:00", "03-28T22:00")]
}

test "a shift that starts in a skipped hour takes the later reading" {
  expect over_the_weekend([shift("sun", "02:30", "06:00")])
    == [utc_span("03-28T01:30", "03-28T04:00")]
}

test "a guest with no shifts never works" { expect over_the_weekend([]).is_empty() }

test "a shift that's malformed or has no clear length is refused" {
  expect shift("mon", "00:00", "00:00") fails json.Error { .. }
  expect shift("mon", "09:00", "24:01") fails json.Error { path: "end", .. }
  expect shift("monday", "09:00", "17:00") fails json.Error { path: "days[0]", .. }
}
