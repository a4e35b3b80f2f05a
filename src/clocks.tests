import ./paris { local, paris, utc, utc_span }

fn sent() -> ClockTable {
  json.decode<ClockTable>("""
    \{"from": "2027-03-01T00:00:00Z", "to": "2027-05-01T00:00:00Z", "home": "Paris", "zones": \{
      "Paris": \{"offset_minutes": 60, "changes": [\{"at": "2027-03-28T01:00:00Z", "offset_minutes": 120}]},
      "Delhi": \{"offset_minutes": 330, "changes": []}}}
    """)
}

test "local times follow the server's offsets" {
  clocks = Clocks.of(sent(), utc_span("03-01T00:00", "05-01T00:00"))
  expect earliest(clocks.home, local("03-27T09:00")) == utc("03-27T08:00")
  expect earliest(clocks.home, local("03-28T09:00")) == utc("03-28T07:00")
  expect clocks.named("Delhi") is some(delhi)
    and latest(delhi, local("03-28T09:00")) == utc("03-28T03:30")
  expect clocks.named("Lima") is none
}

test "offsets that don't cover the dates, or lack the home zone, are refused" {
  expect Clocks.of(sent(), utc_span("02-28T23:59", "04-01T00:00")) fails BadClocks.too_short
  expect Clocks.of(sent(), utc_span("04-01T00:00", "05-01T00:01")) fails BadClocks.too_short
  homeless = ClockTable { ..sent(), home: "Lima" }
  expect Clocks.of(homeless, utc_span("04-01T00:00", "04-02T00:00")) fails BadClocks.no_home
}

test "an event in a repeated hour covers both of its readings" {
  expect widest_span(paris(), local("10-31T02:15"), local("10-31T02:45"))
    == utc_span("10-31T00:15", "10-31T01:45")
}

test "an event that starts in a skipped hour covers both of its readings" {
  expect widest_span(paris(), local("03-28T02:30"), local("03-28T03:00"))
    == utc_span("03-28T00:30", "03-28T02:00")
}

test "a whole day is as long as the clock makes it" {
  expect widest_span(paris(), local("03-28"), local("03-29"))
    == utc_span("03-27T23:00", "03-28T22:00")
  expect widest_span(paris(), local("10-31"), local("11-01"))
    == utc_span("10-30T22:00", "10-31T23:00")
}
