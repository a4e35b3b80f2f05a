test "a rule with every part, in any order and either case" {
  expect parse(
    "bysetpos=-1,2;FREQ=YEARLY;INTERVAL=2;COUNT=9;BYMONTH=3,11;BYMONTHDAY=1,-31;BYDAY=MO,-2FR,+53SU;WKST=SU"
  )
    == Rule {
      frequency: :yearly,
      interval: 2,
      ending: :count(9),
      months: [3, 11],
      month_days: [1, -31],
      weekdays: [
        ByDay { weekday: :mon },
        ByDay { weekday: :fri, nth: -2 },
        ByDay { weekday: :sun, nth: 53 },
      ],
      positions: [-1, 2],
      week_start: :sun,
    }
}

test "UNTIL is a whole day, a local time or an instant" {
  expect parse("FREQ=DAILY;UNTIL=20270301").ending is :until_local(day)
    and day == LocalTime.read("2027-03-01T23:59:59")
  expect parse("FREQ=DAILY;UNTIL=20270301T090000").ending is :until_local(local)
    and local == LocalTime.read("2027-03-01T09:00")
  expect parse("FREQ=DAILY;UNTIL=20270301T090000Z").ending is :until_instant(instant)
    and instant == time.parse("2027-03-01T09:00:00Z")
}

test "a part that isn't understood is refused by name" {
  part = each(
    "BYHOUR=9",
    "BYWEEKNO=2",
    "BYYEARDAY=100",
    "RSCALE=HEBREW",
    "INTERVAL=0",
    "COUNT=-1",
    "COUNT=99999999999999999999",
    "UNTIL=20270230",
    "UNTIL=20270301Z",
    "BYMONTH=13",
    "BYMONTHDAY=0",
    "BYMONTHDAY=32",
    "BYDAY=",
    "BYDAY=MO,",
    "BYDAY=XX",
    "BYDAY=54MO",
    "BYDAY=éMO",
    "BYSETPOS=367",
    "WKST=1MO",
    "FREQ=DAILY",
    "COUNT",
  )
  expect parse("FREQ=MONTHLY;{part}") fails BadRule { part: part.upper_ascii() }
}

test "a rule that RFC 5545 forbids, or that repeats within a day, is refused" {
  rule = each(
    "",
    "COUNT=3",
    "FREQ=HOURLY",
    "FREQ=DAILY;COUNT=3;UNTIL=20270301",
    "FREQ=WEEKLY;BYDAY=1MO",
    "FREQ=WEEKLY;BYMONTHDAY=1",
  )
  expect parse(rule) fails BadRule { .. }
}
