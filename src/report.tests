import ./paris { paris, utc_span }
import ./schedule { Schedule }
import ./timeline { Timeline }

fn meeting() -> Span { utc_span("03-01T09:00", "03-01T10:00") }

fn guest(address: Str, busy: [Span], working: [Span]) -> Guest {
  schedule = Schedule { busy: Timeline.of(busy), working: Timeline.of(working), problems: [] }
  Guest { address, is_required: false, schedule }
}

test "each guest is listed under their status" {
  guests = [
    guest("ann", [], [meeting()]),
    guest("bo", [meeting()], [meeting()]),
    guest("cy", [], []),
    Guest { address: "di", is_required: false, schedule: Schedule.unreadable("it's down") },
    guest("ed", [], [meeting()]),
  ]
  expect text(guests, [meeting()], paris()) == """
    1. Mon 2027-03-01 10:00 to 11:00 +01:00
       can attend: ann, ed
       busy: bo
       outside working hours: cy
       unknown, calendar unreadable: di

    Calendars that couldn't be read:
       di (optional): it's down

    """
}

test "an unread required guest makes a time unconfirmed, and the server can't add lines" {
  schedule = Schedule { ..Schedule.unreadable(""), problems: ["a\nb", "c"] }
  expect text([Guest { address: "di", is_required: true, schedule }], [meeting()], paris()) == """
    1. Mon 2027-03-01 10:00 to 11:00 +01:00 (unconfirmed)
       unknown, calendar unreadable: di

    Calendars that couldn't be read:
       di (required): a\u{fffd}b (and 1 more)

    """
}

test "a time that crosses midnight or a clock change shows both ends in full" {
  expect when(utc_span("03-01T22:30", "03-01T23:30"), paris())
    == "Mon 2027-03-01 23:30 +01:00 to Tue 2027-03-02 00:30 +01:00"
  expect when(utc_span("10-31T00:30", "10-31T01:30"), paris())
    == "Sun 2027-10-31 02:30 +02:00 to Sun 2027-10-31 02:30 +01:00"
}
