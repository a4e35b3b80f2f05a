import ./clocks { ClockTable, Clocks }
import ./paris { local, paris, utc_span }
import ./timeline { Timeline }

// What an event blocks from Monday, March 22 to Friday, April 2.
fn blocked(event: Event) -> List<Span> {
  range = utc_span("03-22T00:00", "04-03T00:00")
  Timeline.of(event.commitments(paris(), range)).spans.filter(span => span.overlaps(range))
}

fn mondays(take exceptions: List<Exception> = [], repeat: Str = "FREQ=WEEKLY") -> Event {
  Event { start: local("01-04T10:00"), end: local("01-04T11:00"), repeat, exceptions }
}

fn moved(original: Str, start: Str, end: Str, travel: Travel? = none) -> Exception {
  :moved(Moved { original: local(original), start: local(start), end: local(end), travel })
}

fn canceled(original: Str) -> Exception { :canceled(Canceled { original: local(original) }) }

fn first_monday() -> Span { utc_span("03-22T09:00", "03-22T10:00") }
fn second_monday() -> Span { utc_span("03-29T08:00", "03-29T09:00") }

test "a series keeps its local time when the clocks change" {
  expect blocked(mondays()) == [first_monday(), second_monday()]
}

test "a canceled occurrence frees its own time and no other" {
  expect blocked(mondays([canceled("03-22T10:00")])) == [second_monday()]
  expect blocked(mondays([canceled("03-22T10:30")])) == [first_monday(), second_monday()]
}

test "a moved occurrence frees its old time and blocks its new one" {
  expect blocked(mondays([moved("03-22T10:00", "03-23T14:00", "03-23T16:00")]))
    == [utc_span("03-23T13:00", "03-23T15:00"), second_monday()]
  expect blocked(mondays([moved("03-22T10:00", "09-01T10:00", "09-01T11:00")])) == [second_monday()]
}

test "an occurrence is moved in from a series that ended long before the range" {
  event = mondays([moved("01-11T10:00", "03-24T10:00", "03-24T11:00")], "FREQ=WEEKLY;COUNT=2")
  expect blocked(event) == [utc_span("03-24T09:00", "03-24T10:00")]
}

test "an occurrence can move into the time of one that was canceled" {
  event = mondays([moved("06-07T10:00", "03-22T10:00", "03-22T11:00"), canceled("03-22T10:00")])
  expect blocked(event) == [first_monday(), second_monday()]
}

test "an occurrence that's both moved and canceled still blocks its new time" {
  event = mondays([moved("03-22T10:00", "03-24T10:00", "03-24T11:00"), canceled("03-22T10:00")])
  expect blocked(event) == [utc_span("03-24T09:00", "03-24T10:00"), second_monday()]
}

test "UNTIL includes an occurrence that starts at that very time" {
  on_time = each("20270329", "20270329T100000", "20270329T080000Z")
  expect blocked(mondays([], "FREQ=WEEKLY;UNTIL={on_time}")) == [first_monday(), second_monday()]
  too_early = each("20270328", "20270329T095959", "20270329T075959Z")
  expect blocked(mondays([], "FREQ=WEEKLY;UNTIL={too_early}")) == [first_monday()]
}

test "UNTIL doesn't cut off a long occurrence that began before the server's offsets do" {
  // Paris was two hours ahead on October 1, but the server only speaks of November.
  offsets = `{"from": "2027-11-01T00:00:00Z", "to": "2027-12-01T00:00:00Z", "home": "Paris", "zones": {"Paris": {"offset_minutes": 60, "changes": []}}}`
  range = utc_span("11-15T00:00", "11-16T00:00")
  winter = Clocks.of(json.decode<ClockTable>(offsets), range).home

  (until, is_blocked) = each(("20270930T220000Z", true), ("20270929T235959Z", false))
  leave = Event { start: local("01-01"), end: local("03-01"), repeat: "FREQ=MONTHLY;UNTIL={until}" }
  expect Timeline.of(leave.commitments(winter, range)).has_all_of(range) == is_blocked
}

test "travel moves with an occurrence, unless the move gives its own" {
  exceptions = [
    moved("03-22T10:00", "03-23T10:00", "03-23T11:00"),
    moved("04-05T10:00", "03-24T10:00", "03-24T11:00", Travel {}),
  ]
  event = Event {
    ..mondays(copy exceptions[..]),
    travel: Travel { before_minutes: 30, after_minutes: 15 },
  }

  expect blocked(event) == [
    utc_span("03-23T08:30", "03-23T10:15"),
    utc_span("03-24T09:00", "03-24T10:00"),
    utc_span("03-29T07:30", "03-29T09:15"),
  ]
}

test "a long occurrence, or its travel, reaches into the range from outside" {
  leave = Event { start: local("01-01"), end: local("02-20"), repeat: "FREQ=MONTHLY;COUNT=2" }
  expect blocked(leave) == [utc_span("01-31T23:00", "03-22T23:00")]

  travel = Travel { before_minutes: max_travel_minutes }
  trip = Event {
    start: local("01-09"),
    end: local("01-10"),
    repeat: "FREQ=MONTHLY;INTERVAL=3",
    travel,
  }

  expect blocked(trip) == [utc_span("04-01T22:00", "04-09T22:00")]
}

test "an event that makes no sense is refused" {
  event = each(
    `{"start": "2027-03-22T10:00", "end": "2027-03-22T09:00"}`,
    `{"start": "2027-03-22T10:00Z", "end": "2027-03-22T11:00Z"}`,
    `{"start": "2027-03-22", "end": "2027-03-23", "travel": {"before_minutes": -1}}`,
    `{"start": "2027-03-22", "end": "2027-03-23", "exceptions": [{"type": "split"}]}`,
  )
  expect json.decode<Event>(event) fails json.Error { .. }
}

test "an occurrence that would end after the year 9999 is refused" {
  event = json.decode<Event>(`{"start": "2027-01-01", "end": "9999-12-31", "repeat": "FREQ=DAILY"}`)
  expect blocked(event) fails EndsTooLate {}
}
