import ./clocks { ClockTable }
import ./paris { utc_span }

const offsets = `{"from": "2027-01-01T00:00:00Z", "to": "2028-01-01T00:00:00Z", "home": "London", "zones": {"London": {"offset_minutes": 0, "changes": []}, "Lima": {"offset_minutes": -300, "changes": []}}}`
const at_ten = `"start": "2027-03-01T10:00", "end": "2027-03-01T11:00"`

fn schedule_of(sent: [Text]) -> Schedule {
  range = utc_span("03-01T00:00", "03-02T00:00")
  Calendar {
    clocks: Clocks.of(json.decode<ClockTable>(offsets), range),
    shifts: json.decode<List<Shift>>(`[{"days": ["mon"], "start": "09:00", "end": "17:00"}]`),
    events: json.decode<List<RawJson>>("[{sent.map(fields => "\{{fields}}").join(",")}]"),
  }.schedule(range)
}

test "an event is on the guest's clock, unless it names another" {
  schedule = schedule_of([at_ten, at_ten + `, "zone": "Lima"`])
  expect schedule.busy.spans
    == [utc_span("03-01T10:00", "03-01T11:00"), utc_span("03-01T15:00", "03-01T16:00")]
  expect schedule.status(utc_span("03-01T11:00", "03-01T15:00")) == :free
}

test "an event that's marked as not busy blocks nothing, whatever its rule is" {
  schedule = schedule_of([at_ten + `, "busy": false, "repeat": "FREQ=HOURLY"`])
  expect schedule.status(utc_span("03-01T10:00", "03-01T11:00")) == :free
}

test "one unreadable event makes free time unknown, and the other events still block" {
  (bad, problem) = each(
    (at_ten + `, "zone": "Oslo"`, "the server gave no offsets for Oslo"),
    (at_ten + `, "repeat": "FREQ=HOURLY"`, "can't follow FREQ=HOURLY in its repeat rule"),
    (at_ten + `, "repeat": "FREQ=DAILY;"`, "can't follow an empty part in its repeat rule"),
    (at_ten + `, "repeat": ""`, "can't follow an empty part in its repeat rule"),
    (at_ten + `, "busy": "maybe"`, `"busy": must be true or false`),
  )
  schedule = schedule_of([bad, at_ten])
  expect schedule.problems == ["event 1: {problem}"]
  expect schedule.status(utc_span("03-01T10:00", "03-01T11:00")) == :busy
  expect schedule.status(utc_span("03-01T12:00", "03-01T13:00")) == :unknown
}

test "an event whose rule can't be followed still blocks its first time and any that it moved to" {
  move = `{"type": "moved", "original": "2027-06-01T10:00", "start": "2027-03-01T14:00", "end": "2027-03-01T15:00"}`
  schedule =
    schedule_of([at_ten + `, "repeat": "FREQ=DAILY;BYHOUR=10", "exceptions": [` + move + "]"])
  expect schedule.busy.spans
    == [utc_span("03-01T10:00", "03-01T11:00"), utc_span("03-01T14:00", "03-01T15:00")]
  expect not schedule.is_complete()
}

test "an event that would end after the year 9999 is reported, and still blocks its first time" {
  schedule = schedule_of([`"start": "2027-01-01", "end": "9999-12-31", "repeat": "FREQ=DAILY"`])
  expect schedule.problems == ["event 1: an occurrence ends after the year 9999"]
  expect schedule.status(utc_span("03-01T10:00", "03-01T11:00")) == :busy
}
