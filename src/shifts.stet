// Lays a guest's weekly working hours out over a range.
import json { Json }
import time { Date, TimeOfDay }
import zone { LocalTime, Zone }
import ./clocks
import ./rule { Weekday }
import ./timeline { Span, Timeline }

// A time of day, or 24:00 for the end of one.
type ShiftTime = at(TimeOfDay) | day_end

ShiftTime is Shown, FromText {
  misfit = "must be a time from 00:00 to 24:00"

  fn text(self) -> Text {
    if self is :at(shown) { shown.text() } else { "24:00" }
  }

  fn read(text: Str) -> ShiftTime? {
    if text == "24:00" { :day_end } else { :at(try TimeOfDay.parse(text)) }
  }
}

// A shift starts on each of `days`, and runs overnight if `end` is before `start`. Equal times are
// refused, since some calendars mean a day off by them, and others the whole day.
pub data Shift { days: List<Weekday>, start: TimeOfDay, end: ShiftTime }
  where end != :at(start), "must end at a different time than it starts"

pub Shift is Json

// Returns the working hours in `range`, and some on either side. An end that the clocks make
// doubtful is read so as to shorten the shift.
pub fn working_time(shifts: [Shift], clock: Zone, range: Span) -> Timeline {
  var spans = List<Span>()

  // A shift that starts on the day before the range can run into it, in any zone.
  for date in time.date(range.start - 48h).through(time.date(range.end + 24h)) {
    for shift in shifts {
      if not shift.days.has(Weekday.of(date)) { continue }
      start = clocks.latest(clock, LocalTime { date, time: shift.start })
      spans.push(Span { start, end: clocks.earliest(clock, shift.end_from(date)) })
    }
  }

  Timeline.of(spans)
}

fn Shift.end_from(self, date: Date) -> LocalTime {
  next_day = date.plus_days(1) else panic("a range ends well before the year 10000")
  match @end {
    :at(end) => LocalTime { date: if end > @start { date } else { next_day }, time: end }
    :day_end => LocalTime { date: next_day, time: TimeOfDay.from_ms_since_midnight(0) }
  }
}
