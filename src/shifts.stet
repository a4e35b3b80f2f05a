// Lays a guest's weekly working hours out over a range.
import json { Json }
import time { Date, TimeOfDay, epoch_day }
import zone { LocalTime, Zone }
import ./clocks { face }
import ./rule { Weekday }
import ./timeline { Span, Timeline, is_in_any }

// A time of day, or 24:00 for the end of one.
type ShiftTime = at(TimeOfDay) | day_end

ShiftTime is Shown, FromText {
  misfit = "must be a time from 00:00 to 24:00"

  fn text(self) -> Text {
    if self is :at(shown) { shown.text() } else { "24:00" }
  }

  fn read(text: Str) -> ShiftTime? {
    if text == "24:00" { :day_end } else { :at(try TimeOfDay.parse(text)) }
  }
}

// A shift starts on each of `days`, and runs overnight if `end` is before `start`. Equal times are
// refused, since some calendars mean a day off by them, and others the whole day.
pub data Shift { days: List<Weekday>, start: TimeOfDay, end: ShiftTime }
  where end != :at(start), "must end at a different time than it starts"

pub Shift is Json

// Whether `moment` is in one of the shifts. An end that the clocks make doubtful is read so as to
// shorten the shift.
pub spec fn is_at_work(shifts: [Shift], clock: Zone, moment: Moment) -> Bool {
  opaque
  any date: Date {
    any shift in shifts { shift.has(clock, date, moment) }
  }
}

// Whether the shift is worked from `date`, and `moment` is in it.
spec fn Shift.has(self, clock: Zone, date: Date, moment: Moment) -> Bool {
  opaque
  (any day in @days { Int(day) + 1 == time.weekday_of(date) })
    and clocks.latest(clock, LocalTime { date, time: @start }) <= moment
    and any end: LocalTime { @ends_at(date, end) and moment < clocks.earliest(clock, end) }
}

// A shift ends when its end's time of day next comes around.
spec fn Shift.ends_at(self, date: Date, end: LocalTime) -> Bool {
  0 < face(end) - face(LocalTime { date, time: @start }) <= 24h.micros()
    and if @end is :at(shown) { end.time == shown } else { end.time.ms_since_midnight() == 0 }
}

// Returns the working hours in `range`, and some on either side.
pub fn working_time(shifts: [Shift], clock: Zone, range: Span) -> Timeline {
  // **Just the shifts,** and all of them in the range.
  claim every moment: Moment {
    if range.has(moment) { result.has(moment) == is_at_work(shifts, clock, moment) }
  }

  // A shift that starts on the day before the range can run into it, in any zone.
  days = time.date(range.start - clocks.max_offset - 48h)
    .through(time.date(range.end + clocks.max_offset))
  prove every date: Date {
    every shift in shifts {
      every moment: Moment {
        if range.has(moment) and shift.has(clock, date, moment) { days.has(date) }
      }
    }
  }

  var spans = List<Span>()
  for at, date in days {
    invariant every moment: Moment {
      is_in_any(spans, moment) == any done in days[..at] {
        any shift in shifts { shift.has(clock, done, moment) }
      }
    }

    spec before = spans
    for place, shift in shifts {
      invariant every moment: Moment {
        is_in_any(spans, moment)
          == (is_in_any(before, moment)
            or any done in shifts[..place] { done.has(clock, date, moment) })
      }

      if shift.span_from(clock, date) is some(span) { spans.push(span) }
    }
  }

  Timeline.of(spans)
}

fn Shift.span_from(self, clock: Zone, date: Date) -> Span? {
  claim every moment: Moment {
    (result is some(span) and span.has(moment)) == @has(clock, date, moment)
  }

  if not @days.has(Weekday.of(date)) { return none }
  start = clocks.latest(clock, LocalTime { date, time: @start })
  Span { start, end: clocks.earliest(clock, @end_from(date)) }
}

fn Shift.end_from(self, date: Date) -> LocalTime {
  claim every end: LocalTime { @ends_at(date, end) == (end == result) }

  next_day = date.plus_days(1) else panic("a range ends well before the year 10000")
  match @end {
    :at(end) => LocalTime { date: if end > @start { date } else { next_day }, time: end }
    :day_end => LocalTime { date: next_day, time: TimeOfDay.from_ms_since_midnight(0) }
  }
}
