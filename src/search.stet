// The times that a meeting could start at, before anyone's calendar is looked at.
import time { Date, epoch_day }
import zone { Zone }
import ./clocks
import ./timeline { Span }

// Returns what's left at `now` of the days from `first` to `last`, or none if they're over.
pub fn range(clock: Zone, first: Date, last: Date, now: Moment) -> Span? {
  // It's all of those days that's still to come, and nothing else.
  claim every moment: Moment {
    (result is some(span) and span.has(moment))
      == (now <= moment
        and clock.start_of_day(first) <= moment
        and last.plus_days(1) is some(next)
        and moment < clock.start_of_day(next))
  }

  span = Span { start: max(clock.start_of_day(first), now), end: end_of_day(clock, last) }
  if span.start < span.end { span } else { none }
}

fn end_of_day(clock: Zone, date: Date) -> Moment {
  clock.start_of_day(date.plus_days(1) else panic("a range ends well before the year 10000"))
}

// Whether `start` is in the day `date`, and a whole number of steps after its first moment.
pub spec fn is_step_of(clock: Zone, date: Date, step: Duration, start: Moment) -> Bool {
  step > 0s
    and date.plus_days(1) is some(next)
    and clock.start_of_day(date) <= start < clock.start_of_day(next)
    and (start.micros() - clock.start_of_day(date).micros()) % step.micros() == 0
}

pub spec fn fits(meeting: Span, range: Span, duration: Duration) -> Bool {
  range.start <= meeting.start
    and meeting.end <= range.end
    and meeting.end == meeting.start + duration
}

// The zone library says nothing about the years 0 and 9999, and a day ends where the next begins.
pub spec fn is_ordinary(date: Date) -> Bool { 0 < date.year < 9998 }

// Returns the meetings that fit in `range`, and start a whole number of steps after a midnight.
pub fn candidates(clock: Zone, range: Span, duration: Duration, step: Duration) -> List<Span> {
  require step > 0s
  claim every meeting in result {
    fits(meeting, range, duration)
      and any date: Date { is_step_of(clock, date, step, meeting.start) }
  }

  // **Every start is tried.**
  claim every date: Date {
    every meeting: Span {
      if duration > 0s
          and is_ordinary(date)
          and fits(meeting, range, duration)
          and is_step_of(clock, date, step, meeting.start) {
        result.has(meeting)
      }
    }
  }

  days = time.date(range.start - clocks.max_offset - 24h)
    .through(time.date(range.end + clocks.max_offset))
  prove every date: Date {
    every meeting: Span {
      if duration > 0s
          and is_ordinary(date)
          and fits(meeting, range, duration)
          and is_step_of(clock, date, step, meeting.start) {
        days.has(date)
      }
    }
  } by {
    day_is_near(clock, date)
    if date.plus_days(1) is some(next) { day_is_near(clock, next) }
  }

  days.flat_map(date => meetings_on(clock, date, range, duration, step))
}

fn meetings_on(
  clock: Zone,
  date: Date,
  range: Span,
  duration: Duration,
  step: Duration,
) -> List<Span> {
  require step > 0s
  claim every meeting: Span {
    result.has(meeting)
      == (fits(meeting, range, duration) and is_step_of(clock, date, step, meeting.start))
  }

  var found = List<Span>(), start = clock.start_of_day(date)
  spec first = start
  midnight = end_of_day(clock, date)
  while start < midnight {
    invariant first <= start
    invariant start >= midnight or (start.micros() - first.micros()) % step.micros() == 0
    invariant every meeting: Span {
      found.has(meeting)
        == (meeting.start < start
          and fits(meeting, range, duration)
          and is_step_of(clock, date, step, meeting.start))
    }

    if range.start <= start and start + duration <= range.end {
      found.push(Span { start, end: start + duration })
    }

    start += step
  }

  found
}

proof fn day_is_near(clock: Zone, date: Date) {
  spec midnight = Moment.epoch() + 24h * epoch_day(date)
  claim if 0 < date.year < 9999 {
    midnight - clocks.max_offset < clock.start_of_day(date) < midnight + clocks.max_offset
  }

  if 0 < date.year < 9999 {
    prove -719_162 <= epoch_day(date) <= 2_932_531
    late = midnight + 611_999s
    prove epoch_day(clock.to_local(late).date) >= epoch_day(date)
    time.epoch_day_is_monotonic(clock.to_local(late).date, date)
    prove clock.start_of_day(date) <= late
    first = clock.start_of_day(date)
    time.epoch_day_is_monotonic(clock.to_local(first).date, date)
    prove epoch_day(clock.to_local(first).date) >= epoch_day(date)
    prove first.ms() >= time.min_millis
    prove first > midnight - clocks.max_offset
  }
}
