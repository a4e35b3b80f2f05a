// The times that a meeting could start at, before anyone's calendar is looked at.
import time { Date }
import zone { Zone }
import ./timeline { Span }

// Returns what's left at `now` of the days from `first` to `last`, or none if they're over.
pub fn range(clock: Zone, first: Date, last: Date, now: Moment) -> Span? {
  span = Span { start: max(clock.start_of_day(first), now), end: end_of_day(clock, last) }
  if span.start < span.end { span } else { none }
}

fn end_of_day(clock: Zone, date: Date) -> Moment {
  clock.start_of_day(date.plus_days(1) else panic("a range ends well before the year 10000"))
}

// Returns the meetings that fit in `range`, and start a whole number of steps after a midnight.
pub fn candidates(clock: Zone, range: Span, duration: Duration, step: Duration) -> List<Span> {
  require step > 0s
  claim every meeting in result {
    range.start <= meeting.start
      and meeting.end <= range.end
      and meeting.end == meeting.start + duration
  }

  var found = List<Span>()
  for date in clock.to_local(range.start).date.through(clock.to_local(range.end - 1us).date) {
    var start = clock.start_of_day(date)
    midnight = end_of_day(clock, date)
    while start < midnight {
      if range.start <= start and start + duration <= range.end {
        found.push(Span { start, end: start + duration })
      }

      start += step
    }
  }

  found
}
