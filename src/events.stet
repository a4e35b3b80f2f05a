// Works out when an event keeps its guest busy.
import json { Json }
import time { epoch_day }
import zone { LocalTime, Zone }
import ./clocks { face }
import ./recurrence
import ./rule { Rule }
import ./timeline { Span, is_in_any }

const max_travel_minutes = 7 * 24 * 60

// How far outside a range a local time can be and still matter. It's the longest journey, and a
// few days for the offsets from UTC.
pub const reach: Duration = 1m * max_travel_minutes + 72h

type Minutes = Int where 0 <= it <= max_travel_minutes
data Travel { before_minutes: Minutes = 0, after_minutes: Minutes = 0 }

// `original` is the start that the series gives the occurrence.
data Canceled { original: LocalTime }

data Moved { original: LocalTime, start: LocalTime, end: LocalTime, travel: Travel? = none }
  where is_in_order(start, end), "must not end before it starts"

type Exception = canceled(Canceled) | moved(Moved)
Exception is Json { tag = :member("type") }

// All of an event's times are on the clock of its `zone`, or else on the guest's own.
pub data Event {
  start: LocalTime,
  end: LocalTime,
  zone: Text? = none,
  busy: Bool = true,
  repeat: Text? = none,
  travel: Travel = Travel {},
  exceptions: List<Exception> = [],
} where is_in_order(start, end), "must not end before it starts"

pub Event is Json

fn is_in_order(start: LocalTime, end: LocalTime) -> Bool {
  (start.date, start.time) <= (end.date, end.time)
}

data Occurrence { start: LocalTime, end: LocalTime }

pub type EndsTooLate {}

// Whether a busy event keeps its guest busy at `moment`: in an occurrence that's neither moved nor
// canceled, or at the new time of a move, with the travel to and from either.
pub spec fn Event.blocks(self, clock: Zone, range: Span, moment: Moment) -> Bool {
  opaque
  (any usual: Occurrence {
    has_occurrence(self, clock, range, usual)
      and not is_changed(self, usual.start)
      and usual_span(self, usual, clock).has(moment)
  })
    or any exception in @exceptions {
      exception is :moved(moved) and moved_span(self, moved, clock).has(moment)
    }
}

pub spec fn Event.has_bad_rule(self) -> Bool {
  @repeat is some(text) and not (rule.parse(text) succeeds)
}

// Returns all the time that the event blocks in `range`, and may return some outside it.
pub fn Event.commitments(self, clock: Zone, range: Span) -> List<Span> {
  // **Moved in from anywhere.** A moved occurrence blocks its new time, whatever the range is.
  claim if succeeds {
    every exception in @exceptions {
      if exception is :moved(moved) { result.has(moved_span(self, moved, clock)) }
    }
  }

  // **Exactly its own time.** So a move frees the old time, and no other occurrence is lost.
  claim if succeeds {
    every moment: Moment {
      if range.has(moment) { is_in_any(result, moment) == @blocks(clock, range, moment) }
    }
  }

  claim if succeeds { not @has_bad_rule() } else { @has_bad_rule() or @is_too_long(range) }

  text = @repeat else return @stated_commitments(clock)
  @blocked_by(@series_near(rule.parse(text), clock, range), clock)
}

// Returns the time that's blocked by the first occurrence and the moved ones, which are known
// without following a rule.
pub fn Event.stated_commitments(self, clock: Zone) -> List<Span> {
  // It's never too much, and it's everything if there's no rule to follow.
  claim every range: Span {
    every moment: Moment {
      if @repeat is none or @has_bad_rule() {
        is_in_any(result, moment) == @blocks(clock, range, moment)
      } else if is_in_any(result, moment) {
        @blocks(clock, range, moment)
      }
    }
  }

  @blocked_by([Occurrence { start: @start, end: @end }], clock)
}

// Returns the occurrences that the rule gives in or near `range`, before any exceptions.
fn Event.series_near(self, repeat: Rule, clock: Zone, range: Span) -> List<Occurrence> {
  // **None is lost** that touches the range, by its length, its travel or its zone.
  claim if succeeds {
    every usual: Occurrence {
      if is_in_series(self, repeat, clock, range, usual)
          and usual_span(self, usual, clock).overlaps(range) {
        result.has(usual)
      }
    }
  }

  claim if succeeds {
    every usual in result { is_in_series(self, repeat, clock, range, usual) }
  }

  claim if fails { @is_too_long(range) }

  length = clocks.distance(@start, @end)
  first = time.date(range.start - 1m * @travel.after_minutes - clocks.max_offset - length)
  last = time.date(range.end + 1m * @travel.before_minutes + clocks.max_offset)

  dates = recurrence.dates(repeat, @start.date, first, last)
  prove every usual: Occurrence {
    if is_in_series(self, repeat, clock, range, usual)
        and usual_span(self, usual, clock).overlaps(range) {
      dates.has(usual.start.date)
    }
  }

  var series = List<Occurrence>()
  for at, date in dates {
    invariant every usual: Occurrence {
      series.has(usual)
        == (is_in_series(self, repeat, clock, range, usual) and dates[..at].has(usual.start.date))
    }

    start = LocalTime { date, time: @start.time }
    prove dates.has(date) and recurrence.falls_on(repeat, @start.date, date)
    if start != @start and has_ended(repeat, start, clock, range) { continue }
    end = clocks.after(start, length) else fail EndsTooLate {}
    series.push(Occurrence { start, end })
  }

  series
}

fn has_ended(repeat: Rule, start: LocalTime, clock: Zone, range: Span) -> Bool {
  claim result == is_past_until(repeat, start, clock, range)

  match repeat.ending {
    :until_local(last) => not is_in_order(start, last)
    :until_instant(last) => {
      // A long occurrence can start before the offsets that were asked for. Its own offset is then
      // unknown, so it's left out only if it would be too late at any.
      soonest = start.date.at(start.time) - 24h
      clocks.earliest(clock, start) > last and (soonest >= range.start - reach or soonest > last)
    }
    :endless | :count(_) => false
  }
}

// Applies the event's exceptions to `series`, and adds the travel.
fn Event.blocked_by(self, series: [Occurrence], clock: Zone) -> List<Span> {
  // An occurrence blocks its usual time unless it was moved or canceled.
  claim every usual in series {
    if not is_changed(self, usual.start) { result.has(usual_span(self, usual, clock)) }
  }

  // **A move blocks the new time.**
  claim every exception in @exceptions {
    if exception is :moved(moved) { result.has(moved_span(self, moved, clock)) }
  }

  // **It frees the old one,** as nothing else is blocked.
  claim every span in result {
    (any usual in series {
      not is_changed(self, usual.start) and span == usual_span(self, usual, clock)
    })
      or any exception in @exceptions {
        exception is :moved(moved) and span == moved_span(self, moved, clock)
      }
  }

  changed = Set.of(@exceptions.map(exception => exception.original()))
  kept = series
    .filter(usual => not changed.has(usual.start))
    .map(usual => with_travel(clocks.widest_span(clock, usual.start, usual.end), @travel))
  arrivals = @exceptions.filter_map(exception => match exception {
    :moved(moved) =>
      with_travel(clocks.widest_span(clock, moved.start, moved.end), moved.travel else @travel)
    :canceled(_) => none
  })

  kept + arrivals
}

fn Exception.original(self) -> LocalTime {
  match self {
    :canceled(canceled) => canceled.original
    :moved(moved) => moved.original
  }
}

fn with_travel(span: Span, travel: Travel) -> Span {
  // Travel only ever adds to an event.
  claim result.start <= span.start and span.end <= result.end
  claim result.start == span.start - 1m * travel.before_minutes
  claim result.end == span.end + 1m * travel.after_minutes

  Span { start: span.start - 1m * travel.before_minutes, end: span.end + 1m * travel.after_minutes }
}

// An event whose rule can't be read has only its first occurrence, as far as anyone knows.
spec fn has_occurrence(event: Event, clock: Zone, range: Span, usual: Occurrence) -> Bool {
  (usual.start == event.start and usual.end == event.end)
    or (event.repeat is some(text)
      and rule.parse(text) returns repeat
      and is_in_series(event, repeat, clock, range, usual))
}

// Whether the rule gives this occurrence, before any exceptions.
spec fn is_in_series(
  event: Event,
  repeat: Rule,
  clock: Zone,
  range: Span,
  usual: Occurrence,
) -> Bool {
  recurrence.falls_on(repeat, event.start.date, usual.start.date)
    and usual.start.time == event.start.time
    and face(usual.end) - face(usual.start) == face(event.end) - face(event.start)
    and (usual.start == event.start or not is_past_until(repeat, usual.start, clock, range))
}

// `range` only says how far back the offsets are known.
spec fn is_past_until(repeat: Rule, start: LocalTime, clock: Zone, range: Span) -> Bool {
  soonest = face(start) - 24h.micros()
  (repeat.ending is :until_local(last) and face(start) > face(last))
    or (repeat.ending is :until_instant(until)
      and clocks.earliest(clock, start) > until
      and (soonest > until.micros() or soonest >= range.start.micros() - reach.micros()))
}

// Whether an occurrence that starts soon after `range` would end after the year 9999.
pub spec fn Event.is_too_long(self, range: Span) -> Bool {
  range.end.micros() + (16 * 24h).micros() + face(@end) - face(@start) > time.max_millis * 1000
}

spec fn is_changed(event: Event, start: LocalTime) -> Bool {
  any exception in event.exceptions {
    (exception is :canceled(canceled) and canceled.original == start)
      or (exception is :moved(moved) and moved.original == start)
  }
}

spec fn usual_span(event: Event, usual: Occurrence, clock: Zone) -> Span {
  with_travel(clocks.widest_span(clock, usual.start, usual.end), event.travel)
}

spec fn moved_span(event: Event, moved: Moved, clock: Zone) -> Span {
  with_travel(clocks.widest_span(clock, moved.start, moved.end), moved.travel else event.travel)
}
