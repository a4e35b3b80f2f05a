// Turns what a server sent of a guest's calendar into a schedule.
//
// Whatever can't be read becomes one of the schedule's problems, so it's never taken for free time.
// The rest is kept, so that one bad event doesn't hide the guest's other commitments.
import json { RawJson }
import zone { Zone }
import ./clocks { Clocks }
import ./events { EndsTooLate, Event }
import ./rule { BadRule }
import ./schedule { Schedule }
import ./shifts { Shift }
import ./timeline { Span, Timeline, is_in_any }

// `problems` says which parts didn't arrive.
pub data Calendar {
  clocks: Clocks,
  shifts: List<Shift>? = none,
  events: List<RawJson> = [],
  problems: List<Text> = [],
}

// The time that an event is known to block, and why it may block more.
type Reading { spans: List<Span> = [], problem: Text? = none }

// Whether the event that the server sent keeps the guest busy at `moment`.
pub spec fn commits(sent: RawJson, known: Clocks, range: Span, moment: Moment) -> Bool {
  opaque
  sent.decode<Event>() returns event
    and event.busy
    and clock_of(event, known) is some(clock)
    and event.blocks(clock, range, moment)
}

pub spec fn is_understood(sent: RawJson, known: Clocks) -> Bool {
  opaque
  sent.decode<Event>() returns event
    and if event.busy {
      clock_of(event, known) is not none and not event.has_bad_rule()
    }
}

// Only an event that lasts until about the year 9999 is understood and yet can't be expanded.
pub spec fn is_too_long(sent: RawJson, range: Span) -> Bool {
  opaque
  sent.decode<Event>() returns event and event.is_too_long(range)
}

spec fn is_kept(
  sent: RawJson,
  known: Clocks,
  range: Span,
  busy: [Span],
  is_complete: Bool,
) -> Bool {
  every moment: Moment {
    if range.has(moment) and commits(sent, known, range, moment) {
      is_in_any(busy, moment) or (is_too_long(sent, range) and not is_complete)
    }
  }
}

spec fn clock_of(event: Event, known: Clocks) -> Zone? {
  if event.zone is some(name) { known.named(name) } else { known.home }
}

pub fn Calendar.schedule(self, range: Span) -> Schedule {
  // **No commitment is lost,** whatever else in the calendar couldn't be read.
  claim every sent in @events {
    is_kept(sent, @clocks, range, result.busy.spans, result.is_complete())
  }

  // **None is made up,** so a time that was moved from or canceled is free of that occurrence.
  claim every moment: Moment {
    if range.has(moment) and result.busy.has(moment) {
      any sent in @events { commits(sent, @clocks, range, moment) }
    }
  }

  // The working hours are the shifts that were sent, on the guest's own clock.
  claim if @shifts is some(weekly) {
    result.working is some(hours) and every moment: Moment {
      if range.has(moment) {
        hours.has(moment) == shifts.is_at_work(weekly, @clocks.home, moment)
      }
    }
  } else {
    result.working is none
  }

  // **Nothing is dropped silently.** The schedule is complete only if every part arrived, and
  // every event was understood. Nor is a good calendar refused.
  spec has_arrived = @problems.is_empty() and @shifts is not none
  claim if result.is_complete() {
    has_arrived and every sent in @events { is_understood(sent, @clocks) }
  } else {
    not has_arrived
      or any sent in @events { not is_understood(sent, @clocks) or is_too_long(sent, range) }
  }

  var busy = List<Span>(), problems = @problems
  for at, sent in @events {
    invariant every done in @events[..at] {
      is_kept(done, @clocks, range, busy, problems.is_empty())
    }

    invariant every moment: Moment {
      if range.has(moment) and is_in_any(busy, moment) {
        any done in @events[..at] { commits(done, @clocks, range, moment) }
      }
    }

    invariant if problems.is_empty() {
      @problems.is_empty() and every done in @events[..at] { is_understood(done, @clocks) }
    } else {
      not @problems.is_empty() or any done in @events[..at] {
        not is_understood(done, @clocks) or is_too_long(done, range)
      }
    }

    // A very long event that repeats overlaps itself many times, so its spans are joined at once.
    reading = read_event(sent, @clocks, range)
    busy.extend(Timeline.of(reading.spans).spans)
    if reading.problem is some(reason) { problems.push("event {at + 1}: {reason}") }
  }

  working = @shifts.map(weekly => shifts.working_time(weekly, @clocks.home, range))
  Schedule { busy: Timeline.of(busy), working, problems }
}

fn read_event(sent: RawJson, known: Clocks, range: Span) -> Reading {
  claim every moment: Moment {
    if range.has(moment) {
      if result.problem is none or not is_too_long(sent, range) {
        is_in_any(result.spans, moment) == commits(sent, known, range, moment)
      } else if is_in_any(result.spans, moment) {
        commits(sent, known, range, moment)
      }
    }
  }

  // An event is reported if it isn't understood, and a good one isn't refused.
  claim if result.problem is none {
    is_understood(sent, known)
  } else {
    not is_understood(sent, known) or is_too_long(sent, range)
  }

  event = sent.decode<Event>() catch e { return Reading { problem: "{e}" } }
  if not event.busy { return Reading {} }

  clock = if event.zone is some(name) {
    known.named(name) else return Reading { problem: "the server gave no offsets for {name}" }
  } else {
    known.home
  }

  spans = event.commitments(clock, range) catch e {
    problem = match e {
      BadRule(bad) => "can't follow {bad.part} in its repeat rule"
      EndsTooLate(_) => "an occurrence ends after the year 9999"
    }

    return Reading { spans: event.stated_commitments(clock), problem }
  }

  Reading { spans }
}
