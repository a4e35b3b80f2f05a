// Turns what a server sent of a guest's calendar into a schedule.
//
// Whatever can't be read becomes one of the schedule's problems, so it's never taken for free time.
// The rest is kept, so that one bad event doesn't hide the guest's other commitments.
import json { RawJson }
import ./clocks { Clocks }
import ./events { EndsTooLate, Event }
import ./rule { BadRule }
import ./schedule { Schedule }
import ./shifts { Shift }
import ./timeline { Span, Timeline, is_in_any }

// `problems` says which parts didn't arrive.
pub data Calendar {
  clocks: Clocks,
  shifts: List<Shift>? = none,
  events: List<RawJson> = [],
  problems: List<Text> = [],
}

// The time that an event is known to block, and why it may block more.
type Reading { spans: List<Span> = [], problem: Text? = none }

pub fn Calendar.schedule(self, range: Span) -> Schedule {
  // **Nothing is dropped silently.** The schedule is complete only if every part arrived, and
  // every event could be read.
  claim result.is_complete()
    == (@problems.is_empty()
      and @shifts is not none
      and every sent in @events { read_event(sent, @clocks, range).problem is none })

  // The guest is busy exactly when one of their events is known to block the time.
  claim every moment: Moment {
    result.busy.has(moment)
      == any sent in @events { is_in_any(read_event(sent, @clocks, range).spans, moment) }
  }

  var busy = List<Span>(), problems = @problems
  for at, sent in @events {
    invariant problems.is_empty()
      == (@problems.is_empty()
        and every done in @events[..at] { read_event(done, @clocks, range).problem is none })
    invariant every moment: Moment {
      is_in_any(busy, moment)
        == any done in @events[..at] { is_in_any(read_event(done, @clocks, range).spans, moment) }
    }

    // A very long event that repeats overlaps itself many times, so its spans are joined at once.
    reading = read_event(sent, @clocks, range)
    busy.extend(Timeline.of(reading.spans).spans)
    if reading.problem is some(reason) { problems.push("event {at + 1}: {reason}") }
  }

  working = @shifts.map(weekly => shifts.working_time(weekly, @clocks.home, range))
  Schedule { busy: Timeline.of(busy), working, problems }
}

fn read_event(sent: RawJson, known: Clocks, range: Span) -> Reading {
  event = sent.decode<Event>() catch e { return Reading { problem: "{e}" } }
  if not event.busy { return Reading {} }

  clock = if event.zone is some(name) {
    known.named(name) else return Reading { problem: "the server gave no offsets for {name}" }
  } else {
    known.home
  }

  spans = event.commitments(clock, range) catch e {
    problem = match e {
      BadRule(bad) => "can't follow {bad.part} in its repeat rule"
      EndsTooLate(_) => "an occurrence ends after the year 9999"
    }

    return Reading { spans: event.stated_commitments(clock), problem }
  }

  Reading { spans }
}
