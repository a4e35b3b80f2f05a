// Turns what a server sent of a guest's calendar into a schedule.
//
// Whatever can't be read becomes one of the schedule's problems, so it's never taken for free time.
// The rest is kept, so that one bad event doesn't hide the guest's other commitments.
import json { RawJson }
import ./clocks { Clocks }
import ./events { EndsTooLate, Event }
import ./rule { BadRule }
import ./schedule { Schedule }
import ./shifts { Shift }
import ./timeline { Span, Timeline, is_in_any }

// `problems` says which parts didn't arrive.
pub data Calendar {
  clocks: Clocks,
  shifts: List<Shift>? = none,
  events: List<RawJson> = [],
  problems: List<Text> = [],
}

type Reading = blocks(List<Span>) | unreadable(Text)

pub fn Calendar.schedule(self, range: Span) -> Schedule {
  // **Nothing is dropped silently.** The schedule is complete only if every part arrived, and
  // every event could be read.
  claim result.is_complete()
    == (@problems.is_empty()
      and @shifts is not none
      and every sent in @events { read_event(sent, @clocks, range) is :blocks(_) })

  // The guest is busy exactly when an event that could be read says so.
  claim every moment: Moment {
    result.busy.has(moment)
      == any sent in @events { blocks(read_event(sent, @clocks, range), moment) }
  }

  var busy = List<Span>(), problems = @problems
  for at, sent in @events {
    invariant problems.is_empty()
      == (@problems.is_empty()
        and every done in @events[..at] { read_event(done, @clocks, range) is :blocks(_) })
    invariant every moment: Moment {
      is_in_any(busy, moment)
        == any done in @events[..at] { blocks(read_event(done, @clocks, range), moment) }
    }

    match read_event(sent, @clocks, range) {
      :blocks(spans) => busy.extend(spans)
      :unreadable(reason) => problems.push("event {at + 1}: {reason}")
    }
  }

  working = @shifts.map(weekly => shifts.working_time(weekly, @clocks.home, range))
  Schedule { busy: Timeline.of(busy), working, problems }
}

spec fn blocks(reading: Reading, moment: Moment) -> Bool {
  reading is :blocks(spans) and is_in_any(spans, moment)
}

fn read_event(sent: RawJson, known: Clocks, range: Span) -> Reading {
  event = sent.decode<Event>() catch e { return :unreadable("{e}") }
  if not event.busy { return :blocks([]) }

  clock = if event.zone is some(name) {
    known.named(name) else return :unreadable("the server gave no offsets for {name}")
  } else {
    known.home
  }

  spans = event.commitments(clock, range) catch e {
    return match e {
      BadRule(bad) => :unreadable("can't follow {bad.part} in its repeat rule")
      EndsTooLate(_) => :unreadable("an occurrence ends after the year 9999")
    }
  }

  :blocks(spans)
}
