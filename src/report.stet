// Words the answer for the user.
import printf
import zone { Zone }
import ./plan { Guest }
import ./schedule { Status }
import ./timeline { Span }

table heading(status: Status) -> Str {
  :free      => "can attend"
  :busy      => "busy"
  :off_hours => "outside working hours"
  :unknown   => "unknown, calendar unreadable"
}

// Returns whether a required guest may have commitments that weren't seen.
pub fn is_unconfirmed(guests: [Guest]) -> Bool {
  guests.any(guest => guest.is_required and not guest.schedule.is_complete())
}

pub fn text(guests: [Guest], times: [Span], clock: Zone) -> Text {
  var out = ""
  if times.is_empty() { out.add("No time was found.\n") }

  caution = if is_unconfirmed(guests) { " (unconfirmed)" } else { "" }
  for at, meeting in times {
    out.add("{at + 1}. {when(meeting, clock)}{caution}\n")
    for status in Status.all {
      names = guests.filter_map(guest => if guest.schedule.status(meeting) == status {
        guest.address
      } else {
        none
      })

      if not names.is_empty() { out.add("   {heading(status)}: {names.join(", ")}\n") }
    }
  }

  problems = guests.filter_map(problem_line)
  if not problems.is_empty() {
    out.add("\nCalendars that couldn't be read:\n{problems.join("")}")
  }

  out
}

// The end has its own date and offset only where they differ from the start's.
fn when(meeting: Span, clock: Zone) -> Text {
  full = "%a %F %H:%M %:z"
  if clock.format("%F %z", meeting.start) != clock.format("%F %z", meeting.end) {
    return "{clock.format(full, meeting.start)} to {clock.format(full, meeting.end)}"
  }

  "{clock.format("%a %F %H:%M", meeting.start)} to {clock.format("%H:%M %:z", meeting.end)}"
}

fn problem_line(guest: Guest) -> Text? {
  problems = guest.schedule.problems
  first = try problems.first()
  role = if guest.is_required { "required" } else { "optional" }
  more = if problems.size > 1 { " (and {problems.size - 1} more)" } else { "" }

  // A problem can quote the server, which mustn't be able to add lines or drive the terminal.
  "   {guest.address} ({role}): {printf.replace_control_chars(first)}{more}\n"
}
