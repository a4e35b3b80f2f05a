// meet --required ADDRESS --optional ADDRESS --duration 1h --from DATE --to DATE
//
// Lists the best times for a meeting between people of two companies. README.md has the settings
// that say where their calendar servers are.
import cli
import client
import io
import system
import tasks
import time { Date }
import tzdata
import zone { Zone }
import ./address { Address }
import ./companies { Companies }
import ./plan { Guest }
import ./report
import ./search
import ./timeline { Span }

// Nothing calls a server but the function that's proved to ask the right one.
claim never uses Http except [Companies.schedule]

const max_calendars_at_once = 16

// Lists the best times for a meeting between people of two companies.
data Options {
  required: List<Address>,  // a guest who has to attend
  optional: List<Address>,  // a guest who's welcome
  duration: Minutes,        // the meeting's length, such as 45m or 1h30m
  from: Day,                // the first day to search
  to: Day,                  // the last day to search
  zone: Text?,              // the time zone of the days and the answer, if not this machine's
  count: Count = 5,         // the most times to list
  step: Minutes = 15m,      // how far apart the starts to try are
}
  where not required.is_empty(), "--required is needed",
    from <= to, "--from is after --to",
    step <= 24h, "--step is more than a day"

Options is cli.Cli {
  required as "-r --required ADDRESS"
  optional as "-o --optional ADDRESS"
  duration as "-d --duration"
  from as "--from DATE"
  to as "--to DATE"
  zone as "--zone NAME"
  count as "-n --count"
}

type Minutes = Duration
  where it >= 1m and it.round_down(1m) == it, "has to be one or more whole minutes"

type Count = Int where it >= 1

// Calendars are read a little beyond the range, and dates end with the year 9999.
type Day = Date where it.year < 9999, "has to be before the year 9999"

table Outcome | exit_code: u8 {
  found       | 0
  no_time     | 1
  unconfirmed | 3
}

type Failure = bad_usage(LogLine) | output_lost(LogLine)

fn chosen_clock(name: Text?) -> Zone {
  if name is some(given) {
    return tzdata.load(given)
      else fail Failure.bad_usage("--zone has to be a name such as Europe/Paris")
  }

  zone.local(system.time_zone()) catch e { fail Failure.bad_usage("{e}, so pass --zone") }
}

// Whether these are just the people who were named, each with the schedule that was read for them.
spec fn are_the_guests(guests: [Guest], options: Options, range: Span) -> Bool {
  (every address in options.required {
    any guest in guests { is_guest(guest, address, options, range) }
  })
    and (every address in options.optional {
      any guest in guests { is_guest(guest, address, options, range) }
    })
    and every guest in guests {
      any address: Address {
        (options.required.has(address) or options.optional.has(address))
          and is_guest(guest, address, options, range)
      }
    }
}

spec fn is_guest(guest: Guest, address: Address, options: Options, range: Span) -> Bool {
  guest.address == address.text()
    and guest.is_required == options.required.has(address)
    and any Companies.schedule(_, who, days) returned schedule {
      who == address and days == range and identical(guest.schedule, schedule)
    }
}

// Whether these are the best of all the starts that the options allow in `range`.
spec fn are_the_best(
  times: [Span],
  guests: [Guest],
  options: Options,
  clock: Zone,
  range: Span,
) -> Bool {
  times.size <= options.count
    and plan.are_distinct_and_in_order(guests, times)
    and (every meeting in times {
      search.fits(meeting, range, options.duration)
        and (any date: Date { search.is_step_of(clock, date, options.step, meeting.start) })
        and plan.suits(guests, meeting)
    })
    and every date: Date {
      every meeting: Span {
        if search.is_ordinary(date)
            and search.fits(meeting, range, options.duration)
            and search.is_step_of(clock, date, options.step, meeting.start)
            and plan.suits(guests, meeting) {
          plan.is_accounted_for(guests, times, options.count, meeting)
        }
      }
    }
}

fn invited(options: Options) -> List<Address> {
  // Nobody comes twice, which would count them twice toward a time.
  claim every address in result { result.count(other => other == address) == 1 }
  claim every address: Address {
    result.has(address) == (options.required.has(address) or options.optional.has(address))
  }

  var addresses = List<Address>()
  named = options.required + options.optional
  for at, address in named {
    // The search for this is slow, so it's spelled out.
    invariant every other: Address { addresses.has(other) == named[..at].has(other) }

    addresses.push_unique(address)
  }

  addresses
}

// A guest who's named as both is required.
fn read_guests(servers: Companies, options: Options, range: Span) -> List<Guest> {
  claim are_the_guests(result, options, range)

  // There are no more guests than addresses, so each comes once.
  claim any invited(_) returned everyone { result.size == everyone.size }

  addresses = invited(options)

  // The report says why a call failed, so the client needn't log it too.
  guests = with Http = client.new_pool(quiet: true) {
    tasks.map(addresses, max_tasks: max_calendars_at_once, address => Guest {
      address: address.text(),
      is_required: options.required.has(address),
      schedule: servers.schedule(address, range),
    })
  }

  prove guests.size == addresses.size

  // Each task's result is in its address's place.
  prove every at, guest in guests { is_guest(guest, addresses[at], options, range) }
  prove every address in addresses {
    any guest in guests { is_guest(guest, address, options, range) }
  }

  guests
}

// Returns what's left of `range` now, which may be nothing.
fn still_to_come(range: Span) -> Span {
  claim range.start <= result.start and result.end == range.end
  claim last Clock.now() returned now and result.start == max(range.start, now)

  Span { start: max(range.start, Clock.now()), end: range.end }
}

fn run(options: Options) -> Outcome {
  // **The steps are joined up.** The report is of the best times in the days that were asked for.
  claim before report.text(guests, times, shown) {
    any search.range(clock, first, last, _) returned found {
      identical(clock, shown)
        and first == options.from
        and last == options.to
        and found is some(range)
        and are_the_guests(guests, options, range)
        and any still_to_come(whole) returned rest {
          whole == range and are_the_best(times, guests, options, clock, rest)
        }
    }
  }

  // Reading can take minutes, so the clock is looked at again afterward.
  claim before still_to_come(_) { read_guests returned _ }

  // **No clash,** in the words of the guest who'd be double-booked.
  claim before report.text(_, times, _) {
    every address in options.required {
      any Companies.schedule(_, who, days) returned schedule {
        who == address and every meeting in times {
          every moment: Moment {
            if meeting.has(moment) { days.has(moment) and not schedule.busy.has(moment) }
          }
        }
      }
    }
  }

  // A script can trust any outcome but `unconfirmed`.
  claim if succeeds and result != :unconfirmed {
    every address in options.required {
      any Companies.schedule(_, who, _) returned schedule {
        who == address and schedule.is_complete()
      }
    }
  }

  servers = companies.configured() catch e { fail Failure.bad_usage("{e}") }
  clock = chosen_clock(options.zone)
  range = search.range(clock, options.from, options.to, Clock.now())
    else fail Failure.bad_usage("--to is in the past")

  guests = read_guests(servers, options, range)
  upcoming = still_to_come(range)
  candidates = search.candidates(clock, upcoming, options.duration, options.step)
  times = plan.best_times(guests, candidates, options.count)
  prove every meeting in times { search.fits(meeting, upcoming, options.duration) }
  io.write_stdout(report.text(guests, times, clock)) catch e {
    fail Failure.output_lost("the output is incomplete: {e}")
  }

  if report.is_unconfirmed(guests) {
    :unconfirmed
  } else if times.is_empty() {
    :no_time
  } else {
    :found
  }
}

fn main() -> u8 {
  options = cli.read<Options>("meet") catch e { return cli.report(e) }
  outcome = run(options) catch failure {
    return match failure {
      :bad_usage(message) => io.report(2, "meet: {message}")
      :output_lost(message) => io.report(4, "meet: {message}")
    }
  }

  outcome.exit_code
}
