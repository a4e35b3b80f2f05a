// meet --required ADDRESS --optional ADDRESS --duration 1h --from DATE --to DATE
//
// Lists the best times for a meeting between people of two companies. README.md has the settings
// that say where their calendar servers are.
import cli
import client
import io
import system
import tasks
import time { Date }
import tzdata
import zone { Zone }
import ./address { Address }
import ./companies { Companies }
import ./plan { Guest }
import ./report
import ./search
import ./timeline { Span }

// Nothing calls a server but the function that's proved to ask the right one.
claim never uses Http except [Companies.schedule]

const max_calendars_at_once = 16

// Lists the best times for a meeting between people of two companies.
data Options {
  required: List<Address>,  // a guest who has to attend
  optional: List<Address>,  // a guest who's welcome
  duration: Minutes,        // the meeting's length, such as 45m or 1h30m
  from: Day,                // the first day to search
  to: Day,                  // the last day to search
  zone: Text?,              // the time zone of the days and the answer, if not this machine's
  count: Count = 5,         // the most times to list
  step: Minutes = 15m,      // how far apart the starts to try are
}
  where not required.is_empty(), "--required is needed",
    from <= to, "--from is after --to",
    step <= 24h, "--step is more than a day"

Options is cli.Cli {
  required as "-r --required ADDRESS"
  optional as "-o --optional ADDRESS"
  duration as "-d --duration"
  from as "--from DATE"
  to as "--to DATE"
  zone as "--zone NAME"
  count as "-n --count"
}

type Minutes = Duration
  where it >= 1m and it.round_down(1m) == it, "has to be one or more whole minutes"

type Count = Int where it >= 1

// Calendars are read a little beyond the range, and dates end with the year 9999.
type Day = Date where it.year < 9999, "has to be before the year 9999"

table Outcome | exit_code: u8 {
  found       | 0
  no_time     | 1
  unconfirmed | 3
}

type Failure = bad_usage(LogLine) | output_lost(LogLine)

fn chosen_clock(name: Text?) -> Zone {
  if name is some(given) {
    return tzdata.load(given)
      else fail Failure.bad_usage("--zone has to be a name such as Europe/Paris")
  }

  zone.local(system.time_zone()) catch e { fail Failure.bad_usage("{e}, so pass --zone") }
}

// Each guest comes once, and is required if they're named as both.
fn read_guests(servers: Companies, options: Options, range: Span) -> List<Guest> {
  var addresses = List<Address>()
  for address in options.required + options.optional { addresses.push_unique(address) }

  // The report says why a call failed, so the client needn't log it too.
  with Http = client.new_pool(quiet: true) {
    tasks.map(addresses, max_tasks: max_calendars_at_once, address => Guest {
      address: address.text(),
      is_required: options.required.has(address),
      schedule: servers.schedule(address, range),
    })
  }
}

fn run(options: Options) -> Outcome {
  servers = companies.configured() catch e { fail Failure.bad_usage("{e}") }
  clock = chosen_clock(options.zone)
  range = search.range(clock, options.from, options.to, Clock.now())
    else fail Failure.bad_usage("--to is in the past")

  guests = read_guests(servers, options, range)
  candidates = search.candidates(clock, range, options.duration, options.step)
  times = plan.best_times(guests, candidates, options.count)
  io.write_stdout(report.text(guests, times, clock)) catch e {
    fail Failure.output_lost("the output is incomplete: {e}")
  }

  if report.is_unconfirmed(guests) {
    :unconfirmed
  } else if times.is_empty() {
    :no_time
  } else {
    :found
  }
}

fn main() -> u8 {
  options = cli.read<Options>("meet") catch e { return cli.report(e) }
  outcome = run(options) catch failure {
    return match failure {
      :bad_usage(message) => io.report(2, "meet: {message}")
      :output_lost(message) => io.report(4, "meet: {message}")
    }
  }

  outcome.exit_code
}
