// Reads guests' calendars from one company's server. API.md describes the calls.
import json { Json, RawJson }
import tasks
import web
import ./calendar { Calendar }
import ./clocks { ClockTable, Clocks }
import ./events
import ./shifts { Shift }
import ./timeline { Span }

// This ends a list of pages that never would.
const time_for_events: Duration = 2m

pub type Server { api: web.Client }

pub fn Server.new(take api: web.Client) -> Server {
  Server { api: web.Client { ..api, retry: web.Retry { max_attempts: 3 } } }
}

data Hours { shifts: List<Shift> }
Hours is Json

// The events are left as JSON, so that a bad one doesn't spoil its page.
data Page { version: Text, events: List<RawJson>, next_page: Text? }
Page is Json

pub data Unreadable { reason: Text }

// Returns as much of the calendar as can be had. It fails without the clock offsets, since no other
// part means anything then.
pub fn Server.calendar(self, address: Str, range: Span) -> Calendar {
  claim if succeeds and result.problems.is_empty() {
    Server.hours returned _ and Server.read_events returned _
  }

  known = @clocks(address, range) catch e {
    fail Unreadable { reason: "clock offsets: {e.reason}" }
  }

  var found = Calendar { clocks: known }
  found.shifts = @hours(address) catch e {
    found.problems.push("working hours: {e.reason}")
    none
  }

  @read_events(address, edit found.events) catch e { found.problems.push("events: {e.reason}") }

  found
}

fn Server.get<T: Json + Owned>(self, path: Url) -> T {
  @api.get_json<T>(path) catch e { fail Unreadable { reason: e.operator_message() } }
}

fn Server.clocks(self, address: Str, range: Span) -> Clocks {
  needed = Span { start: range.start - events.reach, end: range.end + events.reach }
  sent = @get<ClockTable>("/calendars/{address}/clocks?from={needed.start}&to={needed.end}")
  Clocks.of(sent, needed) catch e { fail Unreadable { reason: e.message } }
}

fn Server.hours(self, address: Str) -> List<Shift> {
  @get<Hours>("/calendars/{address}/hours").shifts
}

// If this fails, `found` still has the events that had arrived.
fn Server.read_events(self, address: Str, edit found: List<RawJson>) {
  tasks.limit_waits(time_for_events, () => {
    first = @get<Page>("/calendars/{address}/events")
    found.extend(first.events)

    var next = first.next_page, seen = Set<Text>()
    while next is some(token) {
      if seen.has(token) {
        fail Unreadable { reason: "the pages go around in a circle" }
      }

      seen.add(token)

      page = @get<Page>("/calendars/{address}/events?page={token}")
      found.extend(page.events)
      if page.version != first.version { fail Unreadable { reason: "they changed between pages" } }
      next = page.next_page
    }
  })
}
