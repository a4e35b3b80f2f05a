// Reads guests' calendars from one company's server. API.md describes the calls.
import json { Json, RawJson }
import tasks
import web
import ./calendar { Calendar }
import ./clocks { ClockTable, Clocks }
import ./events
import ./shifts { Shift }
import ./timeline { Span }

// These end a list of pages that never would, whether they come slowly or fast.
const time_for_events: Duration = 2m
const megabytes_for_events = 128
const bytes_for_events = megabytes_for_events << 20

// About what it takes to keep an event, besides its text.
const bytes_per_event = 100

pub type Server { api: web.Client }

pub fn Server.new(take api: web.Client) -> Server {
  Server { api: web.Client { ..api, retry: web.Retry { max_attempts: 3 } } }
}

data Hours { shifts: List<Shift> }
Hours is Json

// The events are left as JSON, so that a bad one doesn't spoil its page.
data Page { version: Text, events: List<RawJson>, next_page: Text? }
Page is Json

// The memory that's kept for a page until the guest's last one has been read.
fn Page.bytes(self) -> Int {
  @events.sum(sent => sent.text().size + bytes_per_event) + (@next_page?.size else 0)
}

pub data Unreadable { reason: Text }

spec fn are_pages_in(found: [RawJson]) -> Bool {
  every Server.get<Page>(_, _) returned page {
    every sent in page.events {
      any kept in found { identical(kept, sent) }
    }
  }
}

spec fn is_from_a_page(kept: RawJson) -> Bool {
  any Server.get<Page>(_, _) returned page {
    any sent in page.events { identical(kept, sent) }
  }
}

spec fn pages_leading_to(token: Text) -> Int {
  Server.get<Page>.calls.count(call => call.result is some(page) and page.next_page == token)
}

spec fn bytes_of_pages() -> Int {
  Server.get<Page>.calls.sum(call => if call.result is some(page) { page.bytes() } else { 0 })
}

// Returns as much of the calendar as can be had. It fails without the clock offsets, since no other
// part means anything then.
pub fn Server.calendar(self, address: Str, range: Span) -> Calendar {
  // **Nothing that arrived is lost,** and no call's failure goes unreported.
  claim if succeeds { are_pages_in(result.events) }
  claim if succeeds {
    every sent in result.events { is_from_a_page(sent) }
  }

  claim if succeeds {
    result.problems.is_empty() == (Server.hours returned _ and Server.read_events returned _)
  }

  claim if succeeds {
    any Server.clocks(_, _, _) returned known { identical(result.clocks, known) }
  }

  claim if succeeds {
    every Server.hours(_, _) returned weekly { result.shifts == weekly }
  }

  // Only the lack of clock offsets loses the whole calendar.
  claim fails == (Server.clocks failed)

  known = @clocks(address, range) catch e {
    fail Unreadable { reason: "clock offsets: {e.reason}" }
  }

  var found = Calendar { clocks: known }
  found.shifts = @hours(address) catch e {
    found.problems.push("working hours: {e.reason}")
    none
  }

  tasks.limit_waits(time_for_events, () => @read_events(address, edit found.events)) catch e {
    found.problems.push("events: {e.reason}")
  }

  found
}

fn Server.get<T: Json + Owned>(self, path: Url) -> T {
  @api.get_json<T>(path) catch e { fail Unreadable { reason: e.operator_message() } }
}

fn Server.clocks(self, address: Str, range: Span) -> Clocks {
  needed = Span { start: range.start - events.reach, end: range.end + events.reach }
  sent = @get<ClockTable>("/calendars/{address}/clocks?from={needed.start}&to={needed.end}")
  Clocks.of(sent, needed) catch e { fail Unreadable { reason: e.message } }
}

fn Server.hours(self, address: Str) -> List<Shift> {
  claim if succeeds {
    any Server.get<Hours>(_, _) returned sent { result == sent.shifts }
  } else {
    Server.get failed
  }

  @get<Hours>("/calendars/{address}/hours").shifts
}

// If this fails, `found` still has the events that had arrived.
fn Server.read_events(self, address: Str, edit found: List<RawJson>) {
  proved require found.is_empty()
  claim are_pages_in(found) and every sent in found { is_from_a_page(sent) }

  // **Endless pages end.** No page is asked for once those so far are over the limit.
  claim before Server.get<Page>(_, _) { bytes_of_pages() <= bytes_for_events }

  // It succeeds only if it came to the last page, with no call failing and no change of version.
  claim if succeeds {
    Server.get never failed
      and last Server.get<Page>(_, _) returned final
      and final.next_page is none
      and every Server.get<Page>(_, _) returned page { page.version == final.version }
  }

  // **Good pages aren't refused.** If every call returned, they differ in version, go around or are
  // too large.
  claim if fails and Server.get never failed {
    last Server.get<Page>(_, _) returned final
      and ((final.next_page is some(token) and pages_leading_to(token) > 1)
        or (final.next_page is not none and bytes_of_pages() > bytes_for_events)
        or any Server.get<Page>(_, _) returned page { page.version != final.version })
  }

  first = @get<Page>("/calendars/{address}/events")
  found.extend(first.events)

  version = first.version
  var next = first.next_page, seen = Set<Text>(), bytes = first.bytes()
  while next is some(token) {
    // `found` has just the events of the pages so far.
    invariant are_pages_in(found) and every sent in found { is_from_a_page(sent) }
    invariant last Server.get<Page>(_, _) returned latest and latest.next_page == next
    invariant bytes == bytes_of_pages()

    // Some page led to each name in `seen`, and another one led to `next`.
    invariant every name: Text {
      pages_leading_to(name)
        >= (if seen.has(name) { 1 } else { 0 }) + (if next == name { 1 } else { 0 })
    }

    if seen.has(token) {
      fail Unreadable { reason: "the pages go around in a circle" }
    }

    if bytes > bytes_for_events {
      fail Unreadable { reason: "there are more than {megabytes_for_events} MB of them" }
    }

    seen.add(token)

    page = @get<Page>("/calendars/{address}/events?page={token}")
    found.extend(page.events)
    bytes += page.bytes()
    if page.version != version { fail Unreadable { reason: "they changed between pages" } }
    next = page.next_page
  }
}
