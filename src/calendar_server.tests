import ./paris { utc_span }

const offsets = `{"from": "2027-01-01T00:00:00Z", "to": "2028-01-01T00:00:00Z", "home": "UTC", "zones": {"UTC": {"offset_minutes": 0, "changes": []}}}`
const no_shifts = `{"shifts": []}`
const first_page = `{"version": "1", "events": [{}, {}], "next_page": "a&b"}`
const last_page = `{"version": "1", "events": [{}]}`

// The server gives these bodies in turn. An empty one stands for a 403.
fn server_with(bodies: [Str]) -> web.FakeHttp {
  web.FakeHttp {
    replies: bodies.map(body => if body.is_empty() {
      web.reply(403)
    } else {
      web.reply(200, body)
    }),
  }
}

fn calendar_from(bodies: [Str]) -> Calendar {
  var http = server_with(bodies)
  calendar_by(edit http)
}

fn calendar_by(edit http: web.FakeHttp) -> Calendar {
  server = Server.new(web.Client { site: web.site("https://acme.example") })
  with Http = edit http {
    server.calendar("ann@acme.example", utc_span("03-01T00:00", "03-02T00:00"))
  }
}

test "every page is read" {
  found = calendar_from([offsets, no_shifts, first_page, last_page])
  expect found.problems.is_empty() and found.events.size == 3 and found.shifts is not none
}

test "it asks for offsets ten days either side of the range, and for each page by its name" {
  var http = server_with([offsets, no_shifts, first_page, last_page])
  _ = calendar_by(edit http)
  expect http.sent.map(call => "{call.url}".replace("https://acme.example/calendars/", "")) == [
    "ann%40acme.example/clocks?from=2027-02-19T00%3A00%3A00.000Z&to=2027-03-12T00%3A00%3A00.000Z",
    "ann%40acme.example/hours",
    "ann%40acme.example/events",
    "ann%40acme.example/events?page=a%26b",
  ]
}

test "without clock offsets for the dates, nothing can be read" {
  expect calendar_from([
    each("", "[]", offsets.replace("2028-01-01", "2027-03-05"))[..],
  ]) fails Unreadable { .. }
}

test "events are still read if the working hours aren't" {
  found = calendar_from([offsets, each("", `{}`, `{"shifts": null}`), last_page])
  expect found.problems is [problem] and problem.starts_with("working hours: ")
  expect found.events.size == 1 and found.shifts is none
}

test "a page that fails is a problem, and the pages before it are kept" {
  bad = each(
    "",
    "<html>",
    `{"version": "1"}`,
    `{"version": "1", "events": null}`,
    `{"version": "1", "events": [`,
  )
  found = calendar_from([offsets, no_shifts, first_page, bad])
  expect found.problems is [problem] and problem.starts_with("events: ")
  expect found.events.size == 2
}

test "pages of two versions aren't a whole calendar" {
  found = calendar_from([offsets, no_shifts, first_page, last_page.replace("1", "2")])
  expect found.problems == ["events: they changed between pages"]
}

test "pages that go around in a circle are given up on" {
  found = calendar_from([offsets, no_shifts, first_page, first_page])
  expect found.problems == ["events: the pages go around in a circle"]
}
