// These tests run the real main against two fake servers, on a simulated network and clock. Each
// begins on Monday, 2027-03-01, just after 09:00 UTC.
import server/scenarios {
  Behavior, CommandResult, FakeResponse, PeerRequest, PeerResponse, Peers, peer_address,
  run_command, set_peer, set_peer_behavior,
}

with scenarios

// ## The fake servers

// Ann and Al work for Acme in London. Bo works for Birch in New York, where the clocks go forward
// on March 14. All work from 09:00 to 17:00.
const london = `"home": "London", "zones": {"London": {"offset_minutes": 0, "changes": []}}`
const new_york = `"home": "NY", "zones": {"NY": {"offset_minutes": -300, "changes": [{"at": "2027-03-14T07:00:00Z", "offset_minutes": -240}]}}`

const office_hours =
  `{"shifts": [{"days": ["mon", "tue", "wed", "thu", "fri"], "start": "09:00", "end": "17:00"}]}`

// Each event is sent on a page of its own.
table events_of(address: Str) -> List<Text> {
  "ann@acme.example" => [
    `{"start": "2027-01-04T14:00", "end": "2027-01-04T15:00", "repeat": "FREQ=WEEKLY;BYDAY=MO,TU", "exceptions": [{"type": "canceled", "original": "2027-03-09T14:00"}]}`,
    `{"start": "2026-06-01T09:00", "end": "2026-06-01T10:00", "repeat": "FREQ=DAILY;COUNT=2", "exceptions": [{"type": "moved", "original": "2026-06-02T09:00", "start": "2027-03-08T15:00", "end": "2027-03-08T16:00"}]}`,
  ]
  "al@acme.example"  => [`{"start": "2027-03-08", "end": "2027-03-09"}`]
  else               => [`{"start": "2027-03-09T11:30", "end": "2027-03-09T13:00", "travel": {"before_minutes": 45}}`]
}

shared type Servers { calls: List<Text> = [] }

Servers is Peers {
  fn respond(edit self, request: PeerRequest) -> FakeResponse {
    ["GET", "calendars", address, part] = request.route else return FakeResponse { status: 404 }

    // A server only ever sees its own token and its own people.
    expect request.header("authorization") == "Bearer {request.peer}-token"
    expect address.ends_with("@{request.peer}.example")

    @calls.push("{address} {part}")
    if address.starts_with("overloaded@") { return FakeResponse { status: 503 } }
    if address.starts_with("moved@") {
      elsewhere = "{peer_address("acme")}/calendars/{address}/{part}"
      return FakeResponse { status: 307, headers: [("location", elsewhere)] }
    }

    if address.starts_with("private@") { return FakeResponse { status: 403 } }
    zones = if request.peer == "acme" { london } else { new_york }
    match part {
      "clocks" => FakeResponse {
        body: "\{\"from\": \"2027-01-01T00:00:00Z\", \"to\": \"2027-03-28T00:00:00Z\", {zones}}",
      }
      "hours" => FakeResponse { body: office_hours }
      _ if address.starts_with("endless@") => FakeResponse {
        body: "\{\"version\": \"1\", \"events\": [], \"next_page\": \"{request.at}\"}",
        delay_ms: 5000,
      }
      else => page_of(events_of(address), request.query.get("page")?.to_int() else 0)
    }
  }
}

fn page_of(events: [Text], page: Int) -> FakeResponse {
  next = if page + 1 < events.size { ", \"next_page\": \"{page + 1}\"" } else { "" }
  FakeResponse { body: "\{\"version\": \"1\", \"events\": [{events[page]}]{next}}" }
}

with Peers = Servers {}

// ## Running the tool

fn with_servers(partner_domains: Str = "birch.example", scene: fn()) {
  variables: [Str] = [
    "HOME_URL={peer_address("acme")}",
    "HOME_TOKEN=acme-token",
    "HOME_DOMAINS=acme.test, ACME.example",
    "PARTNER_URL={peer_address("birch")}",
    "PARTNER_TOKEN=birch-token",
    "PARTNER_DOMAINS={partner_domains}",
  ]
  scenarios.run(main, autostart: false, settings: variables, scene)
}

const two_days = "-d 1h --from 2027-03-08 --to 2027-03-09 --zone Europe/London"
const ann_and_bo = "-r ann@acme.example -r bo@birch.example"

// ## Tests

test "it lists the times that suit both companies, best first" {
  with_servers(() => {
    expect run_command("{ann_and_bo} -o al@acme.example {two_days}") == CommandResult {
      stdout: """
        1. Tue 2027-03-09 14:00 to 15:00 +00:00
           can attend: ann@acme.example, bo@birch.example, al@acme.example
        2. Mon 2027-03-08 16:00 to 17:00 +00:00
           can attend: ann@acme.example, bo@birch.example
           busy: al@acme.example

        """,
    }
  })
}

test "when one side's clocks change, the shared hours move" {
  with_servers(() => {
    run = run_command(
      "{ann_and_bo} -d 1h -n 1 --from 2027-03-15 --to 2027-03-15 --zone Asia/Kolkata"
    )
    expect run.stdout.starts_with("1. Mon 2027-03-15 18:30 to 19:30 +05:30\n")
  })
}

test "a time that has begun isn't offered" {
  with_servers(() => {
    run = run_command("-r ann@acme.example -d 30m --from 2020-01-01 --to 2027-03-01 --zone UTC")
    expect run.stdout.starts_with("1. Mon 2027-03-01 09:15 to 09:45 +00:00\n")
  })
}

test "a time that begins while the calendars are being read isn't offered" {
  with_servers(() => {
    // Ann's four calls take from 09:14:50 to 09:15:26.
    scenarios.wait(14m + 50s)
    set_peer("acme", :slow(9s))
    run = run_command("-r ann@acme.example -d 30m --from 2027-03-01 --to 2027-03-01 --zone UTC")
    expect run.stdout.starts_with("1. Mon 2027-03-01 09:30 to 10:00 +00:00\n")
  })
}

test "no time is found if the range ends while the calendars are being read" {
  with_servers(() => {
    // It's 23:59:50 on Kiritimati.
    scenarios.wait(59m + 50s)
    set_peer("acme", :slow(9s))
    today = "--from 2027-03-01 --to 2027-03-01 --zone Pacific/Kiritimati"
    expect run_command("-r ann@acme.example -d 1m --step 1m {today}")
      == CommandResult { exit_code: 1, stdout: "No time was found.\n" }
  })
}

type SecondsOfAnHour = Int where 0 <= it < 3600
type SecondsOfACall = Int where 0 <= it <= 9

test "the first time that's offered is the next step after the answer, however slow the servers are" (
  idle: SecondsOfAnHour,
  home_delay: SecondsOfACall,
  partner_delay: SecondsOfACall,
) {
  with_servers(() => {
    scenarios.wait(1s * idle + 500ms)
    set_peer("acme", :slow(1s * home_delay))
    set_peer("birch", :slow(1s * partner_delay))
    today = "--from 2027-03-01 --to 2027-03-01 --zone UTC"
    run = run_command("-r ann@acme.example -o private@birch.example -d 1m --step 1m {today}")
    next_step = time.time_of_day(Clock.now() + 1m)
    expect run.stdout.starts_with(
      "1. Mon 2027-03-01 {next_step.hour.zero_pad(2)}:{next_step.minute.zero_pad(2)} to "
    )
  })
}

test "a guest who's named twice is listed once, and is required" {
  with_servers(() => {
    expect run_command("-o al@ACME.example {ann_and_bo} -r al@acme.example {two_days}").stdout
      == """
        1. Tue 2027-03-09 14:00 to 15:00 +00:00
           can attend: ann@acme.example, bo@birch.example, al@acme.example

        """
  })
}

test "addresses whose names differ in case are two guests" {
  with_servers(() => {
    expect run_command("-r al@acme.example -o Al@acme.example {two_days} -n 1").stdout
      .contains("can attend: al@acme.example, Al@acme.example\n")
  })
}

test "it exits with 1 if no time suits" {
  with_servers(() => {
    expect run_command("{ann_and_bo} {two_days} -d 2h")
      == CommandResult { exit_code: 1, stdout: "No time was found.\n" }
  })
}

test "it exits with 3 if a required guest's calendar is unreadable, but not an optional one's" {
  with_servers(() => {
    run = run_command("-r ann@acme.example -r private@birch.example {two_days} -n 1")
    expect run == CommandResult {
      exit_code: 3,
      stdout: """
        1. Mon 2027-03-08 09:00 to 10:00 +00:00 (unconfirmed)
           can attend: ann@acme.example
           unknown, calendar unreadable: private@birch.example

        Calendars that couldn't be read:
           private@birch.example (required): clock offsets: the peer refused it: 403

        """,
    }

    expect run_command("-r ann@acme.example -o private@birch.example {two_days}").exit_code == 0
  })
}

test "a mistake on the command line exits with 2" {
  (arguments, message) = each(
    (two_days, "--required is needed"),
    ("-r ann {two_days}", "has to be an address"),
    ("{ann_and_bo} {two_days} -d 0m", "whole minutes"),
    ("{ann_and_bo} {two_days} --step 90s", "whole minutes"),
    ("{ann_and_bo} {two_days} --step 25h", "--step is more than a day"),
    ("{ann_and_bo} {two_days} -n 0", "--count"),
    ("{ann_and_bo} {two_days} --to 2027-03-07", "--from is after --to"),
    ("{ann_and_bo} {two_days} --to 9999-12-31", "before the year 9999"),
    ("{ann_and_bo} {two_days} --from 2027-02-01 --to 2027-02-28", "--to is in the past"),
    ("{ann_and_bo} {two_days} --zone Mars/Olympus", "--zone has to be"),
  )
  with_servers(() => {
    run = run_command(arguments)
    expect run.exit_code == 2 and run.stdout == "" and run.stderr.contains(message)
  })
}

test "each domain has to belong to just one company" {
  with_servers(each("", "birch.example,acme.example"), () => {
    run = run_command("{ann_and_bo} {two_days}")
    expect run.exit_code == 2 and run.stderr.contains("PARTNER_DOMAINS")
  })
}

// ## When servers fail

test "a server that can't be read makes its guests unknown, and says so" {
  trouble = each(
    PeerResponse.down,
    :stall,
    :drop,
    :status(401),
    :status(404),
    :status(500),
    :status(204),
    :status(302),
  )
  with_servers(() => {
    set_peer("birch", trouble)
    run = run_command("{ann_and_bo} {two_days} -n 1")
    expect run.exit_code == 3 and run.stderr == ""
    expect run.stdout.starts_with("""
      1. Mon 2027-03-08 09:00 to 10:00 +00:00 (unconfirmed)
         can attend: ann@acme.example
         unknown, calendar unreadable: bo@birch.example

      Calendars that couldn't be read:
         bo@birch.example (required): clock offsets:
      """)
  })
}

test "no time is offered if nobody's calendar can be read" {
  with_servers(() => {
    set_peer("acme", :down)
    run = run_command("-r ann@acme.example -o cy@cedar.example {two_days}")
    expect run.exit_code == 3 and run.stdout.starts_with("No time was found.\n")
    expect run.stdout.contains(
      "cy@cedar.example (optional): neither server has the domain cedar.example"
    )
  })
}

test "a required guest's known commitments still count if their working hours can't be read" {
  with_servers(() => {
    set_peer_behavior("acme", Behavior {
      path: "/calendars/ann%40acme.example/hours",
      response: :status(500),
    })

    run = run_command("{ann_and_bo} {two_days} -n 1")
    expect run.exit_code == 3
    expect run.stdout.starts_with("1. Mon 2027-03-08 16:00 to 17:00 +00:00 (unconfirmed)\n")
  })
}

test "a redirect isn't followed, so one server can't send its token or its people to the other" {
  with_servers(() => {
    run = run_command("-r moved@birch.example {two_days}")
    expect run.exit_code == 3 and Peers.calls == ["moved@birch.example clocks"]
  })
}

test "an overloaded server is tried three times, and one that refuses only once" {
  (name, tries) = each(("overloaded", 3), ("private", 1))
  with_servers(() => {
    expect run_command("-r {name}@birch.example {two_days}").exit_code == 3
    expect Peers.calls.size == tries
  })
}

test "a call gets ten seconds" {
  (delay, exit_code) = each((9s, 0), (11s, 3))
  with_servers(() => {
    set_peer("birch", :slow(delay))
    expect run_command("{ann_and_bo} {two_days}").exit_code == exit_code
  })
}

test "a list of pages that never ends is given up on" {
  with_servers(() => {
    run = run_command("-r ann@acme.example -r endless@birch.example {two_days}")
    expect run.exit_code == 3 and run.stdout.contains("endless@birch.example (required): events: ")

    // Each page takes five seconds, and all of them get two minutes.
    expect Peers.calls.count(call => call == "endless@birch.example events") == 24
  })
}

// The hours in `two_days` at which each guest is really free, worked out by hand.
table free_hours(address: Str) -> List<Text> {
  "ann@acme.example" => ["Mon 09", "Mon 10", "Mon 11", "Mon 12", "Mon 13", "Mon 16", "Tue 09", "Tue 10", "Tue 11", "Tue 12", "Tue 13", "Tue 14", "Tue 15", "Tue 16"]
  else               => ["Mon 14", "Mon 15", "Mon 16", "Mon 17", "Mon 18", "Mon 19", "Mon 20", "Mon 21", "Tue 14", "Tue 18", "Tue 19", "Tue 20", "Tue 21"]
}

fn expect_no_false_promise(run: CommandResult) {
  var hour = ""
  for line in run.stdout.lines() {
    if line.words().list() is [_, day, _, start, "to", ..] and line[0].is_digit() {
      hour = "{day} {start[..2]}"
    }

    if line.strip_prefix("   can attend: ") is some(names) {
      for name in names.split_text(", ") { expect free_hours(name).has(hour) }
    }
  }

  // A simulation can also kill the program, or make standard output fail.
  if run.exit_code == 137 { return }
  if run.stderr.contains("the output is incomplete") {
    expect run.exit_code == 4
  } else if run.stdout.contains("couldn't be read") {
    expect run.exit_code == 3
  } else {
    expect run.exit_code == 0
      and run.stdout.count("can attend: ann@acme.example, bo@birch.example") == 2
  }
}

test "whatever fails, nobody is said to be free when they aren't" {
  with_servers(() => {
    expect_no_false_promise(simulate(() => run_command("{ann_and_bo} {two_days} --step 1h -n 48")))
  })
}

test "flaky servers never make anyone free" {
  with_servers(() => {
    set_peer("acme", :flaky(40))
    set_peer("birch", :flaky(40))
    expect_no_false_promise(
      simulate(only: [], () => run_command("{ann_and_bo} {two_days} --step 1h -n 48"))
    )
  })
}
