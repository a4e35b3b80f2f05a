// The two companies, and which one to ask about a guest.
import error
import settings
import tasks
import web
import ./address { Address }
import ./calendar { Calendar }
import ./calendar_server { Server }
import ./schedule { Schedule }
import ./timeline { Span }

// These are for one guest. Ten years of a busy calendar take a few hundredths of a second.
const work_limits = tasks.Limits { cpu: :total(10s), memory: 1 << 30 }

type TooCostly {}

type Company { domains: List<Text>, server: Server }
pub type Companies { home: Company, partner: Company }

// Each token goes only to its own server, and no other code can read it.
pub fn configured() -> Companies {
  home = Company {
    domains: domains_in(settings.list("HOME_DOMAINS"))
      else fail error.other("HOME_DOMAINS isn't set"),
    server: Server.new(web.from_env(url: "HOME_URL", bearer: "HOME_TOKEN")),
  }

  partner = Company {
    domains: domains_in(settings.list("PARTNER_DOMAINS"))
      else fail error.other("PARTNER_DOMAINS isn't set"),
    server: Server.new(web.from_env(url: "PARTNER_URL", bearer: "PARTNER_TOKEN")),
  }

  if home.domains.any(domain => partner.domains.has(domain)) {
    fail error.other("a domain is in both HOME_DOMAINS and PARTNER_DOMAINS")
  }

  Companies { home, partner }
}

fn domains_in(setting: List<Text>?) -> List<Text>? {
  domains = try setting
  if domains.is_empty() { none } else { domains.map(domain => domain.lower_ascii()) }
}

fn Companies.employer_of(self, guest: Address) -> read Company? {
  if @home.domains.has(guest.domain) { return @home }
  if @partner.domains.has(guest.domain) { return @partner }
  none
}

// This never fails. The schedule itself says what couldn't be read.
pub fn Companies.schedule(self, guest: Address, range: Span) -> Schedule {
  claim if result.is_complete() {
    any Server.calendar(_, _, _) returned sent { sent.problems.is_empty() }
  }

  // The schedule is made from just what the server sent, or else it's unreadable.
  claim if work_out failed {
    not result.is_complete()
  } else {
    every Server.calendar(_, _, _) returned sent { identical(result, sent.schedule(range)) }
  }

  claim if @home.domains.has(guest.domain) or @partner.domains.has(guest.domain) {
    Server.calendar called
  }

  // **Only the guest's own company is asked,** and only about them.
  claim before Server.calendar(server, address, asked) {
    address == guest.text()
      and asked == range
      and ((identical(server, @home.server) and @home.domains.has(guest.domain))
        or (identical(server, @partner.server) and @partner.domains.has(guest.domain)))
  }

  company = @employer_of(guest)
    else return Schedule.unreadable("neither server has the domain {guest.domain}")
  found = company.server.calendar(guest.text(), range) catch e {
    return Schedule.unreadable(e.reason)
  }

  work_out(found, range) catch TooCostly(_) {
    Schedule.unreadable("it takes too much time or memory to work out")
  }
}

// A few bytes of a rule can stand for millions of dates. So the work is limited, and takes turns
// with the other guests' calls, whose time limits would otherwise run out meanwhile.
fn work_out(sent: Calendar, range: Span) -> Schedule {
  claim if succeeds { identical(result, sent.schedule(range)) }
  claim if succeeds and result.is_complete() { sent.problems.is_empty() }

  tasks.isolated_yielding(work_limits, forever, () => sent.schedule(range)) catch stop {
    if stop.reason is :cpu | :memory { fail TooCostly {} }
    panic("working out a schedule was stopped: {stop}")
  }
}
