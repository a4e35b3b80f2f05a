import ./paris { utc_span }

fn company(domain: Str, url: Url) -> Company {
  Company { domains: [domain], server: Server.new(web.Client { site: web.site(url) }) }
}

// Looks a guest up on servers that know nobody, and returns the addresses that were called.
fn calls_about(guest: Str) -> List<Text> {
  companies = Companies {
    home: company("acme.example", "https://home.example"),
    partner: company("birch.example", "https://partner.example"),
  }

  var http = web.FakeHttp { replies: [web.reply(404)] }
  with Http = edit http {
    address = Address.read(guest) else panic("a test has a bad address")
    expect not companies.schedule(address, utc_span("03-01T00:00", "03-02T00:00")).is_complete()
  }

  http.sent.map(call => "{call.url}")
}

test "only a guest's own company is asked about them" {
  expect calls_about("ann@ACME.example") is [home]
    and home.starts_with("https://home.example/calendars/ann%40acme.example/")
  expect calls_about("bo@birch.example") is [partner]
    and partner.starts_with("https://partner.example/calendars/bo%40birch.example/")
}

test "nobody is asked about a guest from elsewhere" {
  expect calls_about(each("cy@cedar.example", "cy@mail.acme.example", "cy@notacme.example"))
    .is_empty()
}
