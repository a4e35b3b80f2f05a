// A guest's address, such as ann@acme.example.

// The domain is in lower case. The name is as it was given, since only its server knows whether
// case matters there.
pub type Address { name: Text, pub readonly domain: Text }

pub Address is Shown, FromText {
  misfit = "has to be an address, such as ann@acme.example"

  fn text(self) -> Text { "{@name}@{@domain}" }

  fn read(text: Str) -> Address? {
    (name, some(domain)) = text.cut('@') else return none
    if is_word(name) and is_word(domain) {
      Address { name, domain: domain.lower_ascii() }
    } else {
      none
    }
  }
}

// A comma is refused so that a list of guests isn't taken for one guest.
fn is_word(text: Str) -> Bool {
  not text.is_empty()
    and not text.chars.any(c => c is '@' | ',' or c.is_space() or c.is_unsafe_to_print())
}

test "only the domain's case is ignored" {
  expect Address.read("Ann@ACME.example")?.text() == "Ann@acme.example"
}

test "anything but one address is refused" {
  expect Address.read(
    each("", "ann", "ann@", "@acme", "ann@acme,bo@acme", "ann @acme", "a\nb@acme")
  ) is none
}
