// A clock for tests. In 2027, Paris skips 02:00 to 03:00 on March 28, and repeats it on October 31.
import time
import zone { LocalTime, Zone }
import ./timeline { Span }

pub fn paris() -> Zone {
  zone.parse_posix("CET-1CEST,M3.5.0,M10.5.0/3") else panic("a test has a bad zone")
}

// These take times in 2027, such as 03-28T02:30.
pub fn local(text: Str) -> LocalTime {
  LocalTime.read("2027-{text}") else panic("a test has a bad time")
}

pub fn utc(text: Str) -> Moment {
  time.parse("2027-{text}:00Z") else panic("a test has a bad time")
}

pub fn utc_span(start: Str, end: Str) -> Span { Span { start: utc(start), end: utc(end) } }
