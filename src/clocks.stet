// Turns a calendar's local times into instants, by the offsets from UTC that its server gives.
import json { Json }
import time
import zone { LocalTime, Zone }
import ./timeline { Span }

// No Zone is further from UTC than this. A server's zones are within a day of it, but their type
// doesn't say so.
pub const max_offset: Duration = 170h

data Change { at: Moment, offset_minutes: time.Offset }
data Offsets { offset_minutes: time.Offset, changes: List<Change> }

// What a server sends. It vouches for the offsets only between `from` and `to`.
pub data ClockTable { from: Moment, to: Moment, home: Text, zones: Map<Text, Offsets> }
pub ClockTable is Json

pub type Clocks { pub readonly home: Zone, zones: Map<Text, Zone> }

pub table BadClocks | message: Str {
  too_short         | "they don't cover the dates that were asked for"
  no_home           | "the home zone isn't among them"
}

pub fn Clocks.of(sent: ClockTable, needed: Span) -> Clocks {
  if sent.from > needed.start or sent.to < needed.end { fail BadClocks.too_short }

  var zones = Map<Text, Zone>()
  for name, offsets in sent.zones {
    changes = offsets.changes.map(change => (change.at, offset(change.offset_minutes)))
    zones[name] = Zone.from_changes(offset(offsets.offset_minutes), changes)
  }

  home = zones.get(sent.home) else fail BadClocks.no_home
  Clocks { home, zones }
}

fn offset(minutes: time.Offset) -> zone.Offset { zone.Offset { seconds: minutes * 60, name: "" } }

pub fn Clocks.named(self, name: Str) -> read Zone? { @zones.get(name) }

// Where the clocks change, a local time can happen twice or be skipped, and so has two readings.
// Elsewhere these two functions agree.
pub fn earliest(clock: Zone, local: LocalTime) -> Moment {
  claim every moment: Moment {
    if is_ordinary(local) and clock.shows(moment, local) {
      result <= moment and clock.shows(result, local)
    }
  }

  match clock.to_moment(local) {
    :unique(first) | :ambiguous(first, _) | :skipped(first, _) => first
  }
}

pub fn latest(clock: Zone, local: LocalTime) -> Moment {
  claim every moment: Moment {
    if is_ordinary(local) and clock.shows(moment, local) {
      moment <= result and clock.shows(result, local)
    }
  }

  match clock.to_moment(local) {
    :unique(last) | :ambiguous(_, last) | :skipped(_, last) => last
  }
}

// The instant at which a clock in UTC shows `local`, in microseconds.
pub spec fn face(local: LocalTime) -> Int { local.date.at(local.time).micros() }

// The zone library says nothing about the first and last years that a date can have.
pub spec fn is_ordinary(local: LocalTime) -> Bool { 0 < local.date.year < 9999 }

pub spec fn ever_shows(clock: Zone, local: LocalTime) -> Bool {
  any moment: Moment { clock.shows(moment, local) }
}

// How far a clock's hands move between two local times.
pub fn distance(start: LocalTime, end: LocalTime) -> Duration {
  claim result.micros() == face(end) - face(start)

  end.date.at(end.time) - start.date.at(start.time)
}

// Returns what a clock shows once its hands have moved on by `length`, or none after the year 9999.
pub fn after(start: LocalTime, length: Duration) -> LocalTime? {
  spec goal = face(start) + length.micros()
  claim if length >= 0s and length.micros() % 1000 == 0 {
    if result is some(end) { face(end) == goal } else { goal > time.max_millis * 1000 }
  }

  start.plus(length)
}

// Returns a span that covers every reading of an event's local times.
pub fn widest_span(clock: Zone, start: LocalTime, end: LocalTime) -> Span {
  // **The right local time.** It runs from the first time that the clock shows `start` to the last
  // time that it shows `end`, and is longer only where the clocks skip one of them.
  claim if is_ordinary(start) and is_ordinary(end) {
    every moment: Moment {
      (if clock.shows(moment, start) {
        result.start <= moment and clock.shows(result.start, start)
      })
        and if clock.shows(moment, end) {
          moment <= result.end and if ever_shows(clock, start) { clock.shows(result.end, end) }
        }
    }
  }

  claim result.start.micros() > face(start) - max_offset.micros()
  claim result.end.micros() < face(end) + max_offset.micros()

  var last = latest(clock, end)

  // RFC 5545 puts off an event whose start is skipped, and keeps its length.
  if clock.to_moment(start) is :skipped(_, delayed) {
    last = max(last, delayed + distance(start, end))
  }

  Span { start: earliest(clock, start), end: last }
}
