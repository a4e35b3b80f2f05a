// Turns a calendar's local times into instants, by the offsets from UTC that its server gives.
import json { Json }
import time
import zone { LocalTime, Zone }
import ./timeline { Span }

data Change { at: Moment, offset_minutes: time.Offset }
data Offsets { offset_minutes: time.Offset, changes: List<Change> }

// What a server sends. It vouches for the offsets only between `from` and `to`.
pub data ClockTable { from: Moment, to: Moment, home: Text, zones: Map<Text, Offsets> }
pub ClockTable is Json

pub type Clocks { pub readonly home: Zone, zones: Map<Text, Zone> }

pub table BadClocks | message: Str {
  too_short         | "they don't cover the dates that were asked for"
  no_home           | "the home zone isn't among them"
}

pub fn Clocks.of(sent: ClockTable, needed: Span) -> Clocks {
  if sent.from > needed.start or sent.to < needed.end { fail BadClocks.too_short }

  var zones = Map<Text, Zone>()
  for name, offsets in sent.zones {
    changes = offsets.changes.map(change => (change.at, offset(change.offset_minutes)))
    zones[name] = Zone.from_changes(offset(offsets.offset_minutes), changes)
  }

  home = zones.get(sent.home) else fail BadClocks.no_home
  Clocks { home, zones }
}

fn offset(minutes: time.Offset) -> zone.Offset { zone.Offset { seconds: minutes * 60, name: "" } }

pub fn Clocks.named(self, name: Str) -> read Zone? { @zones.get(name) }

// Where the clocks change, a local time can happen twice or be skipped, and so has two readings.
// Elsewhere these two functions agree.
pub fn earliest(clock: Zone, local: LocalTime) -> Moment {
  match clock.to_moment(local) {
    :unique(first) | :ambiguous(first, _) | :skipped(first, _) => first
  }
}

pub fn latest(clock: Zone, local: LocalTime) -> Moment {
  match clock.to_moment(local) {
    :unique(last) | :ambiguous(_, last) | :skipped(_, last) => last
  }
}

// How far a clock's hands move between two local times.
pub fn distance(start: LocalTime, end: LocalTime) -> Duration {
  end.date.at(end.time) - start.date.at(start.time)
}

// Returns a span that covers every reading of an event's local times.
pub fn widest_span(clock: Zone, start: LocalTime, end: LocalTime) -> Span {
  var last = latest(clock, end)

  // RFC 5545 puts off an event whose start is skipped, and keeps its length.
  if clock.to_moment(start) is :skipped(_, delayed) {
    last = max(last, delayed + distance(start, end))
  }

  Span { start: earliest(clock, start), end: last }
}
