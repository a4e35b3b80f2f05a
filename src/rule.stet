// Reads iCalendar's repeat rules (RFC 5545, section 3.3.10), such as FREQ=WEEKLY;BYDAY=MO,WE.
//
// A rule is refused unless all of it is understood, since a guess could leave an occurrence out.
import time
import zone { LocalTime }

pub type Frequency = daily | weekly | monthly | yearly

pub table Weekday | code: Str {
  mon             | "MO"
  tue             | "TU"
  wed             | "WE"
  thu             | "TH"
  fri             | "FR"
  sat             | "SA"
  sun             | "SU"
}

pub fn Weekday.of(date: time.Date) -> Weekday { Weekday.all[date.weekday() - 1] }

pub type Positive = Int where it >= 1

// A place in a sequence, where 1 is the first and -1 is the last.
pub type Position = Int where -366 <= it <= 366 and it != 0

// Every such weekday, or with `nth` just one in each month or year.
pub data ByDay { weekday: Weekday, nth: Position? = none }

pub type Ending = endless | count(Positive) | until_local(LocalTime) | until_instant(Moment)

// An empty list means that the rule doesn't have that part.
pub data Rule {
  frequency: Frequency,
  interval: Positive = 1,
  ending: Ending = :endless,
  months: List<time.Month> = [],
  month_days: List<Position> = [],
  weekdays: List<ByDay> = [],
  positions: List<Position> = [],
  week_start: Weekday = :mon,
}

// `part` is shown to the user, to say what to mend.
pub type BadRule { pub readonly part: Text }
  claim not @part.is_empty()

pub fn parse(text: Str) -> Rule {
  var parts = Map<Text, Text>()
  for part in text.upper_ascii().split(';') {
    if part.is_empty() { fail BadRule { part: "an empty part" } }
    (name, some(value)) = part.cut('=') else fail BadRule { part }
    if parts.has(name) { fail BadRule { part } }
    parts[name] = value
  }

  word = parts.get("FREQ") else fail BadRule { part: "FREQ" }
  frequency = Frequency.from_name(word.lower_ascii()) else fail BadRule { part: "FREQ={word}" }
  var rule = Rule { frequency }
  for name, value in parts {
    rule = with_part(rule, name, value) else fail BadRule { part: "{name}={value}" }
  }

  rule
}

// Returns none for a part that's unknown, malformed or not allowed with the rule's frequency.
fn with_part(take rule: Rule, name: Str, value: Str) -> Rule? {
  match name {
    "FREQ" => {}
    "INTERVAL" => rule.interval = try parse_positive(value)
    "COUNT" if rule.ending is :endless => rule.ending = :count(try parse_positive(value))
    "UNTIL" if rule.ending is :endless => rule.ending = try parse_until(value)
    "BYMONTH" => rule.months = try parse_list(value, item => time.Month.of(try item.to_int()))
    "BYMONTHDAY" if rule.frequency != :weekly => {
      rule.month_days = try parse_list(value, item => parse_position(item, 31))
    }
    "BYDAY" => {
      weekdays = try parse_list(value, parse_by_day)
      is_numbered = weekdays.any(day => day.nth is not none)
      if is_numbered and rule.frequency is :daily | :weekly { return none }
      rule.weekdays = weekdays
    }
    "BYSETPOS" => rule.positions = try parse_list(value, item => parse_position(item, 366))
    "WKST" => rule.week_start = try parse_weekday(value)
    else => return none
  }

  rule
}

fn parse_list<T: Owned>(text: Str, parse_item: fn(Str) -> T?) -> List<T>? {
  var items = List<T>()
  for item in text.split(',') { items.push(try parse_item(item)) }
  items
}

fn parse_positive(text: Str) -> Positive? { Positive.of(try text.to_int()) }

fn parse_position(text: Str, limit: Int) -> Position? {
  position = try Position.of(try text.to_int())
  if position.abs() <= limit { position } else { none }
}

fn parse_weekday(code: Str) -> Weekday? { Weekday.all.first_where(day => day.code == code) }

fn parse_by_day(text: Str) -> ByDay? {
  weekday = try parse_weekday(text.last_bytes(2))
  number = text.trim_suffix(weekday.code)
  if number.is_empty() { return ByDay { weekday } }
  ByDay { weekday, nth: try parse_position(number, 53) }
}

// A date alone includes the whole of that day.
fn parse_until(text: Str) -> Ending? {
  whole = if text.contains("T") { "{text}" } else { "{text}T235959" }
  local = (try zone.parse("%Y%m%dT%H%M%S", whole.trim_suffix("Z"))).local_time()
  if text.ends_with("Z") { :until_instant(local.date.at(local.time)) } else { :until_local(local) }
}
