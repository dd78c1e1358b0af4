// Reads the rule in a `repeat` cell, a subset of iCalendar's RRULE. README.md has the format.
import ./calendar { WallTime }
import ./days { Weekday }
import ./problems { Fault }

pub const max_dates = 10_000

pub type Frequency = daily | weekly | monthly | yearly
pub type Interval = Int where 1 <= it <= 10_000
pub type Count = Int where 1 <= it <= max_dates
pub type Ordinal = Int where 1 <= it <= 5

// One item of BYDAY, such as TU, 2TU or -1TU.
pub data NamedDay { weekday: Weekday, which: Which }
pub type Which = plain | nth(Ordinal) | last

// `until` is on the series' own clock. Both kinds of UNTIL include their second.
pub type End = endless | count(Count) | until(WallTime) | until_utc(WallTime)

// `by_day` is empty if the rule has no BYDAY.
pub data Repeat {
  frequency: Frequency,
  interval: Interval = 1,
  week_start: Weekday = :monday,
  by_day: List<NamedDay> = [],
  end: End = :endless,
}

fn expected(what: Str, found: Str) -> Fault {
  Fault { message: "expected {what}, but found \"{found}\"" }
}

table parse_weekday(code: Str) -> Weekday? {
  "MO" => :monday
  "TU" => :tuesday
  "WE" => :wednesday
  "TH" => :thursday
  "FR" => :friday
  "SA" => :saturday
  "SU" => :sunday
  else => none
}

fn parse_weekly_day(item: Str) -> NamedDay? {
  NamedDay { weekday: try parse_weekday(item), which: :plain }
}

fn parse_monthly_day(item: Str) -> NamedDay? {
  if item.strip_prefix("-1") is some(code) {
    return NamedDay { weekday: try parse_weekday(code), which: :last }
  }

  unsigned = item.trim_prefix("+")
  digit = unsigned.first_bytes(1)
  ordinal = try Ordinal.of(try digit.parse_digits(10))
  NamedDay { weekday: try parse_weekday(unsigned.trim_prefix(digit)), which: :nth(ordinal) }
}

fn read_named_day(item: Str, frequency: Frequency) -> NamedDay {
  match frequency {
    :weekly => parse_weekly_day(item) else fail expected("a day such as MO in a weekly BYDAY", item)
    :monthly => parse_monthly_day(item)
      else fail expected("a day such as 2TU (1 to 5) or -1FR in a monthly BYDAY", item)
    :daily | :yearly => fail Fault { message: "BYDAY needs FREQ=WEEKLY or FREQ=MONTHLY" }
  }
}

fn parse_interval(text: Str) -> Interval? { Interval.of(try text.parse_digits(10)) }

fn parse_count(text: Str) -> End? { End.count(try Count.of(try text.parse_digits(10))) }

fn parse_until(text: Str) -> End? {
  if not text.has('T') {
    return End.until(try calendar.parse_compact_time("{text}T235959"))
  }

  if text.strip_suffix("Z") is some(utc) {
    return End.until_utc(try calendar.parse_compact_time(utc))
  }

  End.until(try calendar.parse_compact_time(text))
}

// Returns each part's value under its name.
fn read_parts(text: Str) -> Map<Text, Text> {
  var parts = Map<Text, Text>()
  for part in text.split(';') {
    if part.is_empty() { fail Fault { message: "the repeat rule has an empty part" } }

    (name, some(value)) = part.cut('=') else fail expected("a part such as FREQ=WEEKLY", part)
    if name is not "FREQ" | "INTERVAL" | "WKST" | "BYDAY" | "COUNT" | "UNTIL" {
      fail expected("the part FREQ, INTERVAL, WKST, BYDAY, COUNT or UNTIL", name)
    }

    if parts.has(name) {
      fail Fault { message: "the repeat rule has more than one {name}" }
    }

    parts[name] = value
  }

  parts
}

fn read_end(parts: Map<Text, Text>) -> End {
  match (parts.get("COUNT"), parts.get("UNTIL")) {
    (none, none) => :endless
    (some(count), none) => parse_count(count) else fail expected("a COUNT from 1 to 10000", count)
    (none, some(until)) => parse_until(until)
      else fail expected("an UNTIL such as 20281231, 20281231T090000 or 20281231T140000Z", until)
    (some(_), some(_)) => fail Fault { message: "the repeat rule has both COUNT and UNTIL" }
  }
}

pub fn read(cell: Str) -> Repeat {
  parts = read_parts(cell.trim().upper_ascii().trim_prefix("RRULE:"))
  word = parts.get("FREQ") else fail Fault { message: "the repeat rule has no FREQ" }
  frequency = Frequency.from_name(word.lower_ascii())
    else fail expected("the FREQ DAILY, WEEKLY, MONTHLY or YEARLY", word)

  var repeat = Repeat { frequency, end: read_end(parts) }
  if parts.get("INTERVAL") is some(text) {
    repeat.interval = parse_interval(text) else fail expected("an INTERVAL from 1 to 10000", text)
  }

  if parts.get("WKST") is some(code) {
    repeat.week_start = parse_weekday(code) else fail expected("a WKST such as MO", code)
  }

  if parts.get("BYDAY") is some(items) {
    for item in items.split(',') { repeat.by_day.push_unique(read_named_day(item, frequency)) }
  }

  repeat
}
