import ./small_zones { SmallZone, first_second, last_second }

const hour = 3600

// A zone at -05:00 that goes to -04:00 at this time in UTC.
fn zone_changing(at: Str) -> Timeline {
  var zone = Timeline(-5 * hour)
  zone.change(calendar.parse_instant(at) else panic("it's an instant"), -4 * hour)
  zone
}

// Gives a daily series' number of dates and the last of them, or else why it's refused. Which of
// the editions is the old one must make no difference.
fn extent(first: Str, fixed_hours: Int?, end: Str, horizon: time.Year?) -> Text {
  series = Series {
    repeat: repeats.read("FREQ=DAILY{end}"),
    first: calendar.parse_wall_time(first) else panic("it's a time"),
    fixed_offset: if fixed_hours is some(hours) { hours * hour } else { none },
  }

  early = zone_changing("2028-03-12T07:00Z")
  late = zone_changing("2028-04-02T07:00Z")
  dates = series.dates(early, late, horizon) catch bad { return bad.message }
  if series.dates(late, early, horizon) != dates { return "the order of the editions matters" }
  last = match dates[dates.size - 1] {
    :wall(wall) => wall.text()
    :instant(instant) => calendar.instant_text(instant)
  }

  "{dates.size}{if series.is_open() { "+" } else { "" }} to {last}"
}

test "UNTIL includes its day or its second, on the series' clock" {
  expect extent("2028-03-01 23:59:59", none, ";UNTIL=20280303", none) == "3 to 2028-03-03T23:59:59"
  expect extent("2028-03-01 00:00", none, ";UNTIL=20280303", none) == "3 to 2028-03-03T00:00:00"
  expect extent("2028-03-01 20:00", -5, ";UNTIL=20280303T200000", none)
    == "3 to 2028-03-04T01:00:00Z"
  expect extent("2028-03-01 20:00", -5, ";UNTIL=20280303T195959", none)
    == "2 to 2028-03-03T01:00:00Z"
  expect extent("2028-03-01 09:00", none, ";UNTIL=20280301T090000", none)
    == "1 to 2028-03-01T09:00:00"
  expect extent("2028-03-01 09:00", none, ";UNTIL=20280301T085959", none)
    == "the first date is after UNTIL"
}

test "a wall date is within an instant UNTIL if either edition's clock has reached it" {
  first = "2028-03-11 09:00"
  expect extent(first, none, ";UNTIL=20280313T130000Z", none) == "3 to 2028-03-13T09:00:00"
  expect extent(first, none, ";UNTIL=20280313T125959Z", none) == "2 to 2028-03-12T09:00:00"
  expect extent(first, none, ";UNTIL=20280311T135959Z", none) == "the first date is after UNTIL"
}

test "an instant series keeps its offset, whatever its zone does" {
  first = "2028-03-11 09:00"
  expect extent(first, -5, ";UNTIL=20280413T140000Z", none) == "34 to 2028-04-13T14:00:00Z"
  expect extent(first, -5, ";UNTIL=20280413T135959Z", none) == "33 to 2028-04-12T14:00:00Z"
}

test "a time that the clock skips is still a date, and counts" {
  expect extent("2028-03-11 02:30", none, ";COUNT=2", none) == "2 to 2028-03-12T02:30:00"
}

test "dates stop with 9999 on the series' clock" {
  expect extent("9999-12-30 23:00", -5, ";COUNT=9", none) == "2 to 10000-01-01T04:00:00Z"
  expect extent("9999-12-30 01:00", 9, ";COUNT=9", none) == "2 to 9999-12-30T16:00:00Z"
  expect extent("9999-12-30 01:00", 9, ";UNTIL=99991231T235959Z", 9999)
    == "2+ to 9999-12-30T16:00:00Z"
}

test "the horizon ends an open series on its clock, but keeps its first date" {
  end = each("", ";UNTIL=99990101", ";UNTIL=99990101T000000", ";UNTIL=99990101T000000Z")
  expect extent("2028-12-30 23:59:59", none, end, 2028) == "2+ to 2028-12-31T23:59:59"
  expect extent("2028-12-30 00:00", 9, end, 2028) == "2+ to 2028-12-30T15:00:00Z"
  expect extent("2028-12-30 23:00", -5, end, 2028) == "2+ to 2029-01-01T04:00:00Z"
  expect extent("2028-12-30 09:00", none, end, 2027) == "1+ to 2028-12-30T09:00:00"
  expect extent("2028-12-30 09:00", none, end, none).contains("--horizon")
}

test "the horizon ends no other series" {
  end = each(";COUNT=3", ";UNTIL=20290101")
  expect extent("2028-12-30 09:00", none, end, 2028) == "3 to 2029-01-01T09:00:00"
}

test "a series is open by the year that UNTIL is written in, and still ends there" {
  first = "9998-12-31 01:00"
  expect extent(first, 9, ";UNTIL=99981231T235959Z", 2028) == "2 to 9998-12-31T16:00:00Z"
  expect extent(first, none, ";UNTIL=99990102", 9999) == "3+ to 9999-01-02T01:00:00"
}

test "a series may have 10,000 dates, and no more" {
  first = "2028-01-01 09:00"
  too_many = "the series has more than 10,000 dates"
  expect extent(first, none, ";COUNT=10000", none) == "10000 to 2055-05-18T09:00:00"
  expect extent(first, none, ";UNTIL=20550518", none) == "10000 to 2055-05-18T09:00:00"
  expect extent(first, none, ";UNTIL=20550519", none) == too_many
  expect extent(first, none, "", 2054) == "9862+ to 2054-12-31T09:00:00"
  expect extent(first, none, "", 2055) == too_many
}

type Second = Int where first_second <= it <= last_second

test "a date is kept from the second at which either clock reaches it, and for good" (
  old_zone: SmallZone,
  new_zone: SmallZone,
  shown: Second,
  is_first_date: Bool,
) {
  first = WallTime { seconds: shown - if is_first_date { 0 } else { seconds_per_day } }
  var is_reached = false
  for until in (first_second - 10)..=(last_second + 10) {
    if [old_zone, new_zone].any(zone => until + zone.offset(until) >= shown) { is_reached = true }
    repeat = Repeat { frequency: :daily, end: :until_utc(WallTime { seconds: until }) }
    series = Series { repeat, first, fixed_offset: none }
    dates = series.dates(old_zone.timeline(), new_zone.timeline(), none) catch _ { [] }
    expect dates.size == Int(not is_first_date) + Int(is_reached)
  }
}
