import random

fn refusal(cell: Str) -> Text {
  _ = read(cell) catch bad { return bad.message }
  "accepted"
}

test refusal {
  "RRULE:"                            => "the repeat rule has an empty part"
  "FREQ=DAILY;"                       => "the repeat rule has an empty part"
  "FREQ=DAILY;;COUNT=2"               => "the repeat rule has an empty part"
  "COUNT=2"                           => "the repeat rule has no FREQ"
  "weekly"                            => `expected a part such as FREQ=WEEKLY, but found "WEEKLY"`
  "FREQ=HOURLY"                       => `expected the FREQ DAILY, WEEKLY, MONTHLY or YEARLY, but found "HOURLY"`
  "FREQ="                             => `expected the FREQ DAILY, WEEKLY, MONTHLY or YEARLY, but found ""`
  "FREQ=DAILY;freq=daily"             => "the repeat rule has more than one FREQ"
  "FREQ=DAILY;COUNT=2;UNTIL=20281231" => "the repeat rule has both COUNT and UNTIL"
  "FREQ=DAILY;BYDAY=MO"               => "BYDAY needs FREQ=WEEKLY or FREQ=MONTHLY"
  "FREQ=YEARLY;BYDAY=1MO"             => "BYDAY needs FREQ=WEEKLY or FREQ=MONTHLY"
  "FREQ=WEEKLY;WKST=MON"              => `expected a WKST such as MO, but found "MON"`
}

test "any other part is refused" {
  name = each("BYMONTH", "BYMONTHDAY", "BYSETPOS", " COUNT", "RRULE:COUNT", "")
  expect refusal("FREQ=MONTHLY;{name}=1")
    == "expected the part FREQ, INTERVAL, WKST, BYDAY, COUNT or UNTIL, but found \"{name}\""
}

test "a number is plain digits, from 1 to 10000" {
  name = each("COUNT", "INTERVAL")
  for good in ["1", "007", "10000"] { expect refusal("FREQ=DAILY;{name}={good}") == "accepted" }
  for bad in ["", "0", "10001", "-1", "+1", "1.0", " 1", "1_0", "1=1", "18446744073709551617"] {
    expect refusal("FREQ=DAILY;{name}={bad}")
      .ends_with("{name} from 1 to 10000, but found \"{bad}\"")
  }
}

test "a day has a number just if the rule is monthly" {
  for bad in ["", "1MO", "-1MO", "MON", " TU", "é"] {
    expect refusal("FREQ=WEEKLY;BYDAY=MO,{bad}").ends_with("weekly BYDAY, but found \"{bad}\"")
  }

  for bad in ["", "MO", "0MO", "6MO", "-2MO", "11MO", "-11MO", "1", "-1", "éMO"] {
    expect refusal("FREQ=MONTHLY;BYDAY=1MO,{bad}").ends_with("monthly BYDAY, but found \"{bad}\"")
  }
}

test "a monthly day's number from 1 to 5 may have a plus sign" {
  number = each(1..=5)
  expect read("FREQ=MONTHLY;BYDAY=+{number}TU") == read("FREQ=MONTHLY;BYDAY={number}TU")
}

test "any other plus sign in BYDAY is refused" {
  bad = each("+", "+MO", "+1", "+0MO", "+6MO", "+11MO", "++1MO", "+-1MO", "-+1MO", "1+MO")
  expect refusal("FREQ=MONTHLY;BYDAY={bad}").ends_with("monthly BYDAY, but found \"{bad}\"")
  expect refusal("FREQ=WEEKLY;BYDAY=+1MO").ends_with(`weekly BYDAY, but found "+1MO"`)
}

test "an UNTIL that would have to be guessed at or repaired is refused" {
  bad = each(
    "",
    "2028-12-31",
    "20270229",
    "20281301",
    "20281231Z",
    "20281231T",
    "20281231T0900",
    "20281231T240000",
    "20281231T235960",
    "20281231T090000+0100",
    "20281231T090000ZZ",
    "20281231T 90000",
    "20281231T0900.0",
    "100000101",
    "+0281231",
    "202é231",
  )
  expect refusal("FREQ=DAILY;UNTIL={bad}").starts_with("expected an UNTIL such as")
}

expect read("FREQ=WEEKLY")
  == Repeat { frequency: :weekly, interval: 1, week_start: :monday, by_day: [], end: :endless }

expect read("FREQ=DAILY;UNTIL=19700101").end == :until(WallTime { seconds: 86_399 })

fn code_of(weekday: Weekday) -> Text { weekday.name[..2] }

fn NamedDay.written(self) -> Text {
  match @which {
    :plain => code_of(@weekday)
    :nth(ordinal) => "{ordinal}{code_of(@weekday)}"
    :last => "-1{code_of(@weekday)}"
  }
}

type FourDigitTime = Int where -62_167_219_200 <= it <= 253_402_300_799

test "a rule reads back as it was written, in any order and either case" (
  drawn: Repeat,
  seconds: FourDigitTime,
  seed: u64,
) {
  until = WallTime { seconds }
  compact = until.text().replace("-", "").replace(":", "")
  var repeat = Repeat { ..drawn, by_day: [] }
  var parts: List<Text> = [
    "freq={drawn.frequency.name}",
    "interval={drawn.interval}",
    "wkst={code_of(drawn.week_start)}",
  ]
  match drawn.end {
    :endless => {}
    :count(count) => parts.push("count={count}")
    :until(_) => {
      repeat.end = :until(until)
      parts.push("until={compact}")
    }
    :until_utc(_) => {
      repeat.end = :until_utc(until)
      parts.push("until={compact}z")
    }
  }

  named = drawn.by_day.filter(day => {
    drawn.frequency == if day.which is :plain { Frequency.weekly } else { Frequency.monthly }
  })

  for day in named { repeat.by_day.push_unique(day) }
  if not named.is_empty() {
    parts.push("byday={named.map(day => day.written()).join(",")}")
  }

  var rng = random.new(seed)
  rng.shuffle(edit parts)
  for cell in [parts.join(";"), " rrule:{parts.join(";")}\t"] {
    expect read(cell.lower_ascii()) == repeat
    expect read(cell.upper_ascii()) == repeat
  }
}

test "no value makes the reader panic" (value: Text) {
  for name in ["INTERVAL", "WKST", "BYDAY", "COUNT", "UNTIL"] {
    expect refusal("FREQ=MONTHLY;{name}={value}") != ""
  }
}
