import ./stories { Story }

// The first transition of a zone at +02:00 that has this one rule.
fn first_change(rule: Str) -> Text {
  transition = read("zone A\nbase +02:00\n{rule}").zones["A"].timeline.transitions[0]
  "{calendar.instant_text(transition.at)} {calendar.offset_text(transition.offset)}"
}

test "each way to name a day" {
  (day, date) = each(
    ("the first Sunday in April", "2027-04-04"),
    ("second Monday in March", "2027-03-08"),
    ("the third Friday in May", "2027-05-21"),
    ("the fourth Sunday in October", "2027-10-24"),
    ("THE LAST SUNDAY IN OCTOBER", "2027-10-31"),
    ("the Friday on or after March 23", "2027-03-26"),
    ("the Saturday on or before March 30", "2027-03-27"),
    ("December 25", "2027-12-25"),
  )
  expect first_change("save +01:00 on {day} at 02:00 in 2027") == "{date}T00:00:00Z +03:00"
}

test first_change {
  "save +00:30 on May 1 at 24:00 from 2027"          => "2027-05-01T22:00:00Z +02:30"
  "save -01:00 on May 1 at 01:00 UTC in 2027"        => "2027-05-01T01:00:00Z +01:00"
  "base -11:00 on May 1 at 3:00:07 standard in 2027" => "2027-05-01T01:00:07Z -11:00"
}

test "comments, blank lines, CR LF and a byte-order mark are skipped" {
  edition =
    read("\u{feff}# Two zones\r\n\r\nzone b/B # first\r\n\tbase +01:00\r\nzone A\nbase -1:00")
  expect edition.zones.keys() == ["b/B", "A"]
  expect edition.zones["A"].timeline.initial == -3600
}

test "a range of years includes both ends" {
  edition = read("""
    zone A
      base +00:00
      save +01:00 on May 1 at 00:00 from 2027 through 2029
      save +00:00 on June 1 at 00:00 from 2020
    """)
  expect edition.zones["A"].timeline.transitions.map(change => calendar.year_of(change.at))
    == [2027, 2027, 2028, 2028, 2029, 2029]
  expect edition.last_named_year == 2029
}

fn refusal(text: Str) -> Text {
  _ = read(text) catch problem { return "{problem.line}: {problem.message}" }
  "accepted"
}

test refusal {
  "# nothing"                              => "1: there are no zones"
  "base +01:00"                            => `1: a "zone" line has to come first`
  "zone"                                   => "1: expected the zone's name, but found the end of the line"
  "zone New York"                          => `1: expected the end of the line, but found "York"`
  "\nzone A"                               => `2: this zone needs a line such as "base -05:00"`
  "zone A\nbase +1:00\nbase +2:00"         => "3: a second base needs a day, a time and a year"
  "zone A\nbase +1:00\nzone A\nbase +1:00" => "3: there is already a zone called A"
}

test "a comment that ends in a lone CR doesn't hide the rule after it" {
  expect refusal("zone A\nbase -05:00\n# Amended\rsave +01:00 on May 1 at 02:00 in 2028\r")
    == "3: a line has to end with LF or CR LF, but this one has another kind of break in it"
}

test "a page break, or a spare CR at the end of a line, hides nothing and is skipped" {
  expect refusal("zone A # first\r\r\n\u{c}\n\u{c}# Page 2\u{2028}\nbase -05:00 # last\r")
    == "accepted"
}

test "a mistake in a rule is named" {
  (rule, message) = each(
    ("shift +1:00", `expected "zone", "base" or "save", but found "shift"`),
    ("save 1:00", `expected a signed amount under a day, such as +01:00, but found "1:00"`),
    ("save +1:00", `expected "on", but found the end of the line`),
    ("save +1:00 on the last Sun in May", `expected a weekday such as Sunday, but found "Sun"`),
    ("save +1:00 on Sunday on or near May 1", `expected "after" or "before", but found "near"`),
    ("save +1:00 on May 32", `expected a day from 1 to 31, but found "32"`),
    ("save +1:00 on May 1 at 24:01", `expected a time from 00:00 to 24:00, but found "24:01"`),
    ("save +1:00 on May 1 at 2:00 EST", `expected "in YEAR" or "from YEAR", but found "EST"`),
    ("save +1:00 on May 1 at 2:00 in 27", `expected a year of four digits, but found "27"`),
    (
      "save +1:00 on May 1 at 2:00 from 2027 to 2030",
      `expected the end of the line, but found "to"`,
    ),
    ("save +1:00 on May 1 at 2:00 from 2027 through 2026", "2026 is before 2027"),
    ("save +1:00 on April 31 at 2:00 in 2027", "there is no such date in 2027"),
  )
  expect refusal("zone A\nbase +00:00\n{rule}") == "3: {message}"
}

// The idle line among these, which begin on line 3 of a zone at +00:00.
fn idle_line(lines: [Str]) -> Int? {
  _ = read("zone A\nbase +00:00\n{lines.join("\n")}") catch problem {
    if not problem.message.starts_with("this line is idle") { fail problem }
    return problem.line
  }

  none
}

test "a line that repeats the base is idle" {
  expect refusal("zone A\nbase +01:00\nbase +01:00 on May 1 at 00:00 from 2028")
    == "3: this line is idle: it never changes the base, so end the line that gets there before "
      + "it, or remove it"
}

test "one year's change keeps a line from being idle, but only through 9999" {
  start = "save +01:00 on May 1 at 00:00 in 2028"
  end = "save +00:00 on June 1 at 00:00 in 2028"
  yearly = "save +00:00 on July 1 at 00:00 from 2028"
  expect idle_line([start, end, yearly]) == 5
  expect idle_line([start, end, yearly, "save +01:00 on May 1 at 00:00 in 9999"]) is none
  expect idle_line([start, end, yearly, "save +01:00 on August 1 at 00:00 in 9999"]) == 5
}

test "a change counts in its line's year, even if it falls in another" {
  late = "base +00:00 on the Sunday on or after December 31 at 12:00 in 9999"
  expect idle_line(["base +01:00 on December 30 at 00:00 in 9999", late]) is none

  // For the year 10000, that's December 26, 9999.
  early = "base +00:00 on the Sunday on or before January 1 at 12:00 from 2028"
  expect idle_line(["base +01:00 on December 1 at 00:00 in 9999", early]) == 4
}

test "only the lines that make a late start are let off by it" {
  late = "save +00:00 on May 1 at 00:00 in 2028"
  expect idle_line([late, late]) is none
  expect idle_line(["save +00:00 on June 1 at 00:00 in 2028", late]) == 3
  expect idle_line([late, "base +00:00 on May 1 at 00:00 in 2028"]) == 4
}

test "any other mistake is named before an idle line" {
  (mistake, message) = each(
    ("shift +1:00", `expected "zone", "base" or "save", but found "shift"`),
    ("save +1:00 on February 29 at 2:00 from 9996", "there is no such date in 9997"),
    ("zone A\nbase +00:00", "there is already a zone called A"),
  )
  expect refusal("zone A\nbase +00:00\nbase +00:00 on May 1 at 00:00 in 2028\n{mistake}")
    == "4: {message}"
}

test "a zone is refused just if it has an idle line, and the first is named" (story: Story) {
  lines = story.lines()
  text = "zone A\n" + lines.map(line => line.text).join("")
  if lines.find_where(line => line.is_idle) is some(index) {
    expect read(text) fails problem and problem.line == index + 2
  } else {
    expect read(text) succeeds
  }
}

const real_rules: [u8] = embed "golden/real.rules"
const real_transitions: [u8] = embed "golden/real.transitions"

// Unlike test/real_zones.py, this needs no tz database on the machine.
test "real zones change when the tz database says" {
  var lines = List<Text>()
  for zone, compiled in read(real_rules.utf8_lossy()).zones {
    for change in compiled.timeline.transitions {
      lines.push("{zone} {calendar.instant_text(change.at)} {calendar.offset_text(change.offset)}")
    }
  }

  expect lines == real_transitions.utf8_lossy().lines().map(line => copy line)
}

// The names are spelled out here, so that a slip in the parser's own can't hide.
const months: List<Text> = [
  "January", "February", "March", "April", "May", "June", "July", "August", "September", "October",
  "November", "December",
]

const weekdays: List<Text> = [
  "Monday", "Tuesday", "Wednesday", "Thursday", "Friday", "Saturday", "Sunday",
]

const ordinals: List<Text> = ["first", "second", "third", "fourth"]

// A short spelling leaves out all that it can, and a long one nothing.
type Spelling = short | long | long_in_capitals

fn clock_words(seconds: Int, spelling: Spelling) -> Text {
  hours = (seconds / 3600).zero_pad(if spelling is :short { 1 } else { 2 })
  rest = if spelling is :short and seconds % 60 == 0 { "" } else { ":{(seconds % 60).zero_pad(2)}" }
  "{hours}:{(seconds / 60 % 60).zero_pad(2)}{rest}"
}

fn amount_words(amount: Amount, spelling: Spelling) -> Text {
  (if amount < 0 { "-" } else { "+" }) + clock_words(amount.abs(), spelling)
}

fn day_words(day: YearlyDay, spelling: Spelling) -> Text {
  month = months[day.month - 1]
  the = if spelling is :short { "" } else { "the " }
  match day.choice {
    :fixed(date) => "{month} {date}"
    :on_or_after(weekday, date) if spelling is :short and date is 1 | 8 | 15 | 22 =>
      "{ordinals[date / 7]} {weekdays[Int(weekday)]} in {month}"
    :on_or_after(weekday, date) => "{the}{weekdays[Int(weekday)]} on or after {month} {date}"
    :on_or_before(weekday, date) => "{the}{weekdays[Int(weekday)]} on or before {month} {date}"
    :last(weekday) => "{the}last {weekdays[Int(weekday)]} in {month}"
  }
}

fn rule_words(rule: Rule, spelling: Spelling) -> Text {
  first = rule.first_year.zero_pad(4)
  years = match rule.last_year {
    none => "from {first}"
    some(last) if spelling is :short and last == rule.first_year => "in {first}"
    some(last) => "from {first} through {last.zero_pad(4)}"
  }

  clock = if spelling is :short and rule.reference is :wall { "" } else { " {rule.reference.name}" }
  when = "{day_words(rule.day, spelling)} at {clock_words(rule.time_of_day, spelling)}{clock}"
  words = "{rule.part.name} {amount_words(rule.amount, spelling)} on {when} {years}"
  if spelling is :long_in_capitals { words.upper_ascii() } else { words }
}

// Returns the zones' lines, and what should be read from them.
fn write_out(zones: [ZoneRules], spelling: Spelling) -> (List<Text>, List<Draft>) {
  var lines = List<Text>(), expected = List<Draft>()
  for index, zone in zones {
    var draft = Draft { name: "Z{index}", line: lines.size + 1, base: zone.base }
    lines.append(["zone {draft.name}", "base {amount_words(zone.base, spelling)}"])
    for drawn in zone.rules {
      first_year = min(drawn.first_year, drawn.last_year else 9999)
      last_year = drawn.last_year.map(year => max(year, drawn.first_year))
      rule = Rule { ..drawn, line: lines.size + 1, first_year, last_year }
      lines.push(rule_words(rule, spelling))
      draft.rules.push(rule)
    }

    expected.push(draft)
  }

  (lines, expected)
}

test "every rule that's written out is read back, in its own zone" (
  zones: List<ZoneRules>,
  spelling: Spelling,
) {
  (lines, expected) = write_out(zones, spelling)
  expect read_drafts(lines.join("\n")) == expected
}

// Drawn rules seldom reach the edges, so these have every day of a leap year, and the ends of each
// other range. Each is sound if it's alone in its zone.
fn edge_rules() -> List<Rule> {
  plain = Rule {
    line: 0,
    part: :save,
    amount: 3600,
    day: YearlyDay { month: 5, choice: :fixed(1) },
    time_of_day: 7200,
    reference: :wall,
    first_year: 2028,
    last_year: 2028,
  }

  var rules = List<Rule>()
  years: List<time.Year> = [0, 1, 2028, 2029, 9998, 9999]
  for index, first_year in years {
    rules.push(Rule { ..plain, first_year, last_year: none })
    for last_year in years[index..] { rules.push(Rule { ..plain, first_year, last_year }) }
  }

  for part in Part.all {
    for amount in edge_amounts { rules.push(Rule { ..plain, part, amount }) }
  }

  for reference in Reference.all {
    for time_of_day in [0, 1, 86_399, 86_400] {
      rules.push(Rule { ..plain, reference, time_of_day })
    }
  }

  for month in 1..=12 {
    var choices = Weekday.all.map(weekday => Choice.last(weekday))
    for date in 1..=time.days_in_month(2028, month) {
      choices.append([:fixed(date), :on_or_after(:sunday, date), :on_or_before(:monday, date)])
    }

    for choice in choices {
      rules.push(Rule { ..plain, day: YearlyDay { month, choice } })
    }
  }

  rules
}

const edge_amounts: List<Amount> = [-86_399, -1, 0, 1, 86_399]

test "no sound rule is refused, at any edge or in any spelling" {
  zones = edge_rules().map(rule => ZoneRules { base: 3600, rules: [rule] })
    + edge_amounts.map(base => ZoneRules { base, rules: [] })
  (lines, expected) = write_out(zones, each(Spelling.all))
  text = lines.join("\n")
  expect refusal(text) == "accepted"
  expect read_drafts(text) == expected
}

// All that Unicode counts as the end of a line.
table LineBreak       | chars: Str {
  lf                  | "\n"
  cr_lf               | "\r\n"
  cr                  | "\r"
  vertical_tab        | "\u{b}"
  form_feed           | "\u{c}"
  next_line           | "\u{85}"
  line_separator      | "\u{2028}"
  paragraph_separator | "\u{2029}"
}

table Comment | chars: Str {
  absent      | ""
  empty       | "#"
  prose       | " # Décret\tn° 7 — 夏時間 "
  old_rule    | " # save +01:00 on May 1 at 02:00 in 2028"
}

test "no comment or line break makes a line go unread" (
  zones: List<ZoneRules>,
  position: u8,
  comment: Comment,
  line_break: LineBreak,
  spelling: Spelling,
) {
  (lines, expected) = write_out(zones + [ZoneRules { base: 0, rules: [] }], spelling)
  odd_line = 1 + Int(position) % (lines.size - 1)
  text =
    lines[..odd_line].join("\n") + comment.chars + line_break.chars + lines[odd_line..].join("\n")
  if line_break is :lf | :cr_lf {
    expect read_drafts(text) == expected
  } else {
    expect refusal(text).starts_with("{odd_line}: a line has to end with LF or CR LF")
  }
}

test "the first to the fourth weekday of a month are sought from its 1st, 8th, 15th and 22nd" {
  (ordinal, date) = each(("first", 1), ("second", 8), ("third", 15), ("fourth", 22))
  text = "zone A\nsave +1:00 on the {ordinal} Sunday in May at 2:00 in 2027"
  expect read_drafts(text)[0].rules[0].day
    == YearlyDay { month: 5, choice: :on_or_after(:sunday, date) }
}
