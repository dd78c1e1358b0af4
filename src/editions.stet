// Reads one edition of the rules, and compiles each of its zones. README.md has the format.
import time
import unicode
import ./calendar { Amount, TimeOfDay }
import ./compiler { CompiledZone, Part, Reference, Rule, ZoneRules }
import ./days { Choice, DayOfMonth, Weekday, YearlyDay }
import ./problems { Problem }

// `last_named_year` is the latest year that any rule mentions, or 0 if there are no rules.
pub data Edition { zones: Map<Text, CompiledZone>, last_named_year: time.Year }

// The words of one line, and how many of them have been read.
type Line { number: Int, words: List<Str>, read_count: Size = 0 }

fn Line.expected(self, what: Str) -> Problem {
  found = if @words.get(@read_count) is some(word) { "\"{word}\"" } else { "the end of the line" }
  Problem { line: @number, message: "expected {what}, but found {found}" }
}

// Reads the next word if `parse` accepts it in lower case.
fn Line.accept<T: Owned>(edit self, parse: fn(Str) -> T?) -> T? {
  word = (try @words.get(@read_count)).lower_ascii()
  value = try parse(word)
  @read_count += 1
  value
}

fn Line.read<T: Owned>(edit self, what: Str, parse: fn(Str) -> T?) -> T {
  @accept(parse) else fail @expected(what)
}

fn Line.accept_word(edit self, keyword: Str) -> Bool {
  @accept(word => if word == keyword { some(true) } else { none }) is not none
}

fn Line.read_word(edit self, keyword: Str) {
  if not @accept_word(keyword) { fail @expected("\"{keyword}\"") }
}

fn Line.is_finished(self) -> Bool { @read_count == @words.size }

fn parse_month(word: Str) -> time.Month? {
  time.Month.of(1 + (try time.month_names.find_where(name => name.equals_no_case_ascii(word))))
}

// The first day of the month on which the first to the fourth of a weekday can fall.
table earliest_day(ordinal: Str) -> DayOfMonth? {
  "first"  => 1
  "second" => 8
  "third"  => 15
  "fourth" => 22
  else     => none
}

fn Line.read_month(edit self) -> time.Month { @read("a month such as April", parse_month) }

fn Line.read_day_of_month(edit self) -> DayOfMonth {
  @read("a day from 1 to 31", word => DayOfMonth.of(try word.parse_digits(10)))
}

// Reads "Sunday in April".
fn Line.read_weekday_in_month(edit self) -> (Weekday, time.Month) {
  weekday = @read("a weekday such as Sunday", word => Weekday.from_name(word))
  @read_word("in")
  (weekday, @read_month())
}

fn Line.read_day(edit self) -> YearlyDay {
  _ = @accept_word("the")
  if @accept(earliest_day) is some(day) {
    (weekday, month) = @read_weekday_in_month()
    return YearlyDay { month, choice: :on_or_after(weekday, day) }
  }

  if @accept_word("last") {
    (weekday, month) = @read_weekday_in_month()
    return YearlyDay { month, choice: :last(weekday) }
  }

  if @accept(word => Weekday.from_name(word)) is some(weekday) {
    @read_word("on")
    @read_word("or")
    is_after = @accept_word("after")
    if not is_after and not @accept_word("before") { fail @expected(`"after" or "before"`) }
    month = @read_month()
    day = @read_day_of_month()
    choice: Choice = if is_after { :on_or_after(weekday, day) } else { :on_or_before(weekday, day) }
    return YearlyDay { month, choice }
  }

  month = @read(`a day such as "April 1" or "the first Sunday in April"`, parse_month)
  YearlyDay { month, choice: :fixed(@read_day_of_month()) }
}

fn Line.read_year(edit self) -> time.Year { @read("a year of four digits", calendar.parse_year) }

// Returns the first year, and the last if there is one.
fn Line.read_years(edit self) -> (time.Year, time.Year?) {
  if @accept_word("in") {
    year = @read_year()
    return (year, year)
  }

  if not @accept_word("from") { fail @expected(`"in YEAR" or "from YEAR"`) }
  first = @read_year()
  if not @accept_word("through") { return (first, none) }
  last = @read_year()
  if last < first {
    fail Problem { line: @number, message: "{last} is before {first}" }
  }

  (first, last)
}

type Statement = zone(Text) | first_base(Amount) | rule(Rule)

fn Line.read_statement(edit self) -> Statement {
  if @accept_word("zone") {
    name = @words.get(@read_count) else fail @expected("the zone's name")
    @read_count += 1
    return :zone(name)
  }

  part = @read(`"zone", "base" or "save"`, word => Part.from_name(word))
  amount = @read("a signed amount under a day, such as +01:00", calendar.parse_amount)
  if part is :base and @is_finished() { return :first_base(amount) }

  @read_word("on")
  day = @read_day()
  @read_word("at")
  time_of_day = @read("a time from 00:00 to 24:00", calendar.parse_time_of_day)
  reference = @accept(word => Reference.from_name(word)) else :wall
  (first_year, last_year) = @read_years()
  :rule(Rule { line: @number, part, amount, day, time_of_day, reference, first_year, last_year })
}

// A zone as far as it has been read.
type Draft { name: Text, line: Int, base: Amount? = none, rules: List<Rule> = [] }

// Some editors start a new line at these, and some don't. So nobody can say whether what follows
// one is a rule or the rest of a comment.
fn has_doubtful_break(line: Str) -> Bool {
  unicode.trim(line)
    .char_list()
    .any(char => char is '\r' | '\u{b}' | '\u{c}' | '\u{85}' | '\u{2028}' | '\u{2029}')
}

fn read_drafts(text: Str) -> List<Draft> {
  var drafts = List<Draft>()
  for index, whole_line in text.trim_prefix("\u{feff}").lines() {
    if has_doubtful_break(whole_line) {
      message = "a line has to end with LF or CR LF, but this one has another kind of break in it"
      fail Problem { line: index + 1, message }
    }

    var line = Line { number: index + 1, words: whole_line.cut('#').0.words().list() }
    if line.is_finished() { continue }
    statement = line.read_statement()
    if not line.is_finished() { fail line.expected("the end of the line") }

    if statement is :zone(name) {
      drafts.push(Draft { name, line: line.number })
      continue
    }

    edit draft = drafts.last()
      else fail Problem { line: line.number, message: `a "zone" line has to come first` }
    if statement is :rule(rule) { draft.rules.push(rule) }
    if statement is :first_base(amount) {
      if draft.base is not none {
        fail Problem { line: line.number, message: "a second base needs a day, a time and a year" }
      }

      draft.base = amount
    }
  }

  drafts
}

spec fn Draft.is_compiled_in(self, edition: Edition) -> Bool {
  @base is some(base)
    and edition.zones.get(@name) is some(zone)
    and compiler.follows_rules(zone, base, @rules)
}

// True if no rule of these zones names a later year.
spec fn end_by(drafts: [Draft], year: Int) -> Bool {
  every draft in drafts {
    every rule in draft.rules { (rule.last_year else rule.first_year) <= year }
  }
}

// True if there are zones, and each has a name of its own, a base, and rules that compile with
// no idle line.
spec fn are_sound(drafts: [Draft]) -> Bool {
  drafts.size > 0 and every j, draft in drafts {
    (every i in 0..j { drafts[i].name != draft.name })
      and draft.base is some(base)
      and compiler.compile(ZoneRules { base, rules: draft.rules }) returns zone
      and zone.first_idle is none
  }
}

spec fn Edition.has_no_idle_line(self) -> Bool {
  every _, zone in @zones { zone.first_idle is none }
}

// An idle line usually means that the one which it was meant to replace is still running.
fn Edition.check_idle_lines(self) {
  claim succeeds == @has_no_idle_line()

  for _, zone in @zones {
    rule = zone.first_idle else continue
    part = if rule.part is :base { "base" } else { "saving" }
    fail Problem {
      line: rule.line,
      message: "this line is idle: it never changes the {part}, so end the line that gets there "
        + "before it, or remove it",
    }
  }
}

pub fn read(text: Str) -> Edition {
  // Each zone that was read gets a table that follows its own rules.
  claim if succeeds {
    read_drafts(text) returns all
      and result.zones.keys() == all.map(draft => draft.name)
      and every draft in all { draft.is_compiled_in(result) }
  }

  claim if succeeds {
    read_drafts(text) returns all
      and end_by(all, result.last_named_year)
      and (result.last_named_year == 0 or not end_by(all, result.last_named_year - 1))
  }

  claim if succeeds { result.has_no_idle_line() }

  // Once its lines are read, a sound edition isn't refused.
  claim if read_drafts(text) returns all and are_sound(all) { succeeds }

  var edition = Edition { zones: Map(), last_named_year: 0 }
  drafts = read_drafts(text)
  for done, draft in drafts {
    invariant edition.zones.keys() == drafts[..done].map(one => one.name)
    invariant every one in drafts[..done] { one.is_compiled_in(edition) }
    invariant if are_sound(drafts) { edition.has_no_idle_line() }

    if edition.zones.has(draft.name) {
      fail Problem { line: draft.line, message: "there is already a zone called {draft.name}" }
    }

    base = draft.base else fail Problem {
      line: draft.line,
      message: `this zone needs a line such as "base -05:00"`,
    }

    edition.zones[draft.name] = compiler.compile(ZoneRules { base, rules: draft.rules })
    for rule in draft.rules {
      edition.last_named_year = max(edition.last_named_year, rule.last_year else rule.first_year)
    }
  }

  if edition.zones.is_empty() { fail Problem { line: 1, message: "there are no zones" } }

  // This comes last, since mending another mistake may give an idle line its work.
  edition.check_idle_lines()
  edition
}
