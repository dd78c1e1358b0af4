// A zone's story is drawn in the order of time, and its rules are written from that. So a test
// knows which lines are idle, and which change is the earliest, without reading any rule.
import time
import ./calendar
import ./compiler { Part, Reference }

const hour = 3600

// The changes crowd around New Year, where clocks disagree about their order and their year.
const story_start = calendar.start_of_year(2028) - 8 * hour

pub table Pause | seconds: Int {
  short         | 4 * hour
  long          | 8 * hour
  half_a_year   | 183 * 24 * hour
}

pub type Hours = Int where -1 <= it <= 1
pub type BaseHours = Int where -12 <= it <= 12

// `rank` decides where its line stands.
pub data Event { pause: Pause, part: Part, hours: Hours, reference: Reference, rank: u8 }
pub type Events = List<Event> where it.size <= 5
pub data Story { base_hours: BaseHours, events: Events }

pub data StoryLine { rank: u8, text: Text, is_idle: Bool }

pub fn Story.lines(self) -> List<StoryLine> {
  first_base = @base_hours * hour
  var now = story_start, base = first_base, save: Int? = none
  var lines =
    [StoryLine { rank: 0, text: "base {calendar.offset_text(base)}\n", is_idle: false }].list()
  for event in @events {
    now += event.pause.seconds
    shown = now + [base + (save else 0), base, 0][Int(event.reference)]
    date = time.Date.from_day_number(shown / (24 * hour))
    day = "{time.month_names[date.month - 1]} {date.day}"
    when = "{day} at {shown / hour % 24}:00 {event.reference.name} in {date.year}"
    amount = event.hours * hour + if event.part is :base { first_base } else { 0 }
    lines.push(StoryLine {
      rank: event.rank,
      text: "{event.part.name} {calendar.offset_text(amount)} on {when}\n",
      is_idle: if event.part is :base { base == amount } else { save == amount },
    })

    if event.part is :base { base = amount } else { save = amount }
  }

  lines.sorted_by(line => line.rank)
}

// Leaving out the idle lines changes nothing else in the story.
pub fn Story.rules(self) -> Text {
  @lines().filter(line => not line.is_idle).map(line => line.text).join("")
}

pub fn Story.late_year(self) -> Int? {
  first = try @events.find_where(event => event.part is :save)
  if @events[first].hours != 0 { return none }
  instant = story_start + @events[..first + 1].sum(event => event.pause.seconds)
  time.Date.from_day_number(instant / (24 * hour)).year
}
