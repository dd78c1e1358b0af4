// Writes the part of the report that's about zones.
import printf
import time
import unicode
import ./calendar { Instant, WallTime, instant_text, offset_text, start_of_year }
import ./editions { Edition }
import ./stretches { Stretch }

// The editions are compared over all the years that can be written.
const first_compared = start_of_year(0)
const end_of_compared = start_of_year(10_000)

// The years to list, in UTC. They only choose what's printed, and never affect what's compared.
pub data Years { first: time.Year, last: time.Year } where first <= last

fn Years.start(self) -> Instant { start_of_year(@first) }
fn Years.end(self) -> Instant { start_of_year(@last + 1) }

fn edge_text(instant: Instant) -> Text {
  if instant == first_compared { return "the start of 0000" }
  if instant == end_of_compared { return "the end of 9999" }
  instant_text(instant)
}

fn stretch_row(zone: Str, stretch: Stretch) -> List<Text> {
  [
    zone,
    edge_text(stretch.start),
    edge_text(stretch.end),
    offset_text(stretch.old_offset),
    offset_text(stretch.new_offset),
  ]
}

// A stretch that's partly in the listed years is listed whole, and those outside them are counted.
pub fn stretches_section(old_edition: Edition, new_edition: Edition, years: Years) -> Text {
  var rows: List<List<Text>> = [["zone", "from", "until", "old", "new"]], remarks = List<Text>()
  for zone, old_table in old_edition.zones {
    new_table = new_edition.zones.get(zone) else {
      remarks.push("{zone} is only in the old edition, so it wasn't compared.")
      continue
    }

    found = stretches.between(old_table, new_table, first_compared, end_of_compared)
    earlier_count = found.partition_point(stretch => stretch.end <= years.start())
    first_later = found.partition_point(stretch => stretch.start < years.end())
    for stretch in found[earlier_count..first_later] { rows.push(stretch_row(zone, stretch)) }

    if earlier_count > 0 {
      count = earlier_count.with_noun("more stretch", "more stretches")
      remarks.push("{zone} has {count} before {years.first}.")
    }

    if found.get(first_later) is some(next) {
      count = (found.size - first_later).with_noun("more stretch", "more stretches")
      remarks.push("{zone} has {count} after {years.last}, from {instant_text(next.start)}.")
    }
  }

  for zone, _ in new_edition.zones {
    if not old_edition.zones.has(zone) {
      remarks.push("{zone} is only in the new edition, so it wasn't compared.")
    }
  }

  if rows.size == 1 and remarks.is_empty() { return "The editions agree at every second.\n" }
  var section = "Stretches where the editions disagree\n"
  if rows.size > 1 { section.add(unicode.format_table(rows, [])) }
  for remark in remarks { section.add("{printf.replace_control_chars(remark)}\n") }
  section
}

// Lists each zone's offset as the years begin, and then its transitions in those years.
pub fn tables_section(name: Str, edition: Edition, years: Years) -> Text {
  start = years.start()
  end = years.end()
  var rows: List<List<Text>> = [["zone", "from", "offset", "clock before", "clock after"]]
  for zone, timeline in edition.zones {
    var offset = timeline.at_instant(start - 1).offset
    rows.push([zone, "at first", offset_text(offset)])
    for transition in timeline.transitions {
      at = transition.at
      if not start <= at < end { continue }
      rows.push([
        zone,
        instant_text(at),
        offset_text(transition.offset),
        WallTime { seconds: at + offset }.text(),
        WallTime { seconds: at + transition.offset }.text(),
      ])
      offset = transition.offset
    }
  }

  "Transitions in the {name} edition, through {years.last}\n{unicode.format_table(rows, [])}"
}
