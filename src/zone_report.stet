// Writes the part of the report that's about zones.
import printf
import unicode
import ./calendar { Instant, WallTime, instant_text, offset_text }
import ./comparison { Years, Zone, end_of_compared, first_compared }
import ./editions { Edition }
import ./stretches { Stretch }

fn edge_text(instant: Instant) -> Text {
  if instant == first_compared { return "the start of 0000" }
  if instant == end_of_compared { return "the end of 9999" }
  instant_text(instant)
}

const header: List<Text> = ["zone", "from", "until", "old", "new"]

fn stretch_row(zone: Str, stretch: Stretch) -> List<Text> {
  claim result.size == header.size and result[0] == zone
  claim result[1] == edge_text(stretch.start) and result[2] == edge_text(stretch.end)
  claim result[3] == offset_text(stretch.old_offset)
    and result[4] == offset_text(stretch.new_offset)

  [
    zone,
    edge_text(stretch.start),
    edge_text(stretch.end),
    offset_text(stretch.old_offset),
    offset_text(stretch.new_offset),
  ]
}

fn zone_rows(zone: Zone) -> List<List<Text>> {
  claim if zone.status is :compared(listing) {
    result == listing.listed.map(stretch => stretch_row(zone.name, stretch))
  } else {
    result.is_empty()
  }

  :compared(listing) = zone.status else return []
  listing.listed.map(stretch => stretch_row(zone.name, stretch))
}

// Says what the zone's rows leave out.
fn zone_remarks(zone: Zone, years: Years) -> List<Text> {
  claim if zone.status is :compared(listing) {
    result.size == Int(listing.earlier_count > 0) + Int(listing.later is not none)
  } else {
    result.size == 1
  }

  name = printf.replace_control_chars(zone.name)
  match zone.status {
    :only_old => ["{name} is only in the old edition, so it wasn't compared.\n"]
    :only_new => ["{name} is only in the new edition, so it wasn't compared.\n"]
    :compared(listing) => {
      var remarks = List<Text>()
      if listing.earlier_count > 0 {
        remarks.push("{name} has {more(listing.earlier_count)} before {years.first}.\n")
      }

      if listing.later is some(later) {
        remarks.push(
          "{name} has {more(later.count)} after {years.last}, from {instant_text(later.start)}.\n"
        )
      }

      remarks
    }
  }
}

fn more(count: Int) -> Text { count.with_noun("more stretch", "more stretches") }

const agreement = "The editions agree at every second.\n"

fn table_rows(zones: [Zone]) -> List<List<Text>> {
  claim result == [header] + zones.flat_map(zone => zone_rows(zone))
  claim (result.size == 1) == every zone in zones {
    if zone.status is :compared(listing) { listing.listed.is_empty() }
  }

  var rows: List<List<Text>> = [header]
  for zone in zones { rows.append(zone_rows(zone)) }
  rows
}

fn all_remarks(zones: [Zone], years: Years) -> List<Text> {
  claim result == zones.flat_map(zone => zone_remarks(zone, years))
  claim result.is_empty() == every zone in zones {
    zone.status is :compared(listing) and listing.earlier_count == 0 and listing.later is none
  }

  var remarks = List<Text>()
  for zone in zones { remarks.append(zone_remarks(zone, years)) }
  remarks
}

pub fn stretches_section(zones: [Zone], years: Years) -> Text {
  claim (result == agreement)
    == every zone in zones { zone.status is :compared(listing) and listing.is_empty() }
  claim if table_rows(zones).size > 1 {
    result.contains(unicode.format_table(table_rows(zones), []))
  }

  claim result.ends_with(all_remarks(zones, years).join(""))

  rows = table_rows(zones)
  remarks = all_remarks(zones, years)
  if rows.size == 1 and remarks.is_empty() { return agreement }
  table = if rows.size > 1 { unicode.format_table(rows, []) } else { "" }
  "Stretches where the editions disagree\n{table}{remarks.join("")}"
}

// Lists each zone's offset as the years begin, and then its transitions in those years.
pub fn tables_section(name: Str, edition: Edition, years: Years) -> Text {
  start = years.start()
  end = years.end()
  var rows: List<List<Text>> = [["zone", "from", "offset", "clock before", "clock after"]]
  for zone, compiled in edition.zones {
    timeline = compiled.timeline
    var offset = timeline.at_instant(start - 1).offset
    rows.push([zone, "at first", offset_text(offset)])
    for transition in timeline.transitions {
      at = transition.at
      if not start <= at < end { continue }
      rows.push([
        zone,
        instant_text(at),
        offset_text(transition.offset),
        WallTime { seconds: at + offset }.text(),
        WallTime { seconds: at + transition.offset }.text(),
      ])
      offset = transition.offset
    }
  }

  "Transitions in the {name} edition, through {years.last}\n{unicode.format_table(rows, [])}"
}
