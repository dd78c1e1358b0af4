// Refuses an appointment that's too early for its zone's rules. They can't say what saving was in
// force before a late start, which is a line that ends a saving that no line began.
import ./calendar
import ./compiler { CompiledZone }
import ./problems { Fault }
import ./verdicts { Pin }

// True unless the zone starts late in the pin's year or after it.
pub spec fn starts_in_time(zone: CompiledZone, pin: Pin) -> Bool {
  if zone.late_start is some(start) { not pin.is_dated_by(calendar.year_of(start)) }
}

// True if the zone ends a saving that no line began at this instant or later.
pub spec fn is_in_doubt(zone: CompiledZone?, instant: Int) -> Bool {
  zone is some(found) and found.late_start is some(start) and instant <= start
}

pub fn check(pin: Pin, zone: CompiledZone, zone_name: Str, edition_name: Str) {
  claim succeeds == starts_in_time(zone, pin)

  start = zone.late_start else return
  year = calendar.year_of(start)
  if pin.year() <= year {
    fail Fault {
      message: "the {edition_name} edition starts \"{zone_name}\" too late: in {year}, a line ends "
        + "a saving that no line began, so start the rules earlier or, if there really was no "
        + "saving to end, start that line later",
    }
  }
}
