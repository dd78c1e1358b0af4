import ./calendar { WallTime }
import ./small_zones { SmallZone }

type Second = Int where -10 <= it <= 30
type DateCount = Int where 1 <= it <= 12

test "of the dates that are left, the affected or else the first get rows, and the worst counts" (
  old_zone: SmallZone,
  other_zone: SmallZone,
  first: Second,
  count: DateCount,
  drawn_times: List<Second>,
) {
  // The zones start alike, so that early dates are unchanged.
  old_table = old_zone.timeline()
  new_table = SmallZone { ..other_zone, initial: old_zone.initial }.timeline()
  dates = List.filled_by(count, index => Pin.wall(WallTime { seconds: first + 2 * index }))
  alone = List.filled_by(count, index => ListedDate {
    place: index + 1,
    pin: dates[index],
    outcome: verdicts.assess(dates[index], old_table, new_table),
  })

  drawn = drawn_times.map(seconds => Pin.wall(WallTime { seconds }))
  for cancelled in [dates[..0], dates[..1], dates[..], drawn[..]] {
    left = alone.filter(one => not cancelled.has(one.pin))
    affected = left.filter(one => one.outcome.verdict is not :unchanged)
    worst = [Verdict.now_impossible, :newly_ambiguous, :shifted]
        .filter(verdict => left.any(one => one.outcome.verdict == verdict))
        .first()
      else Verdict.unchanged

    found = judge(dates, Set.of(cancelled), old_table, new_table)
    expect found.listed == if affected.is_empty() { left.first_items(1) } else { affected[..] }
    expect found.worst() == worst and found.date_count == count
  }
}

fn new_years_days(years: [Int]) -> List<Pin> {
  years.map(year => Pin.instant(calendar.start_of_year(year)))
}

fn last_of_years(years: List<Int>, cancelled: List<Int>) -> Int? {
  judge(
    new_years_days(years),
    Set.of(new_years_days(cancelled)),
    Timeline(0),
    Timeline(0),
  ).last_year
}

test last_of_years {
  [2028], []                       => 2028
  [2028, 2029, 2040], []           => 2040
  [2028, 9999], []                 => 2028
  [9997, 9998, 9999, 10_000], []   => 9998
  [9999, 10_000], []               => none
  [2028, 2029, 2040], [2040]       => 2029
  [2028, 2029, 2040], [2028, 2050] => 2040
  [2028, 9999], [2028]             => none
  [2028], [2028]                   => none
}
