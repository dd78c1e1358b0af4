import ./calendar { WallTime }
import ./small_zones { SmallZone }

type Second = Int where -10 <= it <= 30
type DateCount = Int where 1 <= it <= 12

test "the rows are the affected dates or else the first, and the verdict is the worst" (
  old_zone: SmallZone,
  other_zone: SmallZone,
  first: Second,
  count: DateCount,
) {
  // The zones start alike, so that early dates are unchanged.
  old_table = old_zone.timeline()
  new_table = SmallZone { ..other_zone, initial: old_zone.initial }.timeline()
  dates = List.filled_by(count, index => Pin.wall(WallTime { seconds: first + 2 * index }))
  alone = List.filled_by(count, index => Finding {
    place: index + 1,
    pin: dates[index],
    outcome: verdicts.assess(dates[index], old_table, new_table),
  })

  affected = alone.filter(one => one.outcome.verdict is not :unchanged)
  worst = [Verdict.now_impossible, :newly_ambiguous, :shifted, :unchanged].filter(
    verdict => alone.any(one => one.outcome.verdict == verdict)
  )[0]

  found = judge(dates, old_table, new_table)
  expect found.listed == if affected.is_empty() { alone[..1] } else { affected[..] }
  expect found.worst() == worst and found.date_count == count
}

fn last_of_years(years: List<Int>) -> Int? {
  dates = years.map(year => Pin.instant(calendar.start_of_year(year)))
  judge(dates, Timeline(0), Timeline(0)).last_year
}

test last_of_years {
  [2028]                     => 2028
  [2028, 2029, 2040]         => 2040
  [2028, 9999]               => 2028
  [9997, 9998, 9999, 10_000] => 9998
  [9999, 10_000]             => none
}
