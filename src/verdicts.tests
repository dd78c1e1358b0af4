import ./small_zones { SmallZone, first_second, last_second }

// What each of these zones does to the wall time 5.
table Sample    | zone: SmallZone {
  once          | SmallZone { initial: 0 }
  once_earlier  | SmallZone { initial: 1 }
  skipped       | SmallZone { initial: 0, changes: [(5, 2)] }
  twice         | SmallZone { initial: 1, changes: [(5, 0)] }
  twice_earlier | SmallZone { initial: 2, changes: [(4, 1)] }
}

fn wall_verdict(old_sample: Sample, new_sample: Sample) -> Verdict {
  assess(
    :wall(WallTime { seconds: 5 }),
    old_sample.zone.timeline(),
    new_sample.zone.timeline(),
  ).verdict
}

test wall_verdict {
  :once, :once           => :unchanged
  :once, :once_earlier   => :shifted
  :once, :twice          => :newly_ambiguous
  :once, :skipped        => :now_impossible
  :skipped, :once        => :shifted
  :skipped, :twice       => :newly_ambiguous
  :skipped, :skipped     => :now_impossible
  :twice, :once          => :shifted
  :twice, :twice         => :unchanged
  :twice, :twice_earlier => :shifted
  :twice, :skipped       => :now_impossible
}

test "an instant that lands in a repeated hour is shifted, and not ambiguous" {
  outcome = assess(:instant(4), Sample.once.zone.timeline(), Sample.twice.zone.timeline())
  expect outcome.verdict is :shifted
  expect outcome.after == [Occurrence { instant: 4, offset: 1 }]
}

test "both pins agree with a model at every second" (old_zone: SmallZone, new_zone: SmallZone) {
  old_table = old_zone.timeline()
  new_table = new_zone.timeline()
  for second in first_second..=last_second {
    is_same = old_zone.offset(second) == new_zone.offset(second)
    expect assess(:instant(second), old_table, new_table).verdict
      == if is_same { Verdict.unchanged } else { Verdict.shifted }

    was = old_zone.instants_showing(second)
    now = new_zone.instants_showing(second)
    expected: Verdict = match (was.size, now.size) {
      (_, 0) => :now_impossible
      (0 | 1, 2..=99) => :newly_ambiguous
      else => if was == now { :unchanged } else { :shifted }
    }

    outcome = assess(:wall(WallTime { seconds: second }), old_table, new_table)
    expect outcome.verdict == expected
    expect outcome.after.map(one => one.instant) == now
  }
}
