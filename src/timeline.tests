import ./small_zones { SmallZone, first_second, last_second }

fn instants_at(timeline: Timeline, wall: Int) -> List<Int> {
  timeline.at_wall_time(WallTime { seconds: wall }).map(found => found.instant)
}

test "a gap and an overlap include their first second and not their last" {
  var timeline = Timeline(0)
  timeline.change(10_000, 3600)
  timeline.change(50_000, 0)
  expect instants_at(timeline, 9999) == [9999]
  expect instants_at(timeline, 10_000).is_empty()
  expect instants_at(timeline, 13_599).is_empty()
  expect instants_at(timeline, 13_600) == [10_000]
  expect instants_at(timeline, 49_999) == [46_399]
  expect instants_at(timeline, 50_000) == [46_400, 50_000]
  expect instants_at(timeline, 53_599) == [49_999, 53_599]
  expect instants_at(timeline, 53_600) == [53_600]
}

test "the largest offsets are found" {
  expect instants_at(Timeline(max_offset), 0) == [-max_offset]
  expect instants_at(Timeline(-max_offset), 0) == [max_offset]
}

test "a change to the same offset adds no transition" {
  var timeline = Timeline(60)
  timeline.change(5, 60)
  expect timeline.transitions.is_empty()
}

test "both lookups agree with a model at every second" (zone: SmallZone) {
  timeline = zone.timeline()
  for second in first_second..=last_second {
    expect timeline.at_instant(second).offset == zone.offset(second)
    expect instants_at(timeline, second) == zone.instants_showing(second)
  }
}

test "a time is remembered for as long as the largest offsets keep the clock behind it" {
  var timeline = Timeline(max_offset)
  timeline.change(0, -max_offset)
  expect timeline.latest_shown(each(-1, 0, 2 * max_offset - 1)) == max_offset - 1
  expect timeline.latest_shown(2 * max_offset) == max_offset
}
