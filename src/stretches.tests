import ./small_zones { SmallZone, first_second, last_second }

test "a change that comes one second later makes a stretch of one second" {
  early = SmallZone { initial: 0, changes: [(2, 1)] }.timeline()
  late = SmallZone { initial: 0, changes: [(3, 1)] }.timeline()
  expect between(early, late, 0, 9) == [Stretch { start: 2, end: 3, old_offset: 1, new_offset: 0 }]
  expect between(early, early, 0, 9).is_empty()
}

test "the stretches are a model's runs of seconds, each as long as it can be" (
  old_zone: SmallZone,
  new_zone: SmallZone,
) {
  var expected = List<Stretch>()
  for second in first_second..last_second {
    old_offset = old_zone.offset(second)
    new_offset = new_zone.offset(second)
    if old_offset == new_offset { continue }
    if edit expected.last() is some(last)
        and (last.end, last.old_offset, last.new_offset) == (second, old_offset, new_offset) {
      last.end += 1
    } else {
      expected.push(Stretch { start: second, end: second + 1, old_offset, new_offset })
    }
  }

  expect between(old_zone.timeline(), new_zone.timeline(), first_second, last_second) == expected
}
