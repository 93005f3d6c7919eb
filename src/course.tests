import ./range { neighbors }

test "a course is its seed's range, with the wind left as it was" (seed: u32) {
  set_time_limit(120s)
  expect Course.new(seed).range == Range.new(Int(seed))
}

test "a range that's too hard for the first search keeps its wind" {
  range = Range.new(9690)
  expect checked(range, breadths[0]) is none and Course.new(9690).range == range
}

test "if no route is found, the same range is played in still air" (seed: u32) {
  set_time_limit(120s)
  windy = Range.new(Int(seed))
  course = settle(windy, [])
  expect finishes(course.range, course.route)
  expect course.range.spires == windy.spires and course.range.books == windy.books
  for spire in 0..12 {
    for other in neighbors(spire) {
      gap = course.range.gap(spire, other)
      expect gap.wind is :still and gap.width == windy.gap(spire, other).width
    }
  }
}
