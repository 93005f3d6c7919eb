import ./route

test "the scout finds a route that finishes a range" (seed: u32) {
  set_time_limit(120s)
  range = Range.new(Int(seed))
  expect [2, 16].any(
    breadth => find_route(range, breadth) is some(legs) and route.finishes(range, legs)
  )
}
