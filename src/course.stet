// A range that's known to be finishable. Gusts are random, and there are too many seeds to try, so
// the scout proposes a route for each range as it's made, and the game's own rules check it.
import ./range { Range }
import ./route { Leg, finishes }
import ./scout

pub type Course { pub readonly range: Range, pub readonly route: List<Leg> }
  // **Every range can be finished.**
  claim finishes(@range, @route)

// The first search takes a few milliseconds, and is nearly always enough.
pub const breadths: List<Size> = [2, 16, 128]

pub fn Course.new(seed: u32) -> Course { settle(Range.new(Int(seed)), breadths) }

// If no search finds a route, the wind drops. In still air the narrowest search crosses any gap in
// an eighth of the day, as scout.tests shows, and no range needs more than eight crossings.
fn settle(range: Range, searches: [Size]) -> Course {
  for breadth in searches {
    if checked(range, breadth) is some(course) { return course }
  }

  checked(range.in_still_air(), breadths[0]) else panic("any range can be finished in still air")
}

fn checked(range: Range, breadth: Size) -> Course? {
  legs = try scout.find_route(range, breadth)
  if finishes(range, legs) { Course { range, route: legs } } else { none }
}
