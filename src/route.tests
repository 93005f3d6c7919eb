import ./rigging { Anchor }
import ./scout

fn good_route(range: Range) -> List<Leg> { scout.find_route(range, 2) else panic("no route") }

test "a route that stops short doesn't finish" {
  range = Range.new(1)
  var legs = good_route(range)
  expect finishes(range, legs)
  expect not finishes(range, []) and not finishes(range, legs[..legs.size - 1])

  _ = legs[legs.size - 1].moves.pop()
  expect not finishes(range, legs)
}

test "a route that runs past dusk doesn't finish" {
  range = Range.new(1)
  legs = good_route(range)
  var day = Expedition.new(range)
  for leg in legs { follow(edit day, leg) }

  // Each ride back to the trailhead and out again takes 20 minutes. The last step needs only one.
  ride = [Leg { ..legs[0], to: 4 }, legs[0]]
  spare_rides = day.daylight / 20
  for rides in [spare_rides, spare_rides + 1] {
    detour = List.filled(rides, ride).flat_map(there_and_back => there_and_back)
    expect finishes(range, legs[..1] + detour + legs[1..]) == (rides == spare_rides)
  }
}

test "a leg that breaks a rule gets her nowhere" {
  range = Range.new(1)
  good = good_route(range)[0]
  absent = Anchor.all.filter(anchor => not range.spires[4].anchors.has(anchor))[0]
  bad = each(
    Leg { ..good, to: 6 },
    Leg { ..good, rig: Rig { ..good.rig, near: absent } },
    Leg { ..good, moves: [Move.crouch, :step] + good.moves },
  )
  var day = Expedition.new(range)
  follow(edit day, bad)
  expect day.spire == 4
}
