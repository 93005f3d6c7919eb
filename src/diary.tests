// In range 1, this takes 44 minutes.
fn rig_east() -> Act {
  spires = Range.new(1).spires
  :rig(5, Rig { near: spires[4].anchors[0], far: spires[5].anchors[0], tension: :firm })
}

// These find the book on Anvil at 08:53.
pub fn walk_to_anvil() -> List<Act> {
  [rig_east()] + List.filled(6, Act.move(:step)) + [:move(:wait), :move(:step), :move(:step)]
}

fn replayed(acts: [Act]) -> Replay {
  replay(Range.new(1), acts) else panic("the rules allow these")
}

test "a replay makes each kind of act" {
  on_anvil = replayed(walk_to_anvil())
  expect on_anvil.day.books_found == [5] and on_anvil.day.daylight == 660 - 53
  expect on_anvil.last_turn?.outcome == some(:arrived)

  ridden_back = replayed(walk_to_anvil() + [:ride_pulley(4)]).day
  expect ridden_back.spire == 4 and ridden_back.daylight == 660 - 63

  tightened = replayed([rig_east(), :move(:tighten)]).day
  expect tightened.walk?.crossing.line.tension == some(:tight) and tightened.daylight == 660 - 64

  turned_back = replayed([rig_east(), :move(:lean_back), :retreat]).day
  expect turned_back.walk is none and turned_back.falls == 1 and turned_back.daylight == 660 - 99
}

test "a replay refuses what the rules don't allow" {
  acts = each<List<Act>>(
    [:move(:wait)],
    [:retreat],
    [:ride_pulley(5)],
    [rig_east(), rig_east()],
    [rig_east(), :move(:crouch), :move(:step)],
    [rig_east(), :move(:tighten), :move(:tighten)],
    [rig_east(), :move(:lean_back), :move(:tighten)],
    walk_to_anvil() + [:ride_pulley(4), rig_east()],
  )
  expect replay(Range.new(1), acts) is none
}

test "no list of acts breaks a replay, and each act spends daylight" (seed: u32, acts: List<Act>) {
  range = Range.new(Int(seed))
  var allowed = List<Act>(), daylight = 660
  for act in acts {
    later = replay(range, allowed + [act]) else continue
    expect later.day.daylight < daylight
    allowed.push(act)
    daylight = later.day.daylight
  }
}
