// In range 1, this takes 44 minutes.
fn east_rig_act() -> Act {
  spires = Range.new(1).spires
  :rig(5, Rig { near: spires[4].anchors[0], far: spires[5].anchors[0], tension: :firm })
}

// These find the book on Anvil at 08:53.
pub fn acts_to_anvil() -> List<Act> {
  [east_rig_act()] + List.filled(6, Act.move(:step)) + [:move(:wait), :move(:step), :move(:step)]
}

fn replayed(acts: [Act]) -> Replay {
  replay(Range.new(1), acts) else panic("the rules allow these")
}

test "a replay makes each kind of act" {
  on_anvil = replayed(acts_to_anvil())
  expect on_anvil.day.books_found == [5] and on_anvil.day.daylight == 660 - 53
  expect on_anvil.last_turn?.outcome == some(:arrived)

  ridden_back = replayed(acts_to_anvil() + [:ride_pulley(4)]).day
  expect ridden_back.spire == 4 and ridden_back.daylight == 660 - 63

  tightened = replayed([east_rig_act(), :move(:tighten)]).day
  expect tightened.walk?.crossing.line.tension == some(:tight) and tightened.daylight == 660 - 64

  turned_back = replayed([east_rig_act(), :move(:lean_back), :retreat]).day
  expect turned_back.walk is none and turned_back.falls == 1 and turned_back.daylight == 660 - 99
}

test "a replay refuses what the rules don't allow" {
  acts = each<List<Act>>(
    [:move(:wait)],
    [:retreat],
    [:ride_pulley(5)],
    [east_rig_act(), east_rig_act()],
    [east_rig_act(), :move(:crouch), :move(:step)],
    [east_rig_act(), :move(:tighten), :move(:tighten)],
    [east_rig_act(), :move(:lean_back), :move(:tighten)],
    acts_to_anvil() + [:ride_pulley(4), east_rig_act()],
  )
  expect replay(Range.new(1), acts) is none
}

test "no list of acts breaks a replay, and each act spends daylight" (seed: u32, acts: List<Act>) {
  range = Range.new(Int(seed))
  var allowed = List<Act>(), daylight = 660
  for act in acts {
    later = replay(range, allowed + [act]) else continue
    expect later.day.daylight < daylight
    allowed.push(act)
    daylight = later.day.daylight
  }
}
