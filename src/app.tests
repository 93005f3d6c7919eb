import ./expedition

// A game that begins on this line, whether or not a range has its like.
pub fn app_on(take crossing: Crossing) -> App {
  App { ..App.new(1), day: expedition.day_on(crossing) }
}

test "a kept day is refused if its acts aren't allowed, or don't come to its score" {
  var kept = Logbook.new()
  for act in each(diary.walk_to_anvil(), diary.walk_to_anvil()[1..]) {
    _ = kept.record(1, act, expedition.day_with(1, 600, 0))
  }

  expect App.new(1, kept) fails Unplayable {}
  expect App.new(2, kept).day.daylight == 660
}
