import ./expedition

// A game that begins on this line, whether or not a range has its like.
pub fn app_on(take crossing: Crossing) -> App {
  App { ..App.new(1), day: expedition.day_on(crossing) }
}
