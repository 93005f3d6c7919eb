// The state of the logbook's page while it's open. It only reads the logbook, and logbook_page.stet
// draws it.
import ./logbook { Logbook }

// What the page says below its list.
pub type Notice = question | unplayable | not_found(part: Int)

pub type Browser {
  // A place in the list, counted from the top.
  pub readonly chosen: Size = 0,
  pub readonly notice: Notice? = none,
  // The part of the story that shows in place of the list.
  pub readonly part: Int? = none,
  // Whether closing the page goes back to the instructions.
  pub readonly was_on_help: Bool,
}

pub fn Browser.new(was_on_help: Bool) -> Browser { Browser { was_on_help } }

pub fn Browser.chosen_range(self, logbook: Logbook) -> u32? {
  if logbook.rows.is_empty() { none } else { logbook.range_at(@chosen) }
}

pub fn Browser.choose_row(edit self, logbook: Logbook, down_by: Int) {
  if 0 <= @chosen + down_by < logbook.rows.size { @chosen += down_by }
  @notice = none
}

pub fn Browser.ask_to_give_up(edit self, logbook: Logbook) {
  seed = @chosen_range(logbook) else return
  if logbook.row(seed).unfinished is not none { @notice = :question }
}

pub fn Browser.close_question(edit self) { @notice = none }

pub fn Browser.say_unplayable(edit self) { @notice = :unplayable }

pub fn Browser.read_story(edit self, logbook: Logbook, part: Int) {
  if part <= logbook.most_books {
    (@part, @notice) = (part, none)
  } else {
    (@part, @notice) = (none, :not_found(part))
  }
}

pub fn Browser.close_story(edit self) { @part = none }
