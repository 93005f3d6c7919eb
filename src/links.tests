// These tests run the real main on a simulated machine, with a logbook that's reached by a link.
import file_details
import io
import server/scenarios
import ./meddling { in_a_shell }
import ./restart { first_game, on_a_machine, quit, refusal }

test "a link into a missing folder can't be opened, until the folder is there" with scenarios {
  on_a_machine(() => {
    in_a_shell(() => file_details.make_symlink("gone/logbook", "link"))
    expect refusal("--logbook link").lines() is [line]
      and line.contains("can't be opened")
      and not line.contains("in use")

    in_a_shell(() => {
      expect not io.exists("gone")
      io.make_folders("gone")
    })

    quit(first_game("--logbook link"))
    in_a_shell(() => expect io.exists("gone/logbook"))
  })
}
