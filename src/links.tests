// These tests run the real main on a simulated machine, with a logbook that's reached by a link.
import file_details
import io
import server/scenarios
import ./meddling { in_a_shell, make_backup }
import ./restart { at_home, first_game, kill, on_a_machine, press, quit, refusal, screen, start }
import ./view { rig_east }

test "a link into a missing folder can't be opened, until the folder is there" with scenarios {
  on_a_machine(() => {
    in_a_shell(() => file_details.make_symlink("gone/logbook", "link"))
    expect refusal("--logbook link").lines() is [line]
      and line.contains("can't be opened")
      and not line.contains("in use")

    in_a_shell(() => {
      expect not io.exists("gone")
      io.make_folders("gone")
    })

    quit(first_game("--logbook link"))
    in_a_shell(() => expect io.exists("gone/logbook"))
  })
}

// The ways in which links can lead a logbook's path into the folder `drive/books`.
type Route = relative | absolute | two_links | linked_folder | linked_folder_above

// Returns the logbook's path.
fn Route.make(self) -> Str {
  in_a_shell(() => {
    if self is :relative | :absolute | :two_links { io.make_folders("in") }
    match self {
      :relative => file_details.make_symlink("../drive/books/log", "in/log")
      :absolute => file_details.make_symlink("/here/drive/books/log", "in/log")
      :two_links => {
        file_details.make_symlink("../between", "in/log")
        file_details.make_symlink("drive/books/log", "between")
      }
      :linked_folder | :linked_folder_above => file_details.make_symlink("drive/books", "in")
    }
  })

  if self is :linked_folder_above { "in/more/log" } else { "in/log" }
}

test "no folder that a link leads into is made at the start, and the game says what's wrong"
    with scenarios {
  on_a_machine(() => {
    path = each(Route.all).make()
    has_mount_point = each(false, true)
    if has_mount_point { in_a_shell(() => io.make_folders("drive")) }
    expect refusal("--logbook {path}").lines() is [line]
      and line.starts_with("highline: the logbook can't be opened")
      and line.ends_with("no such file or folder")

    in_a_shell(() => {
      expect io.exists("drive") == has_mount_point and not io.exists("drive/books")
      io.make_folders("drive/books")
    })

    quit(first_game("--logbook {path}"))
    in_a_shell(() => expect io.list_names("drive/books").size == 1)
  })
}

test "nor is one made during play, and saving goes on once it's back" with scenarios {
  on_a_machine(() => {
    path = each(Route.all).make()
    in_a_shell(() => io.make_folders("drive/books"))
    game = first_game("--logbook {path}")
    in_a_shell(() => io.rename("drive/books", "unplugged"))
    expect press(game, rig_east).contains("Not saved")

    is_the_same = each(true, false)
    in_a_shell(() => {
      expect io.list_names("drive").is_empty()
      if is_the_same {
        io.rename("unplugged", "drive/books")
      } else {
        io.make_folders("drive/books")
      }
    })

    expect not press(game, " ").contains("Not saved")
    kill(game)
    expect screen(start("--logbook {path}")).contains("08:45")
  })
}

test "a link under the home folder is followed, and stays a link" with scenarios {
  on_a_machine(() => {
    _ = make_backup()
    in_a_shell(() => {
      io.make_folders("sync")
      io.rename("backup", "sync/logbook")
      io.make_folders("home/.local/share/highline")
      file_details.make_symlink("/here/sync/logbook", at_home)
    })

    game = start()
    expect screen(game).contains("09:25") and press(game, " ").contains("09:26")
    quit(game)
    in_a_shell(() => expect io.stat_no_follow(at_home)?.kind == :link)
    expect screen(start("--logbook sync/logbook")).contains("09:26")
  })
}
