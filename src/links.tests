// These tests run the real main on a simulated machine, with a logbook that's reached by a link.
import file_details
import io
import server/scenarios
import ./helpers/keystrokes { rig_east }
import ./helpers/machine {
  at_home, first_game, in_a_shell, kill, make_backup, on_a_machine, press, quit, refusal, screen,
  start,
}

test "a link into a missing folder can't be opened, until the folder is there" with scenarios {
  on_a_machine(() => {
    in_a_shell(() => file_details.make_symlink("gone/logbook", "link"))
    expect refusal("--logbook link").lines() is [line]
      and line.contains("can't be opened")
      and not line.contains("in use")

    in_a_shell(() => {
      expect not io.exists("gone")
      io.make_folders("gone")
    })

    quit(first_game("--logbook link"))
    in_a_shell(() => expect io.exists("gone/logbook"))
  })
}

// The ways in which links can lead a logbook's path into the folder `drive/books`.
type Route = relative | absolute | two_links | linked_folder | linked_folder_above

// Links the logbook `highline/logbook` under `top`, which is three folders deep.
fn Route.make(self, top: Path) {
  (folder, logbook): (Path, Path) = ("{top}/highline", "{top}/highline/logbook")
  in_a_shell(() => match self {
    :relative => make_link(logbook, to: "../../../../drive/books/logbook")
    :absolute => make_link(logbook, to: "/here/drive/books/logbook")
    :two_links => {
      make_link(logbook, to: "between")
      make_link("{folder}/between", to: "/here/drive/books/logbook")
    }
    :linked_folder => make_link(folder, to: "/here/drive/books")
    :linked_folder_above => make_link(top, to: "/here/drive/books")
  })
}

fn make_link(at: Path, to: Path) {
  io.make_folders(at.parent() else panic("it's in a folder"))
  file_details.make_symlink(to, at)
}

// Tries each route from each place for a logbook, and returns the game's arguments.
fn each_linked_logbook() -> Str {
  (top, arguments) = each<(Path, Str)>(
    ("a/b/c", "--logbook a/b/c/highline/logbook"),
    ("home/.local/share", ""),
    ("home/.local/share", "--logbook home/.local/share/highline/logbook"),
  )

  each(Route.all).make(top)
  arguments
}

test "no folder that a link leads into is made at the start, and the game says what's wrong"
    with scenarios {
  on_a_machine(() => {
    arguments = each_linked_logbook()
    has_mount_point = each(false, true)
    if has_mount_point { in_a_shell(() => io.make_folders("drive")) }
    expect refusal(arguments).lines() is [line]
      and line.starts_with("highline: the logbook can't be opened")
      and line.ends_with("no such file or folder")

    in_a_shell(() => {
      expect io.exists("drive") == has_mount_point and not io.exists("drive/books")
      io.make_folders("drive/books")
    })

    quit(first_game(arguments))
    in_a_shell(() => expect io.list_names("drive/books").size == 1)
  })
}

test "no folder that a link leads into is made during play, and saving goes on once it's back"
    with scenarios {
  on_a_machine(() => {
    arguments = each_linked_logbook()
    in_a_shell(() => io.make_folders("drive/books"))
    game = first_game(arguments)
    in_a_shell(() => io.rename("drive/books", "unplugged"))
    expect press(game, rig_east).contains("Not saved")

    is_the_same = each(true, false)
    in_a_shell(() => {
      expect io.list_names("drive").is_empty()
      if is_the_same {
        io.rename("unplugged", "drive/books")
      } else {
        io.make_folders("drive/books")
      }
    })

    expect not press(game, " ").contains("Not saved")
    kill(game)
    expect screen(start(arguments)).contains("08:45")
  })
}

test "a link under the home folder is followed, and stays a link" with scenarios {
  on_a_machine(() => {
    _ = make_backup()
    in_a_shell(() => {
      io.make_folders("sync")
      io.rename("backup", "sync/logbook")
      io.make_folders("home/.local/share/highline")
      file_details.make_symlink("/here/sync/logbook", at_home)
    })

    game = start()
    expect screen(game).contains("09:25") and press(game, " ").contains("09:26")
    quit(game)
    in_a_shell(() => expect io.stat_no_follow(at_home)?.kind == :link)
    expect screen(start("--logbook sync/logbook")).contains("09:26")
  })
}

test "a link that's removed during play is put back as a plain file, and its own file stays"
    with scenarios {
  on_a_machine(() => {
    in_a_shell(() => {
      io.make_folders("sync")
      file_details.make_symlink("sync/logbook", "link")
    })

    game = first_game("--logbook link")
    _ = press(game, rig_east)
    in_a_shell(() => io.remove("link"))
    _ = press(game, " ")
    quit(game)
    expect not game.terminal_output().contains("Not saved")
    in_a_shell(() => expect io.stat_no_follow("link")?.kind == :file)
    expect screen(start("--logbook link")).contains("08:45")
    expect screen(start("--logbook sync/logbook")).contains("08:44")
  })
}

test "a hard link is in use until the first save, which parts it and keeps the mode"
    with scenarios {
  on_a_machine(() => {
    first = first_game("--logbook a")
    _ = press(first, rig_east)
    quit(first)
    in_a_shell(() => {
      file_details.make_hard_link("a", "b")
      file_details.chmod("a", 0o640)
    })

    game = start("--logbook a")
    expect refusal("--logbook b").contains("in use")
    _ = press(game, " ")
    quit(game)
    in_a_shell(() => expect file_details.metadata("a", follow: false)?.mode == 0o640)
    expect screen(start("--logbook a")).contains("08:45")
    expect screen(start("--logbook b")).contains("08:44")
  })
}
