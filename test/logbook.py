#!/usr/bin/env python3
"""Tries the built program, $PROGRAM, against what only a real disk and real processes show."""
import fcntl
import os
import pty
import re
import resource
import select
import struct
import subprocess
import termios
import threading
import time
from pathlib import Path

PROGRAM = os.environ["PROGRAM"]
HOME = os.path.abspath("home")
LOGBOOK = HOME + "/.local/share/highline/logbook"
RIGHT = "\x1b[C"
RIG_EAST = RIGHT + "\r\r"
REDRAW = "\x0c"

os.mkdir(HOME)
os.environ["HOME"] = HOME
games = []


class Game:
    def __init__(self, *arguments):
        self.keyboard, terminal = pty.openpty()
        fcntl.ioctl(terminal, termios.TIOCSWINSZ, struct.pack("4H", 24, 80, 0, 0))
        self.process = subprocess.Popen(
            [PROGRAM, *arguments], stdin=terminal, stdout=terminal, stderr=terminal
        )
        games.append(self)
        self.first_screen = self.read_until("q quit")

    def read_until(self, expected):
        """Returns the output up to the text. Blanks don't count, since a redraw may skip them."""
        output, text = b"", ""
        while expected.replace(" ", "") not in text:
            assert select.select([self.keyboard], [], [], 40)[0], f"no {expected} in: {text}"
            output += os.read(self.keyboard, 65536)
            text = re.sub(r"\x1b\[[0-9;?]*[A-Za-z]| ", "", output.decode(errors="ignore"))
        return text

    def type_until(self, keys, expected):
        os.write(self.keyboard, (keys + REDRAW).encode())
        return self.read_until(expected)

    def kill(self):
        self.process.kill()
        self.process.wait()


def refusal(*arguments):
    result = subprocess.run([PROGRAM, *arguments], stdin=subprocess.DEVNULL, capture_output=True, text=True, timeout=40)
    assert result.returncode == 1, result
    return result.stderr


def a_kill_loses_nothing_that_was_shown():
    game = Game("--seed", "1")
    game.type_until("\r" + RIG_EAST + RIGHT * 3, "08:47")
    game.type_until("b", "09:32")
    game.kill()

    game = Game()
    assert "09:32" in game.first_screen and "climbback" in game.first_screen
    game.kill()


def a_link_leads_to_the_same_logbook():
    os.symlink(LOGBOOK, "link")
    game = Game("--logbook", "link")
    game.type_until(" ", "09:33")
    assert "in use" in refusal() and os.path.islink("link")
    game.kill()

    game = Game()
    assert "09:33" in game.first_screen
    game.kill()


def a_link_at_home_is_followed_while_its_folder_is_there():
    os.rename(LOGBOOK, "synced")
    os.symlink(os.path.abspath("sync/logbook"), LOGBOOK)
    [line] = refusal().splitlines()
    assert "can't be opened" in line and not os.path.exists("sync")

    os.renames("synced", "sync/logbook")
    game = Game()
    game.type_until(" ", "09:34")
    assert "in use" in refusal("--logbook", "sync/logbook") and os.path.islink(LOGBOOK)
    game.kill()

    game = Game("--logbook", "sync/logbook")
    assert "09:34" in game.first_screen
    game.kill()


def only_a_file_can_be_a_logbook():
    os.mkfifo("pipe")
    for path in ["pipe", "home", "/dev/null"]:
        assert "can't be opened" in refusal("--logbook", path), path


def a_failed_write_is_made_up_for():
    game = Game("--seed", "1", "--logbook", "new/folder/log")
    game.type_until("\r" + RIG_EAST, "08:44")
    limits = resource.prlimit(game.process.pid, resource.RLIMIT_FSIZE)
    resource.prlimit(game.process.pid, resource.RLIMIT_FSIZE, (10, limits[1]))
    game.type_until(RIGHT, "Not saved")
    resource.prlimit(game.process.pid, resource.RLIMIT_FSIZE, limits)
    game.type_until(RIGHT, "08:46")
    game.kill()
    assert os.listdir("new/folder") == ["log"]

    game = Game("--logbook", "new/folder/log")
    assert "08:46" in game.first_screen
    game.kill()


def a_file_that_arrives_in_a_run_of_saves_stays():
    """The names are odd, since a swap has to spell the hidden name that's made from them."""
    for index, name in enumerate(["log", "x" * 255, os.fsdecode(b"caf\xe9")] * 20):
        log, backup = Path(f"race{index}", name), Path("backup")
        backup.write_text("my notes")
        game = Game("--seed", "1", "--logbook", log)
        game.type_until("\r" + RIG_EAST + " ", "08:45")
        os.write(game.keyboard, b" " * 30)
        time.sleep(index / 10000)
        if index % 2:
            backup.rename(log)
        else:
            log.write_text("my notes")
        game.type_until(" ", "Not saved")
        game.kill()
        assert log.read_text() == "my notes"


def no_other_game_gets_in_between_saves():
    """The first game begins a day in each of 500 ranges, while others keep trying to start."""
    game = Game("--seed", "1", "--logbook", "long")
    answers, done = [], threading.Event()

    def knock():
        while not done.is_set():
            answers.append(refusal("--logbook", "long"))

    knocker = threading.Thread(target=knock)
    knocker.start()
    try:
        for count in range(10, 501, 10):
            game.type_until(("ln" + RIG_EAST) * 10 + "l", f"1 of {count}")
        assert knocker.is_alive()
    finally:
        done.set()
        knocker.join()

    assert answers and all("in use" in answer for answer in answers), set(answers)
    game.kill()
    Game("--logbook", "long").type_until("l" + "\x1b[B" * 499, "500 of 500")


try:
    a_kill_loses_nothing_that_was_shown()
    a_link_leads_to_the_same_logbook()
    a_link_at_home_is_followed_while_its_folder_is_there()
    only_a_file_can_be_a_logbook()
    if hasattr(resource, "prlimit"):
        a_failed_write_is_made_up_for()
    a_file_that_arrives_in_a_run_of_saves_stays()
    no_other_game_gets_in_between_saves()
finally:
    for each in games:
        each.kill()
