#!/usr/bin/env python3
"""Sessions are kept in a folder, and later ones list, search, save and compare their blocks."""
import os
import pathlib
import resource
import subprocess
import tempfile
import termios

from console import Console, run_tests, wait_until
from window import Window

PROMPT = r"me\$"
KEEP = ["--keep", "k"]
TOP = os.getcwd()


class Session(Window):
    def __init__(self, options="", keeps=True):
        super().__init__(options=" ".join(KEEP * keeps + [options]), prompt="me$ ", columns=100)

    def run(self, *lines):
        for line in lines:
            self.enter(line, at=PROMPT)

    def exit(self):
        self.run("exit")
        self.wait_for("exited 0")

    def pid(self):
        return child_of(int(self.tmux("display", "-p", "#{pane_pid}")))

    def hides_lines(self):
        terminal = os.open(f"/proc/{child_of(self.pid())}/fd/0", os.O_RDONLY | os.O_NOCTTY)
        modes = termios.tcgetattr(terminal)[3]
        os.close(terminal)
        return modes & (termios.ECHO | termios.ICANON) == termios.ICANON


def child_of(pid):
    return int(subprocess.check_output(["pgrep", "-P", f"{pid}"]))


def start_afresh():
    os.chdir(tempfile.mkdtemp(dir=TOP))


def session(*lines, options=""):
    with Session(options) as window:
        window.run(*lines)
        window.exit()


def kept_files():
    return {path: path.read_bytes() for path in pathlib.Path("k").iterdir()}


def test_what_is_kept_is_private():
    start_afresh()
    umask = os.umask(0)
    with Session() as window:
        window.run("read -s p")
        wait_until(window.hides_lines)
        window.type("hunter2\r")
        window.run("echo ${#p} shown")
        window.exit()
    os.umask(umask)
    everything = b"".join(kept_files().values())
    assert b"7 shown" in everything and b"hunter2" not in everything
    assert all(os.stat(path).st_mode & 0o077 == 0 for path in ["k", *kept_files()])


def test_a_folder_that_cant_be_used():
    start_afresh()
    open("n", "w").write("3\n")
    console = Console(KEEP[0], "n", "touch", "started")
    console.expect("can't keep sessions in n: ")
    assert console.exit_code() == 1 and os.listdir() == ["n"]


def test_a_console_that_cant_be_started_leaves_no_session():
    start_afresh()
    assert Console(*KEEP, "./missing").exit_code() == 127
    assert kept_files() == {}


def test_the_console_gets_none_of_the_files():
    start_afresh()
    console = Console(*KEEP, "--", "ls", "-l", "/proc/self/fd")
    assert console.exit_code() == 0
    assert b"/k" not in console.output.replace(os.getcwd().encode(), b""), console.output


def test_the_session_outlasts_a_refused_write():
    start_afresh()
    with Session() as window:
        window.run("echo early")
        resource.prlimit(window.pid(), resource.RLIMIT_FSIZE, (10_000, 10_000))
        window.run("seq 10000", "echo late")
        screen = window.browse(at=PROMPT)
        assert screen.startswith("Keeping has stopped") and "#3 echo late" in screen, screen
        window.type("q")
        window.exit()


run_tests(globals())
