"""Runs sessions that are kept in the folder k."""
import os
import pathlib
import re
import subprocess
import tempfile
import termios

from helpers.window import Window

PROMPT = r"me\$"
KEEP = ["--keep", "k"]
TOP = os.getcwd()


class Session(Window):
    def __init__(self, options="", keeps=True):
        super().__init__(options=" ".join(KEEP * keeps + [options]), prompt="me$ ", columns=100)

    def run(self, *lines):
        for line in lines:
            self.enter(line, at=PROMPT)

    def exit(self):
        self.run("exit")
        self.wait_for("exited 0")

    def rows(self):
        """The browser's rows, without their counts, durations and dates."""
        rows = [row for row in self.screen().splitlines()[1:-1] if row]
        facts = r"[\d,]+ lines?|[\d.]+m?s$|, \d{4}-\d\d-\d\d \d\d:\d\d"
        return [re.sub(r"(?<=\S) +", " ", re.sub(facts, "", row)).rstrip() for row in rows]

    def press(self, keys, shows):
        self.type(keys)
        return self.wait_for(shows)

    def list(self, at=PROMPT):
        self.browse(at=at)
        return self.rows()

    def unfold_all(self, at=PROMPT):
        self.browse(at=at)
        self.press("z", r"\A[^▸]*\Z")
        return self.rows()

    def save(self, name):
        self.press(f"s{name}\r", f"Saved .* as {name}")
        return open(name).read()

    def pid(self):
        return child_of(int(self.tmux("display", "-p", "#{pane_pid}")))

    def hides_lines(self):
        terminal = os.open(f"/proc/{child_of(self.pid())}/fd/0", os.O_RDONLY | os.O_NOCTTY)
        modes = termios.tcgetattr(terminal)[3]
        os.close(terminal)
        return modes & (termios.ECHO | termios.ICANON) == termios.ICANON


def child_of(pid):
    return int(subprocess.check_output(["pgrep", "-P", f"{pid}"]))


def start_afresh():
    os.chdir(tempfile.mkdtemp(dir=TOP))


def session(*lines):
    with Session() as window:
        window.run(*lines)
        window.exit()


def kept_files():
    return {path: path.read_bytes() for path in pathlib.Path("k").iterdir()}


def assert_nothing_holds(*texts):
    for path, data in kept_files().items():
        assert not [text for text in texts if text.encode() in data], path


def write(name, text):
    pathlib.Path(name).write_text(text)


def has_ended(pid):
    try:
        return "zombie" in open(f"/proc/{pid}/status").read()
    except OSError:
        return True
