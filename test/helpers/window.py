"""Runs the built program in tmux, as a real terminal whose screen the scripts can read."""
import os
import re
import subprocess
import termios
import time

from helpers.keys import APPLICATION_DOWN, HOTKEY, ctrl
from helpers.testing import PATIENCE, is_missing, skip_script

BASH = "bash --norc --noprofile"
PROMPT = r"me\$"  # This is a pattern, as is every `at` and `shows`.

HEADING = re.compile(
    r"(?P<indent> *)(?P<label>[▸▾] (#\S+ )?)(?P<title>.*?)(, \d{4}-\d\d-\d\d \d\d:\d\d)? +"
    r"(?P<findings>((same as \S+|differs from \S+|partly kept|full screen)  )*)"
    r"[\d,]+ lines?(?P<state> +(running|unfinished|damaged))?( +\d\S*s)?"
)


class Window:
    def __init__(self, command=BASH, options="", prompt="me$ ", rows=30, columns=80):
        self.size = ["-x", f"{columns}", "-y", f"{rows}"]
        self.line = f"env PS1='{prompt}' TMPDIR=. HOME=. \"$PROGRAM\" {options} -- {command}"

    def __enter__(self):
        if is_missing("tmux"):
            skip_script("tmux isn't installed")
        self.socket = f"tmux-{time.monotonic_ns()}"
        self.tmux("new-session", "-d", *self.size, f"{self.line}; echo exited $?; sleep 99")
        return self

    def __exit__(self, *_):
        self.tmux("kill-server")

    def tmux(self, *arguments, given=None):
        command = ["tmux", "-u", "-f", "/dev/null", "-S", self.socket, *arguments]
        environment = dict(os.environ, LC_ALL="C.UTF-8")
        done = subprocess.run(command, check=True, capture_output=True, env=environment, input=given)
        return done.stdout.decode()

    def screen(self):
        return self.tmux("capture-pane", "-p").rstrip()

    def wait_for(self, pattern):
        deadline = time.time() + PATIENCE
        while not re.search(pattern, screen := self.screen()):
            assert time.time() < deadline, f"no {pattern!r} in:\n{screen}"
            time.sleep(0.02)
        return screen

    def wait_for_rest(self, at):
        """Waits until the last row is that prompt, and nothing more is being printed."""
        while True:
            screen = self.wait_for(rf"(?m)^{at}\Z")
            time.sleep(0.1)
            if self.screen() == screen:
                return

    # Keys

    def type(self, keys):
        """Sends the keys in one write, and doesn't wait."""
        if len(keys) < 1000:
            self.tmux("send-keys", "-H", *(f"{byte:x}" for byte in keys.encode()))
        else:  # That would be too long a command for tmux.
            self.tmux("load-buffer", "-", ";", "paste-buffer", "-dr", given=keys.encode())

    def press(self, keys, shows):
        self.type(keys)
        return self.wait_for(shows)

    def send(self, *strokes, at=None, pause=0.1):
        """Types as a person does, who sees each stroke change the screen or move the cursor."""
        def look():
            return self.tmux("capture-pane", "-p", ";", "display", "-p", "#{cursor_x},#{cursor_y}")

        if at:
            self.wait_for_rest(at)
        for keys in strokes:
            may_show_nothing = keys in ("\t", ctrl("L"), APPLICATION_DOWN)
            before, deadline = look(), time.time() + (1 if may_show_nothing else PATIENCE)
            self.type(keys)
            while look() == before and time.time() < deadline:
                time.sleep(0.02)
            assert may_show_nothing or time.time() < deadline, f"no answer to {keys!r} in:\n{before}"
            time.sleep(pause)

    def enter(self, *lines, at=PROMPT):
        """Types each line at a prompt. Its echo keeps that prompt from matching again."""
        for line in lines:
            self.wait_for(at + r"\Z")
            self.press(line, r"\n?".join(map(re.escape, line[-3:].strip())) + r"\Z")
            self.type("\r")

    def enter_by_keys(self, *lines, at=PROMPT):
        """The same, but a key at a time."""
        for line in lines:
            self.send(*line, "\r", at=at, pause=0.01)

    def exit(self):
        self.enter("exit")
        self.wait_for("exited 0")

    # The browser

    def browse(self, keys="", at=PROMPT):
        self.wait_for(at + r"\Z")
        return self.press(HOTKEY + keys, "q quit")

    def rows(self, titles_only=False):
        """The open browser's rows, without their counts, durations and dates."""
        def shorten(row):
            if not (heading := HEADING.fullmatch(row)):
                return row
            if titles_only:
                return heading["indent"] + heading["title"].replace(" ⏎ ", "\n")
            facts = (heading["findings"] + (heading["state"] or "")).split()
            return " ".join([row[:heading.end("title")], *facts])

        return [shorten(row) for row in self.screen().splitlines()[1:-1] if row]

    def list(self, at=PROMPT):
        """Opens the browser, and returns its rows."""
        self.browse(at=at)
        return self.rows()

    def unfold_all(self, at=PROMPT, titles_only=False):
        """The same, with every block unfolded."""
        self.browse("z", at=at)
        self.wait_for(r"\A[^▸]*\Z")
        return self.rows(titles_only)

    def outline(self, at=PROMPT):
        """The same, with nothing in a heading but its command."""
        return self.unfold_all(at, titles_only=True)

    def save(self, name):
        self.press(f"s{name}\r", f"Saved .* as {name}")
        return open(name).read()

    # The processes

    def pid(self):
        return child_of(int(self.tmux("display", "-p", "#{pane_pid}")))

    def hides_lines(self):
        terminal = os.open(f"/proc/{child_of(self.pid())}/fd/0", os.O_RDONLY | os.O_NOCTTY)
        modes = termios.tcgetattr(terminal)[3]
        os.close(terminal)
        return modes & (termios.ECHO | termios.ICANON) == termios.ICANON


def child_of(pid):
    return int(subprocess.check_output(["pgrep", "-P", f"{pid}"]))
