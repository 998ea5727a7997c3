"""Runs the built program in tmux, as a real terminal whose screen the scripts can read."""
import os
import re
import shutil
import subprocess
import sys
import time

from helpers.console import PATIENCE

BASH = "bash --norc --noprofile"

if not shutil.which("tmux"):
    with open(os.environ["SKIP_FILE"], "w") as reason:
        reason.write("tmux isn't installed")
    sys.exit(0)


class Window:
    def __init__(self, command=BASH, options="", prompt="outer$ ", rows=30, columns=80):
        self.size = ["-x", f"{columns}", "-y", f"{rows}"]
        self.line = f"env PS1='{prompt}' TMPDIR=. HOME=. \"$PROGRAM\" {options} -- {command}"

    def __enter__(self):
        self.socket = f"tmux-{time.monotonic_ns()}"
        self.tmux("new-session", "-d", *self.size, f"{self.line}; echo exited $?; sleep 99")
        return self

    def __exit__(self, *_):
        self.tmux("kill-server")

    def tmux(self, *arguments):
        command = ["tmux", "-u", "-f", "/dev/null", "-S", self.socket, *arguments]
        environment = dict(os.environ, LC_ALL="C.UTF-8")
        return subprocess.run(command, check=True, capture_output=True, env=environment).stdout.decode()

    def screen(self):
        return self.tmux("capture-pane", "-p").rstrip()

    def wait_for(self, pattern):
        deadline = time.time() + PATIENCE
        while not re.search(pattern, screen := self.screen()):
            assert time.time() < deadline, f"no {pattern!r} in:\n{screen}"
            time.sleep(0.02)
        return screen

    def type(self, keys):
        self.tmux("send-keys", "-H", *(f"{byte:x}" for byte in keys.encode()))

    def enter(self, line, at=r"outer\$"):
        """Waits for the prompt, and types a line. Its echo keeps the prompt from matching again."""
        self.wait_for(at + r"\Z")
        self.type(line)
        self.wait_for(r"\n?".join(map(re.escape, line[-3:].strip())) + r"\Z")
        self.type("\r")

    def browse(self, keys="", at=r"outer\$"):
        self.wait_for(at + r"\Z")
        self.type("\x1d" + keys)
        return self.wait_for("q quit")

    def outline(self, at=r"outer\$"):
        """Opens the browser with all blocks unfolded, and returns its rows without their facts."""
        rows = self.browse("z", at=at)
        rows = self.wait_for(r"\A[^▸]*\Z").splitlines()[1:-1]
        return [re.sub(r"(?<=\S)  +(same|differs|full|\d).*|▾ #\d+ ", "", row) for row in rows if row]


def same(actual, expected):
    assert actual == expected, "\n" + "\n".join(actual)
