"""Runs the built program on a real pseudo-terminal, where the scripts see the very bytes."""
import fcntl
import os
import pty
import select
import struct
import termios
import time

from helpers.testing import PATIENCE

PROMPT_TEXT = "me$ "


class Console:
    def __init__(self, *arguments, **variables):
        environment = dict(os.environ, TERM="xterm", PS1=PROMPT_TEXT, TMPDIR=os.getcwd(), **variables)
        self.pid, self.master = pty.fork()
        if self.pid == 0:
            os.execve(os.environ["PROGRAM"], ["blocks", *arguments], environment)
        self.output = bytearray()
        self.position = 0

    def type(self, keys):
        keys = keys.encode() if isinstance(keys, str) else keys
        os.set_blocking(self.master, False)
        while keys:
            readable, writable, _ = select.select([self.master], [self.master], [], PATIENCE)
            assert readable or writable, "the relay takes no more keys"
            if readable:
                self.read(0)
            if writable:
                keys = keys[os.write(self.master, keys[:1024]):]

    def read(self, wait):
        """Returns false once the terminal has closed."""
        if select.select([self.master], [], [], wait)[0]:
            try:
                self.output += os.read(self.master, 1 << 16)
            except BlockingIOError:
                pass
            except OSError:
                return False
        return True

    def expect(self, text):
        """Waits for the text, and returns what came between the last expected text and it."""
        text = text.encode() if isinstance(text, str) else text
        deadline, searched = time.time() + PATIENCE, self.position
        while (found := self.output.find(text, searched)) < 0:
            searched = max(searched, len(self.output) - len(text))
            assert time.time() < deadline and self.read(0.1), (text, self.output[-600:])
        before = bytes(self.output[self.position:found])
        self.position = found + len(text)
        return before

    def run(self, keys):
        """Enters a line, and waits for the next prompt."""
        self.type(keys + "\r")
        self.expect(PROMPT_TEXT)

    def resize(self, columns, rows):
        fcntl.ioctl(self.master, termios.TIOCSWINSZ, struct.pack("4H", rows, columns, 0, 0))

    def exit_code(self):
        deadline = time.time() + PATIENCE
        while self.read(0.1):
            assert time.time() < deadline, self.output[-600:]
        return os.waitstatus_to_exitcode(os.waitpid(self.pid, 0)[1])
