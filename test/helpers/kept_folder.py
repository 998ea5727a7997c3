"""Runs sessions that are kept in the folder k, and looks at what they leave there."""
import pathlib

from helpers.testing import enter_empty_folder, write
from helpers.window import Window

KEEP = ["--keep", "k"]


def keeping(options=""):
    return Window(options=" ".join([*KEEP, options]), columns=100)


def leaving_out(text="TOKEN"):
    """Starts in a new folder, where the file s has the secret "sesame"."""
    enter_empty_folder()
    write("s", "sesame\n")
    return keeping(f"--dont-keep {text}")


def keep_session(*lines):
    with keeping() as window:
        window.enter(*lines)
        window.exit()


def listed_later():
    """The rows that a new session has for the first one's blocks."""
    with keeping() as window:
        return [row[2:] for row in window.unfold_all()[1:]]


def kept_files():
    return {path: path.read_bytes() for path in pathlib.Path("k").iterdir()}


def assert_nothing_holds(*texts):
    for path, data in kept_files().items():
        assert not [text for text in texts if text.encode() in data], path
