"""Runs a script's tests, and has what any of them may need."""
import os
import pathlib
import shutil
import sys
import tempfile
import time

PATIENCE = 30
TOP = os.getcwd()


def run_tests(names):
    """Each test starts in an empty folder."""
    for name, test in list(names.items()):
        if name.startswith("test_"):
            print(name, flush=True)
            enter_empty_folder()
            test()


def enter_empty_folder():
    os.chdir(tempfile.mkdtemp(dir=TOP))


def skip_script(reason):
    write(os.environ["SKIP_FILE"], reason)
    sys.exit(0)


def is_missing(program):
    if not shutil.which(program):
        print(f"{program} isn't installed")
        return True
    return False


def same(actual, expected):
    assert actual == expected, "\n" + "\n".join(actual)


def wait_until(condition):
    deadline = time.time() + PATIENCE
    while not condition():
        assert time.time() < deadline, "timed out"
        time.sleep(0.02)


def write(name, text=""):
    pathlib.Path(name).write_text(text)


def has_ended(pid):
    try:
        return "zombie" in open(f"/proc/{pid}/status").read()
    except OSError:
        return True


def peak_megabytes(pid):
    return int(open(f"/proc/{pid}/status").read().split("VmHWM:")[1].split()[0]) / 1000
