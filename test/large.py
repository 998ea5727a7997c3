#!/usr/bin/env python3
"""Oversized results spill to disk, and can still be searched, compared and saved."""
import filecmp
import os
import subprocess

from helpers.console import Console, PROMPT_TEXT
from helpers.keys import HOTKEY
from helpers.testing import peak_megabytes, run_tests

LINES = int(os.environ.get("LINES_TO_PRINT", 1_000_000))


def test_two_long_results():
    subprocess.run(f"seq -f 'line %.0f {'-' * 80}' {LINES} >lines", shell=True, check=True)
    os.mkdir("saved")
    console = Console("--save-to", "saved", "dash")
    console.expect(PROMPT_TEXT)
    console.run("cat lines")
    subprocess.run("sed -i 's/^line 777777 /changed /' lines", shell=True, check=True)
    console.run("cat lines")
    assert peak_megabytes(console.pid) < 40, peak_megabytes(console.pid)

    console.type(HOTKEY)
    console.expect("differs from #1")
    console.type("d")
    console.expect("+1 -1")
    console.type("q?line 777777 \r")
    console.expect("line 777778 ")
    console.type("]s\r")
    console.expect("Saved")
    assert filecmp.cmp("lines", "saved/block-2.txt", shallow=False)
    assert peak_megabytes(console.pid) < 80, peak_megabytes(console.pid)
    console.type("qexit\r")
    assert console.exit_code() == 0
    assert sorted(os.listdir()) == ["lines", "saved"], "a spill file was left behind"


def test_one_huge_line():
    with open("line", "w") as file:
        file.write("é0123456\t" * 3_000_000 + "\n")
    console = Console("dash")
    console.expect(PROMPT_TEXT)
    console.run("cat line")
    console.type("\x1ds\r")
    console.expect("Saved")
    assert filecmp.cmp("line", "block-1.txt", shallow=False)
    assert peak_megabytes(console.pid) < 40, peak_megabytes(console.pid)
    console.type("qexit\r")
    assert console.exit_code() == 0


def test_many_frames_of_progress():
    with open("frames", "w") as file:
        file.write("\n" * 20)
        for frame in range(50_000):
            file.write("\033[20A" + "".join(f"\033[Kpart {row}: {frame}\n" for row in range(20)))
    os.mkdir("last")
    console = Console("--save-to", "last", "dash")
    console.expect(PROMPT_TEXT)
    console.run("cat frames")
    console.type("\x1ds\r")
    console.expect("Saved")
    assert open("last/block-1.txt").read() == "".join(f"part {row}: 49999\n" for row in range(20))
    assert peak_megabytes(console.pid) < 40, peak_megabytes(console.pid)
    console.type("qexit\r")
    assert console.exit_code() == 0


def test_a_flood_that_follows_a_consoles_exit():
    os.mkdir("flood")
    console = Console("--save-to", "flood", "dash")
    console.expect(PROMPT_TEXT)
    console.type("PS1='inner$ ' dash; seq 3000000\r")
    console.expect("\ninner$ ")
    console.run("exit")
    console.type("\x1d?exit\rs\r")
    console.expect("Saved")

    # What's read before the exit is noticed can't be told from the console's last words.
    assert os.path.getsize("flood/block-2.txt") < 200_000, os.path.getsize("flood/block-2.txt")
    console.type("qexit\r")
    assert console.exit_code() == 0


run_tests(globals())
