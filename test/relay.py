#!/usr/bin/env python3
"""Outside the browser, the console behaves as it would without the relay."""
import os
import random
import signal
import subprocess
import termios
import time

from helpers.console import Console
from helpers.testing import run_tests, wait_until


def test_exit_codes():
    assert Console("--", "sh", "-c", "exit 7").exit_code() == 7
    assert Console("--", "sh", "-c", "kill -9 $$").exit_code() == 137
    assert Console("no-such-program").exit_code() == 127


def test_needs_a_terminal():
    result = subprocess.run([os.environ["PROGRAM"]], stdin=subprocess.DEVNULL, capture_output=True)
    assert result.returncode == 2 and b"terminal" in result.stderr


def test_runs_the_users_shell():
    console = Console(SHELL="/bin/dash")
    console.type("echo running $0; exit\r")
    console.expect("running /bin/dash")
    assert console.exit_code() == 0


def test_the_console_inherits_open_files():
    reader, writer = os.pipe()
    os.write(writer, b"PS1='from a pipe$ '\n")
    os.close(writer)
    os.set_inheritable(reader, True)
    console = Console("--", "bash", "--rcfile", f"/dev/fd/{reader}", HOME=os.getcwd())
    os.close(reader)
    console.type("exit\r")
    console.expect("from a pipe$ ")
    assert console.exit_code() == 0


def test_any_output_passes_unchanged():
    noise = random.Random(1).randbytes(2_000_000)
    with open("noise", "wb") as file:
        file.write(noise)
    console = Console("--", "sh", "-c", "stty raw; cat noise")
    assert console.exit_code() == 0
    assert console.output == noise


def test_a_large_paste_passes_while_the_child_prints():
    keys = bytes(byte for byte in random.Random(2).randbytes(500_000) if byte != 0x1D)
    console = Console("--", "sh", "-c", f"stty raw -echo; echo ready; head -c {len(keys)}")
    console.expect("ready\n")
    console.type(keys)
    assert console.exit_code() == 0
    assert console.output[console.position:] == keys


def test_resizing():
    console = Console("--", "sh", "-c", "trap 'stty size; exit' WINCH; echo ready; while sleep .05; do :; done")
    console.expect("ready")
    console.resize(101, 33)
    console.expect("33 101")
    assert console.exit_code() == 0


def test_a_signal_hangs_up_the_child_and_restores_the_terminal():
    console = Console("--", "sh", "-c", "trap 'touch hung-up; exit' HUP; echo ready; while :; do sleep .05; done")
    console.expect("ready")
    os.kill(console.pid, signal.SIGTERM)
    assert console.exit_code() == 143
    assert os.path.exists("hung-up")
    assert termios.tcgetattr(console.master)[3] & termios.ICANON


def test_closing_the_window_hangs_up_the_child():
    console = Console("--", "sh", "-c", "trap 'touch closed; exit' HUP; echo ready; while :; do sleep .05; done")
    console.expect("ready")
    os.close(console.master)
    wait_until(lambda: os.path.exists("closed"))
    os.waitpid(console.pid, 0)


def test_a_noisy_leftover_job_does_not_keep_the_relay_running():
    assert Console("--", "sh", "-c", "trap '' HUP; timeout 20 yes & sleep .1").exit_code() == 0


def test_a_stopped_child_does_not_make_the_relay_spin():
    console = Console("--", "sh", "-c", "echo $$ ready; kill -STOP $$")
    child = int(console.expect("ready"))
    time.sleep(1)
    ticks = open(f"/proc/{console.pid}/stat").read().split()[13:15]
    assert sum(map(int, ticks)) < 20, ticks
    os.kill(child, signal.SIGCONT)
    assert console.exit_code() == 0


def test_a_child_can_close_its_terminal_and_open_it_again():
    console = Console("--", "sh", "-c", "exec <&- >&- 2>&-; sleep .3; echo back >/dev/tty; sleep 99")
    console.expect("back")
    os.kill(console.pid, signal.SIGHUP)
    assert console.exit_code() == 129


run_tests(globals())
