#!/usr/bin/env python3
"""Sessions are kept in a folder, and later ones list, search, save and compare their blocks."""
import concurrent.futures
import os
import re
import resource
import signal
import subprocess
import time

from helpers.console import Console
from helpers.kept_folder import KEEP, keep_session, keeping, kept_files
from helpers.testing import enter_empty_folder, has_ended, peak_megabytes, run_tests, same, wait_until, write
from helpers.window import PROMPT, Window


def test_comparing_with_earlier_sessions():
    umask = os.umask(0)
    write("n", "3")
    keep_session("seq $(cat n)", "echo hi")
    write("n", "4")
    with keeping() as window:
        window.enter("echo hi", "seq $(cat n)")
        same(window.list(), ["▸ session 1", "▸ #1 echo hi same as #1.2", "▸ #2 seq $(cat n) differs from #1.1"])
        assert "\n+ 4\n" in window.press("d", r"\+1 -0")
        window.type("qq")
        window.exit()
    os.umask(umask)
    assert all(os.stat(path).st_mode & 0o077 == 0 for path in ["k", *kept_files()])

    before = kept_files()
    with Window(columns=100) as window:
        window.enter("echo hi")
        same(window.list(), ["▸ #1 echo hi"])
        window.type("q")
        window.exit()
    assert kept_files() == before

    write("n", "5")
    with keeping() as window:
        window.enter("seq $(cat n)")
        same(window.list(), ["▸ session 1", "▸ session 2", "▸ #1 seq $(cat n) differs from #2.2"])
        window.press("d", r"\A#2\.2 .*\+1 -0")
        window.press("d", r"\A#1\.1 .*\+2 -0")
        window.press("q?hi\r", r"▾ session 2.*\n  ▾ #2\.1 .*\n  ▶ hi\n")
        assert window.save("hi.txt") == "hi\n"


def six_times_seven(window):
    window.enter("python3 -q")
    window.enter("6 * 7", at=">>>")


def test_nested_consoles():
    with keeping() as window:
        six_times_seven(window)
        window.enter("exit()", at=">>>")
        window.exit()
    with keeping() as window:
        window.enter("6 * 7")
        six_times_seven(window)
        same(window.list(at=">>>")[:2], ["▸ session 1", "▸ #1 6 * 7"])
        assert window.rows()[-1] == "  ▸ #3 6 * 7 same as #1.2"
        window.press("[[d", "No earlier run")
        window.type("g")
        assert window.save("all") == "me$ python3 -q\n>>> 6 * 7\n42\n>>> exit()\nme$ exit\nexit\n"


def test_sessions_that_are_killed_or_hung_up():
    with keeping() as window:
        window.enter("sleep 1; echo a")
        six_times_seven(window)
        window.wait_for(r"42\n>>>\Z")
        time.sleep(2)
        os.kill(window.pid(), signal.SIGKILL)
        window.wait_for("exited 137")
    with keeping() as window:
        window.enter("seq 3; sleep 100")
        window.wait_for(r"\n3\Z")
        time.sleep(1)
        pid = window.pid()
    wait_until(lambda: has_ended(pid))
    with keeping() as window:
        six_times_seven(window)
        rows = window.unfold_all(at=">>>")
        same(rows[:-3], [
            "▾ session 1 unfinished",
            "  ▾ #1.1 sleep 1; echo a", "  │ a",
            "  ▾ #1.2 python3 -q unfinished", "    ▾ #1.3 6 * 7", "    │ 42",
            "▾ session 2",
            "  ▾ #2.1 seq 3; sleep 100 unfinished", "  │ 1", "  │ 2", "  │ 3",
        ])
        assert rows[-2] == "  ▾ #2 6 * 7 same as #1.3"
        assert re.search(r"#1\.1 .* 1\.\ds\n", window.screen())
        window.press("[d", "No earlier run")


def test_sessions_at_once():
    with keeping() as first:
        first.wait_for(PROMPT)
        with keeping() as second:
            second.enter("echo b")
            first.enter("echo a")
            time.sleep(2)
            with keeping() as third:
                same(third.unfold_all(), [
                    "▾ session 1 unfinished", "  ▾ #1.1 echo a", "  │ a",
                    "▾ session 2 unfinished", "  ▾ #2.1 echo b", "  │ b",
                ])
            same(first.list(), ["▸ #1 echo a"])

    words = [f"word{letter}" for letter in "abcdefgh"]
    with concurrent.futures.ThreadPoolExecutor(8) as pool:
        list(pool.map(lambda word: keep_session(f"echo {word}"), words))
    with keeping() as window:
        same(window.list()[3:], [f"▸ session {number}" for number in range(4, 12)])
        saved = []
        for number in range(11, 3, -1):
            saved.append(window.save(f"{number}.txt"))
            window.type("k")
        assert sorted(saved) == [f"me$ echo {word}\n{word}\nme$ exit\nexit\n" for word in words]


def test_old_sessions_are_removed_to_make_room():
    def listed(*lines):
        with keeping("--keep-mib 1") as window:
            numbers = [int(row.split()[-1]) for row in window.list()]
            window.type("q")
            window.enter(*lines)
            window.exit()
        return numbers

    listed("echo old")
    write("k/notes.txt", "x" * 2_000_000)
    listed("head -c 3000000 /dev/urandom | base64")
    assert listed() == [1, 2]
    assert listed("head -c 560000 /dev/urandom | base64") == [1, 3]
    for _ in range(2):
        listed("head -c 560000 /dev/urandom | base64")
    assert listed() == [5, 6]
    assert open("k/notes.txt").read() == "x" * 2_000_000


def test_a_hidden_password_and_a_damaged_session():
    for is_cut in False, True:
        enter_empty_folder()
        with keeping() as window:
            window.enter("read -s p")
            wait_until(window.hides_lines)
            window.type("hunter2\r")
            window.enter("seq 100000")
            window.exit()
        assert not any(b"hunter2" in data for data in kept_files().values())
        keep_session("echo fine")
        path, data = max(kept_files().items(), key=lambda item: len(item[1]))
        half = len(data) // 2
        path.write_bytes(data[:half] + (b"" if is_cut else b"x" + data[half + 1:]))
        with keeping() as window:
            window.list()
            window.press("\rj\r", r"#2\.1 echo fine.*\n  │ fine\n")
            if is_cut:
                window.press("g\r", "▾ session 1")
                same(window.rows()[:3], ["▾ session 1 damaged", "  ▸ #1.1 read -s p", "▾ session 2"])
            else:
                window.press("g/seq\r", r"\A#1\.2 ")
            window.press("sout\r", "Failed: session 1 is damaged")
            assert not os.path.exists("out")


def test_large_results():
    with keeping() as window:
        window.enter("seq 5000000")
        window.wait_for(rf"5000000\n{PROMPT}")
        assert peak_megabytes(window.pid()) < 64, peak_megabytes(window.pid())
        window.exit()
    with keeping() as window:
        window.enter("seq 5000000")
        same(window.list(), ["▸ session 1", "▸ #1 seq 5000000 same as #1.1"])
        window.press("d", "no differences")
        window.type("qg\rj")
        assert window.save("out") == subprocess.check_output(["seq", "5000000"], text=True)
        assert peak_megabytes(window.pid()) < 64, peak_megabytes(window.pid())


def test_a_password_is_not_kept_even_if_the_session_is_hung_up_meanwhile():
    with keeping() as window:
        window.enter("read -s p")
        wait_until(window.hides_lines)
        window.type("hunter2\r")
        window.enter("echo ${#p} shown; read -s p")
        window.wait_for("7 shown")
        wait_until(window.hides_lines)
        window.type("hunter2")
        time.sleep(0.1)
        os.kill(window.pid(), signal.SIGHUP)
        window.wait_for("exited 129")
    everything = b"".join(kept_files().values())
    assert b"7 shown" in everything and b"hunter2" not in everything


def test_a_folder_that_cant_be_used():
    write("n", "3")
    console = Console("--keep", "n", "touch", "started")
    console.expect("can't keep sessions in n: ")
    assert console.exit_code() == 1 and os.listdir() == ["n"]


def test_a_console_that_cant_be_started_leaves_no_session():
    assert Console(*KEEP, "./missing").exit_code() == 127
    assert kept_files() == {}


def test_the_console_gets_none_of_the_files():
    console = Console(*KEEP, "--", "ls", "-l", "/proc/self/fd")
    assert console.exit_code() == 0
    assert b"/k" not in console.output.replace(os.getcwd().encode(), b""), console.output


def test_the_session_outlasts_a_refused_write():
    with keeping() as window:
        window.enter("echo early")
        resource.prlimit(window.pid(), resource.RLIMIT_FSIZE, (10_000, 10_000))
        window.enter("seq 10000", "echo late")
        screen = window.browse()
        assert screen.startswith("Keeping has stopped") and "#3 echo late" in screen, screen
        window.type("q")
        window.exit()


def test_which_run_is_the_previous_one_when_a_command_runs_inside_itself():
    def findings(window):
        window.enter_by_keys(*["bash --norc"] * 3, *["exit"] * 3, *["bash --norc"] * 2, *["exit"] * 2)
        window.wait_for_rest(PROMPT)
        return [row.strip()[2:] for row in window.list() if "bash --norc" in row]

    with Window(columns=100) as window:
        same(findings(window), [
            "#1 bash --norc", "#2 bash --norc differs from #3", "#3 bash --norc",
            "#7 bash --norc differs from #1", "#8 bash --norc differs from #2",
        ])
    with keeping() as window:
        same(findings(window), [
            "#1 bash --norc", "#2 bash --norc", "#3 bash --norc differs from #2",
            "#7 bash --norc differs from #1", "#8 bash --norc same as #3",
        ])


def test_with_no_room_only_the_latest_session_is_left():
    for number, listed in (1, []), (2, ["▸ session 1"]), (3, ["▸ session 2"]):
        with keeping("--keep-mib 0") as window:
            window.enter_by_keys(f"echo {number}")
            same(window.list(), [*listed, f"▸ #1 echo {number}"])
            window.type("q")
            window.exit()
    same(sorted(os.listdir("k")), ["session-2.index", "session-2.lines", "session-3.index", "session-3.lines"])


run_tests(globals())
