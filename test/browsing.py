#!/usr/bin/env python3
"""Browsing never sends keys to the child, or loses its output."""
import os
import random
import re
import signal
import time

from helpers.console import Console, PROMPT_TEXT
from helpers.keys import HOTKEY, UP, bracketed_paste, ctrl
from helpers.testing import run_tests, same, wait_until, write
from helpers.window import PROMPT, Window

LEAVE_BROWSER = b"\x1b[?1049l"


def test_the_example_in_the_readme():
    with Window() as window:
        window.enter("n=3", "seq $n", "n=4", "seq $n", "python3 -q")
        window.enter("6 * 7", "exit()", at=">>>")
        same(window.list(), [
            "▸ #1 n=3", "▸ #2 seq $n", "▸ #3 n=4", "▸ #4 seq $n differs from #2",
            "▾ #5 python3 -q", "  ▸ #6 6 * 7", "  ▸ #7 exit()",
        ])
        window.press("z?seq\rd", r"\A#2 \(.*\) → #4 \(.*\), \+1 -0: seq \$n")
        same(window.rows(), ["  1", "  2", "  3", "+ 4"])
        window.press("qs\r", "Saved #4 as block-4.txt")
        assert open("block-4.txt").read() == "1\n2\n3\n4\n"
        window.type("q")
        window.exit()


def test_keys_stay_in_the_browser():
    console = Console("--key", "g", "--", "sh", "-c", "stty raw -echo; echo ready; head -c 4 >keys")
    console.expect("ready")
    console.type("a\x1d\x07")
    console.expect("q quit")
    console.type("jk\r\x03\x1a\x04" + UP + bracketed_paste("q rm\n") + "\x07bc")
    assert console.exit_code() == 0
    assert open("keys", "rb").read() == b"a\x1dbc"


def test_a_hotkey_that_arrives_in_parts():
    script = r"stty raw -echo; printf '\033[>1uready'; head -c 4 >keys"
    console = Console("--", "sh", "-c", script)
    console.expect("ready")
    console.type("a\x1b[93;")
    time.sleep(0.01)
    console.type("5u")
    console.expect("q quit")
    console.type("qok\x1b")  # Nothing follows Esc, which still has to arrive.
    assert console.exit_code() == 0
    assert open("keys", "rb").read() == b"aok\x1b"


def test_output_is_held_while_keys_are_pressed_and_the_child_exits():
    noise = random.Random(3).randbytes(5_000_000)
    with open("noise", "wb") as file:
        file.write(noise)
    console = Console("--", "sh", "-c", "stty raw; echo ready; until [ -e go ]; do sleep .05; done; cat noise; exit 5")
    console.expect("ready")
    console.type(HOTKEY)
    console.expect("q quit")
    write("go")
    console.type("zjkGg\r" * 200)
    console.expect("exited")
    console.type("q")
    assert console.exit_code() == 5
    assert console.output.endswith(b"\x1b[?7h" + noise)


def test_a_signal_closes_the_browser_and_shows_what_was_held():
    script = "echo ready; until [ -e now ]; do sleep .05; done; echo held; sleep 60"
    console = Console("--", "sh", "-c", script)
    console.expect("ready")
    console.type(HOTKEY)
    console.expect("q quit")
    write("now")
    console.expect("2 lines")
    os.kill(console.pid, signal.SIGTERM)
    console.expect(LEAVE_BROWSER)
    console.expect("held")
    assert console.exit_code() == 143


def test_the_screen_comes_back():
    with open("full.sh", "w") as script:
        script.write(r"printf '\033[?1049h\033[5;9H\033[31mfull\033[9;3H'; read x; printf '\033[?1049l'")
    with Window() as window:
        look = lambda: window.tmux("capture-pane", "-pe", ";", "display", "-p", "#{cursor_x},#{cursor_y}")
        window.enter("seq 3")
        window.wait_for(r"\n3\nme\$\Z")
        for command, shown in ("sh full.sh", r"me\$ sh full.sh"), ("\r", r" full"):
            window.type(command)
            window.wait_for(shown + r"\Z")
            before = look()
            window.browse("z", at=shown)
            window.type("q")
            wait_until(lambda: look() == before)
        window.type("\r")
        window.wait_for(r"3\nme\$ sh full.sh\nme\$\Z")


def test_a_saved_cursor_survives():
    for start in r"\033[?1049h\033[H", "":
        for save, restore in (r"\0337", r"\0338"), (r"\033[s", r"\033[u"):
            with open("steps.sh", "w") as script:
                script.write(f"printf '{start}step: {save}'\n"
                             f"for i in 20 40; do printf '{restore}%s%%' $i; read -s x; done")
            with Window() as window:
                window.enter("bash steps.sh")
                window.browse(at="20%")
                window.type("q\r")
                screen = window.wait_for("40%")
                assert screen == ("" if start else "me$ bash steps.sh\n") + "step: 40%", screen
                if not start:
                    window.type("\r")
                    same(window.outline(), ["bash steps.sh", "│ step: 40%"])


def test_tmux_ends_up_as_if_there_had_been_no_browsing():
    def screen_after(output, rest, keys):
        with open("draw.sh", "w") as script:
            script.write(rf"stty -echo; printf '{output}'; read x; printf '{rest}\017\033(B.'; sleep 99")
        with Window("sh draw.sh") as window:
            window.wait_for("ab")
            window.type(keys + "\r")
            window.wait_for(r"\.")
            screen = window.tmux("capture-pane", "-pe")
            return re.sub("\x0e(.*?)\x0f", lambda shifted: shifted[1].replace("q", "─"), screen)

    for start in "", r"\033[?1049h\033[H":
        for output, rest in [
            ("ab" + "y" * 78, "z"),  # The cursor is past the row's end.
            (r"ab\033(0", "qq"),
            (r"\033)0ab\016", "qq"),
            (r"top\033[3;9r\033[?6h\033[2;2Hab", r"cd\033[Hef"),
        ]:
            browsed, plain = (screen_after(start + output, rest, keys) for keys in ("\x1dq", ""))
            assert browsed == plain, (browsed, plain)


def write_interrupted(start, count, end):
    """Returns a script that pauses in a sequence until it's told to go on."""
    for name in "paused", "resume":
        if os.path.exists(name):
            os.remove(name)
    with open("long.sh", "w") as script:
        script.write(rf"""printf '{start}'; head -c {count} /dev/zero | tr '\0' A; sleep .3; touch paused
            until [ -e resume ]; do sleep .05; done; printf 'BBBB{end}done\n'""")
    return "sh long.sh"


def test_a_clipboard_write_arrives_whole_or_if_it_is_too_long_not_at_all():
    for count in 6000, 4_000_000, (8 << 20) - len("\033]52;c;BBBB\a"), 9 << 20:
        console = Console("--", "dash")
        console.expect(PROMPT_TEXT)
        console.type(write_interrupted(r"\033]52;c;", count, r"\007") + "\r")
        console.expect(b"A" * count)
        console.type(HOTKEY)
        console.expect("q quit")
        write("resume")
        console.expect("1 line")
        console.type("s\r")
        console.expect("Saved")
        console.type("qexit\r")
        assert console.exit_code() == 0
        writes = re.findall(rb"\x1b\]52;c;([^\a\x18\x1b]*)(?:\a|\x1b\\)", console.output)
        assert writes == [b"A" * count + b"BBBB"] * (count < 8 << 20), [len(text) for text in writes]
        assert count < 8 << 20 or b"\x1b]!!!BBBB\adone" in console.output
        assert open("block-1.txt").read() == "done\n"
        os.remove("block-1.txt")


def test_tmux_acts_once_on_an_interrupted_sequence():
    for start, end, buffers in (r"\033]52;c;", r"\007", "4503\n"), (r"\033Pq", r"\033\\", ""):
        with Window() as window:
            window.tmux("set", "-g", "set-clipboard", "on")
            window.enter(write_interrupted(start, 6000, end))
            wait_until(lambda: os.path.exists("paused"))
            window.browse(at=r"long\.sh")
            write("resume")
            window.wait_for("1 line")
            window.type("q")
            assert window.wait_for(r"done\nme\$") == "me$ sh long.sh\ndone\nme$"
            assert window.tmux("list-buffers", "-F", "#{buffer_size}") == buffers


def test_another_hotkey_and_a_folder_for_saved_blocks():
    os.mkdir("out")
    with Window(options="--key g --save-to out", columns=100) as window:
        window.enter_by_keys("seq 2")
        window.send(ctrl("G"), "s", "\r", at=PROMPT)
        window.wait_for("Saved")
        window.press("s\r", "it already exists")
        window.press("s../x\r", "the name has to be inside the save folder")
        assert open("out/block-1.txt").read() == "1\n2\n"
        assert sorted(os.listdir()) == ["out", window.socket] and os.listdir("out") == ["block-1.txt"]
        window.type("q")
        window.enter_by_keys("head -c 2 | od -An -tx1")
        time.sleep(0.3)
        window.send(HOTKEY, "\r")
        window.send(ctrl("G"), at=PROMPT)
        window.press("z", r"\A[^▸]*\Z")
        same(window.rows()[-3:], ["▾ #2 head -c 2 | od -An -tx1", "│ ^]", "│  1d 0a"])


def test_the_browser_outlasts_the_console():
    with Window(columns=100) as window:
        window.enter_by_keys("sleep 1; echo bye; exit 3")
        window.press(HOTKEY + "z", r"\AThe console has exited")
        same(window.rows(), ["▾ #1 sleep 1; echo bye; exit 3", "│ bye", "│ exit"])
        assert window.press("q", "exited 3") == "me$ sleep 1; echo bye; exit 3\nbye\nexit\nexited 3"


run_tests(globals())
