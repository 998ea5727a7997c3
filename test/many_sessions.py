#!/usr/bin/env python3
"""With 1,000 kept sessions of 100 blocks, and 1 GiB in all, the first prompt still comes soon."""
import struct
import time

from helpers.console import Console, PROMPT_TEXT
from helpers.kept_folder import KEEP
from helpers.keys import HOTKEY
from helpers.testing import peak_megabytes, run_tests

LINES = "".join(f"line {number:03} {'-' * 90}\n" for number in range(106))
P1, P2, P3, P4, P5 = 0x9E3779B185EBCA87, 0xC2B2AE3D27D4EB4F, 0x165667B19E3779F9, 0x85EBCA77C2B2AE63, 0x27D4EB2F165667C5
MASK = 2**64 - 1


def xxh64(data, seed=0):
    def rotate(x, n):
        return ((x & MASK) << n | (x & MASK) >> (64 - n)) & MASK

    def mix(state, word):
        return rotate(state + word * P2, 31) * P1 & MASK

    at = len(data) // 32 * 32
    h = seed + P5
    if at:
        lanes = [seed + P1 + P2, seed + P2, seed, seed - P1]
        for words in struct.iter_unpack("<4Q", data[:at]):
            lanes = list(map(mix, lanes, words))
        h = sum(map(rotate, lanes, [1, 7, 12, 18]))
        for lane in lanes:
            h = (h ^ mix(0, lane)) * P1 + P4
    h += len(data)
    while at + 8 <= len(data):
        h, at = rotate(h ^ mix(0, struct.unpack_from("<Q", data, at)[0]), 27) * P1 + P4, at + 8
    if at + 4 <= len(data):
        h, at = rotate(h ^ struct.unpack_from("<I", data, at)[0] * P1, 23) * P2 + P3, at + 4
    for byte in data[at:]:
        h = rotate(h ^ byte * P5, 11) * P1
    for shift, factor in (33, P2), (29, P3), (32, 1):
        h = (h & MASK ^ (h & MASK) >> shift) * factor
    return h & MASK


def copy_first_session(number):
    """Running them all would take minutes. The copy has its own commands, and a hole for its lines."""
    name = f"session-{number}".encode()
    header, _, records = open("k/session-1.index", "rb").read().partition(b"\n")
    index = header.replace(b"session-1", name) + b"\n"
    checksum, at = xxh64(index), 0
    while at < len(records):
        size, = struct.unpack_from("<Q", records, at)
        payload = records[at + 16:at + 16 + size].replace(b"run 0001", b"run %04d" % number)
        checksum, at = xxh64(payload, checksum), at + 16 + size
        index += struct.pack("<2Q", size, checksum) + payload
    open(f"k/session-{number}.index", "wb").write(index)
    with open("k/session-1.lines", "rb") as first, open(f"k/session-{number}.lines", "wb") as file:
        file.write(first.readline().replace(b"session-1", name))
        file.truncate(file.tell() + 100 * len(LINES))


def test_the_first_prompt_comes_soon():
    open("lines", "w").write(LINES)
    console = Console(*KEEP, "dash")
    console.expect(PROMPT_TEXT)
    for block in range(1, 101):
        console.run(f"cat lines # run 0001 of {block}")
    console.type("\x04")
    assert console.exit_code() == 0
    for number in range(2, 1001):
        copy_first_session(number)

    started = time.monotonic()
    console = Console(*KEEP, "dash")
    console.expect(PROMPT_TEXT)
    seconds = time.monotonic() - started
    print(f"{seconds:.2f} s, {peak_megabytes(console.pid):.0f} MB")
    assert seconds < 3, "it should take about a second at most, even if this machine is busy"
    for number in "0001", "1000":
        console.run(f"cat lines # run {number} of 100")
    console.type(HOTKEY)
    console.expect("same as #1.100")
    console.expect("same as #1000.100")
    console.type("kd")
    console.expect("no differences")
    console.type("qqexit\r")
    assert console.exit_code() == 0


run_tests(globals())
