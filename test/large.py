#!/usr/bin/env python3
"""Has the built program, $PROGRAM, fill a large table on a pseudo-terminal, and checks its export.

Arguments can set the size: large.py SETTINGS VALUES FORBIDDEN_PAIRS
"""
import collections
import csv
import fcntl
import itertools
import json
import os
import pty
import random
import select
import struct
import subprocess
import sys
import termios
import time

setting_count, value_count, forbidden_count = map(int, sys.argv[1:] or (20, 8, 150))
names = [f"S{n}" for n in range(setting_count)]
values = [f"v{n}" for n in range(value_count)]
every_pair = [
    ((a, x), (b, y)) for a, b in itertools.combinations(names, 2) for x in values for y in values
]
forbidden = set(random.Random(1).sample(every_pair, forbidden_count))

os.mkdir("client")
with open("client/table.json", "w") as file:
    settings = [{"name": name, "values": values} for name in names]
    json.dump({"settings": settings, "forbidden": [dict(pair) for pair in sorted(forbidden)]}, file)

keyboard, terminal = pty.openpty()
fcntl.ioctl(terminal, termios.TIOCSWINSZ, struct.pack("4H", 24, 80, 0, 0))
original_mode = termios.tcgetattr(terminal)
program = subprocess.Popen([os.environ["PROGRAM"], "client"], stdin=terminal, stdout=terminal)


def press(keys, expected):
    """Returns what's drawn after the keys, once that includes the expected text."""
    os.write(keyboard, keys)
    drawn = b""
    while expected not in drawn:
        assert select.select([keyboard], [], [], 60)[0], f"it didn't show {expected}: {drawn}"
        drawn += os.read(keyboard, 65536)
    return drawn


def read_export():
    press(b"e", b"Exported")
    with open("client/export.csv", encoding="utf-8-sig", newline="") as file:
        lines = list(csv.reader(file))
    gap = lines.index([])
    return lines[1:gap], [line for line in lines[gap + 2 :] if line != ["none"]]


def check(tests, uncovered):
    held = [set(itertools.combinations(zip(names, test[1:]), 2)) for test in tests]
    counts = collections.Counter(pair for pairs in held for pair in pairs)
    assert not forbidden & counts.keys()
    for test, pairs in zip(tests, held):
        assert int(test[-3]) == sum(counts[pair] == 1 for pair in pairs), test
        assert (test[-2] == "redundant") == (test[-3] == "0"), test
        assert test[-1] == "", test
    listed = [((a, x), (b, y)) for _, a, x, b, y, _ in uncovered]
    assert sorted(listed) == sorted(set(every_pair) - forbidden - counts.keys())


try:
    press(b"", b"quit")
    presses, seconds = 0, 0.0
    while True:
        started = time.monotonic()
        press(b"f" * 50 + b"U", b"Nothing")  # There's nothing to redo, and that marks the end.
        presses, seconds = presses + 50, seconds + time.monotonic() - started
        tests, uncovered = read_export()
        check(tests, uncovered)
        if len(tests) < presses:
            break

    assert all(line[-1] == "impossible" for line in uncovered), uncovered
    print(f"{len(tests)} tests for {len(every_pair)} pairs, {1000 * seconds / presses:.0f} ms a key")
    press(b"q", b"\x1b[?1049l")
    assert program.wait(60) == 0
finally:
    program.kill()

assert termios.tcgetattr(terminal) == original_mode
with open("client/table.json") as file:
    assert len(json.load(file)["rows"]) == len(tests)
