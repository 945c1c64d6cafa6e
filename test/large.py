#!/usr/bin/env python3
"""Has the built program, $PROGRAM, fill a large table on a pseudo-terminal, and checks its export.

Arguments can set the size: large.py SETTINGS VALUES FORBIDDEN_PAIRS
"""
import collections
import csv
import itertools
import random
import sys
import termios

from terminal import Program, leave_full_screen, settings_of

setting_count, value_count, forbidden_count = map(int, sys.argv[1:] or (20, 8, 150))
names = [f"S{n}" for n in range(setting_count)]
values = [f"v{n}" for n in range(value_count)]
every_pair = [
    ((a, x), (b, y)) for a, b in itertools.combinations(names, 2) for x in values for y in values
]
forbidden = set(random.Random(1).sample(every_pair, forbidden_count))
table = {
    "settings": settings_of(names, values),
    "forbidden": [dict(pair) for pair in sorted(forbidden)],
}


def read_export(program):
    program.press(b"e", b"Exported", max_seconds=60)
    lines = list(csv.reader(program.exported().splitlines()))
    gap = lines.index([])
    return lines[1:gap], [line for line in lines[gap + 2 :] if line != ["none"]]


def check(tests, uncovered):
    held = [set(itertools.combinations(zip(names, test[1:]), 2)) for test in tests]
    counts = collections.Counter(pair for pairs in held for pair in pairs)
    assert not forbidden & counts.keys()
    for test, pairs in zip(tests, held):
        assert int(test[-3]) == sum(counts[pair] == 1 for pair in pairs), test
        assert (test[-2] == "redundant") == (test[-3] == "0"), test
        assert test[-1] == "", test
    listed = [((a, x), (b, y)) for _, a, x, b, y, _ in uncovered]
    assert sorted(listed) == sorted(set(every_pair) - forbidden - counts.keys())


with Program(table) as program:
    presses, seconds = 0, 0.0
    while True:
        # There's nothing to redo, and that marks the end.
        seconds += program.press(b"f" * 50 + b"U", b"Nothing", max_seconds=60)
        presses += 50
        tests, uncovered = read_export(program)
        check(tests, uncovered)
        if len(tests) < presses:
            break

    assert all(line[-1] == "impossible" for line in uncovered), uncovered
    print(f"{len(tests)} tests for {len(every_pair)} pairs, {1000 * seconds / presses:.0f} ms a key")
    program.press(b"q", leave_full_screen)
    assert program.process.wait(60) == 0
    assert termios.tcgetattr(program.terminal) == program.original_mode
    assert len(program.saved_rows()) == len(tests)
