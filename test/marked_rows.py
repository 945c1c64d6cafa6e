#!/usr/bin/env python3
"""Times the built program, $PROGRAM, on 30 settings of 10 values with 220 marked rows.

It also checks that the export lists each pair that hasn't passed just once.
"""
import csv
import fcntl
import itertools
import json
import os
import pty
import random
import select
import struct
import subprocess
import termios
import time

# Results add about a third to an edit, and a retest should take about a second at most. The rest
# allows for a slow or busy machine.
max_slowdown = 3
max_retest_seconds = 4
max_replace_seconds = 2

rng = random.Random(1)
names = [f"S{n}" for n in range(30)]
values = [f"v{n}" for n in range(10)]
rows = [{name: rng.choice(values) for name in names} for _ in range(220)]
results = [rng.choice(["passed", "passed", "failed"]) for _ in rows]


class Program:
    def __init__(self, folder, saved_rows):
        os.mkdir(folder)
        with open(f"{folder}/table.json", "w") as file:
            settings = [{"name": name, "values": values} for name in names]
            json.dump({"settings": settings, "rows": saved_rows}, file)

        self.keyboard, terminal = pty.openpty()
        fcntl.ioctl(terminal, termios.TIOCSWINSZ, struct.pack("4H", 24, 80, 0, 0))
        command = [os.environ["PROGRAM"], folder]
        self.process = subprocess.Popen(command, stdin=terminal, stdout=terminal)

    def __enter__(self):
        return self

    def __exit__(self, *_):
        self.process.kill()
        self.process.wait()

    def press(self, keys, expected):
        """Returns how many seconds it took to draw the expected text."""
        started = time.monotonic()
        os.write(self.keyboard, keys)
        drawn = b""
        while expected not in drawn:
            assert select.select([self.keyboard], [], [], 60)[0], f"no {expected} in {drawn}"
            drawn += os.read(self.keyboard, 65536)
        return time.monotonic() - started

    def time_an_edit(self):
        """Deletes a row and brings it back, five times over. Another screen marks the end."""
        seconds = self.press(b"du" * 5 + b"1", b"rename")
        self.press(b"3", b"unfill")
        return seconds / 10


with (
    Program("plain", [{"typed": row} for row in rows]) as plain,
    Program("marked", [{"typed": row, "result": r} for row, r in zip(rows, results)]) as marked,
):
    plain.press(b"", b"quit")
    marked.press(b"", b"quit")
    times = [(plain.time_an_edit(), marked.time_an_edit()) for _ in range(5)]
    without_results, with_results = map(min, zip(*times))
    print(f"an edit: {1000 * with_results:.0f} ms, or {1000 * without_results:.0f} with no results")
    assert with_results < max_slowdown * without_results

    marked.press(b"e", b"Exported")
    seconds = marked.press(b"5\r", b"Added")
    print(f"a retest: {1000 * seconds:.0f} ms")
    assert seconds < max_retest_seconds

    # A replacement is one edit, however many rows it changes.
    for name, program in ("plain", plain), ("marked", marked):
        program.press(b"1\x1b[Bm", b"closes")
        seconds = program.press(b"\r", b"Replaced")
        print(f"a replacement in {name} rows: {1000 * seconds:.0f} ms")
        assert seconds < max_replace_seconds

with open("marked/export.csv", encoding="utf-8-sig", newline="") as file:
    tests, uncovered, unpassed = [
        list(lines)[1:] for is_table, lines in itertools.groupby(csv.reader(file), bool) if is_table
    ]

held = {"passed": set(), "failed": set()}
for row, result in zip(rows, results):
    held[result].update(itertools.combinations(row.items(), 2))
every_pair = {
    ((a, x), (b, y)) for a, b in itertools.combinations(names, 2) for x in values for y in values
}

assert [test[-1] for test in tests] == results
listed = [(((a, x), (b, y)), note) for _, a, x, b, y, note in uncovered + unpassed]
assert sorted(listed) == sorted(
    (pair, "suspect" if pair in held["failed"] else "") for pair in every_pair - held["passed"]
)
