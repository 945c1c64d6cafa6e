#!/usr/bin/env python3
"""Times the built program, $PROGRAM, on 30 settings of 10 values with 220 marked rows.

It also checks that the export lists each pair that hasn't passed just once.
"""
import csv
import itertools
import random

from terminal import Program, down, settings_of

# Results add about a third to an edit, and a retest should take about a second at most. The rest
# allows for a slow or busy machine.
max_slowdown = 3
max_retest_seconds = 4
max_replace_seconds = 2

rng = random.Random(1)
names = [f"S{n}" for n in range(30)]
values = [f"v{n}" for n in range(10)]
rows = [{name: rng.choice(values) for name in names} for _ in range(220)]
results = [rng.choice(["passed", "passed", "failed"]) for _ in rows]


def table_of(saved_rows):
    return {"settings": settings_of(names, values), "rows": saved_rows}


def time_an_edit(program):
    """Deletes a row and brings it back, five times over. Another screen marks the end."""
    seconds = program.press(b"du" * 5 + b"1", b"rename")
    program.press(b"3", b"unfill")
    return seconds / 10


with (
    Program(table_of([{"typed": row} for row in rows])) as plain,
    Program(table_of([{"typed": row, "result": r} for row, r in zip(rows, results)])) as marked,
):
    times = [(time_an_edit(plain), time_an_edit(marked)) for _ in range(5)]
    without_results, with_results = map(min, zip(*times))
    print(f"an edit: {1000 * with_results:.0f} ms, or {1000 * without_results:.0f} with no results")
    assert with_results < max_slowdown * without_results

    marked.press(b"e", b"Exported")
    seconds = marked.press(b"5\r", b"Added")
    print(f"a retest: {1000 * seconds:.0f} ms")
    assert seconds < max_retest_seconds

    # A replacement is one edit, however many rows it changes.
    for name, program in ("plain", plain), ("marked", marked):
        program.press(b"1" + down + b"m", b"closes")
        seconds = program.press(b"\r", b"Replaced")
        print(f"a replacement in {name} rows: {1000 * seconds:.0f} ms")
        assert seconds < max_replace_seconds

lines = csv.reader(marked.exported().splitlines())
tests, uncovered, unpassed = [
    list(group)[1:] for is_table, group in itertools.groupby(lines, bool) if is_table
]

held = {"passed": set(), "failed": set()}
for row, result in zip(rows, results):
    held[result].update(itertools.combinations(row.items(), 2))
every_pair = {
    ((a, x), (b, y)) for a, b in itertools.combinations(names, 2) for x in values for y in values
}

assert [test[-1] for test in tests] == results
listed = [(((a, x), (b, y)), note) for _, a, x, b, y, note in uncovered + unpassed]
assert sorted(listed) == sorted(
    (pair, "suspect" if pair in held["failed"] else "") for pair in every_pair - held["passed"]
)
