#!/usr/bin/env python3
"""Times the keys of the built program, $PROGRAM, with 50 rows that the search gives up on."""
import itertools

from terminal import Program

# A key should take about a second at most. The rest allows for a slow or busy machine.
max_seconds = 4

# Every two settings have to differ, so only a row that has or can take the spare can be completed.
names = [f"S{n}" for n in range(1, 14)]
values = [f"v{n}" for n in range(1, 13)]
table = {
    "settings": [{"name": name, "values": values + ["spare"] * (name == "S13")} for name in names],
    "forbidden": [{a: x, b: x} for a, b in itertools.combinations(names, 2) for x in values],
    "rows": [{"typed": {"S1": "v1", "S13": last}} for last in ["v2"] * 50 + ["spare"]],
}

with Program(table, first_text=b"checked") as program:
    for key, expected in [(b"f", b"Not filled"), (b"e", b"Exported"), (b"d", b"Deleted")]:
        seconds = program.press(key, expected)
        print(f"{key.decode()}: {1000 * seconds:.0f} ms")
        assert seconds < max_seconds

assert program.exported().count(",0,not checked,\n") == 50
