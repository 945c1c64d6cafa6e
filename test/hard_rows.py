#!/usr/bin/env python3
"""Times the keys of the built program, $PROGRAM, with 50 rows that the search gives up on."""
import fcntl
import itertools
import json
import os
import pty
import select
import struct
import subprocess
import termios
import time

# A key should take about a second at most. The rest allows for a slow or busy machine.
max_seconds = 4

# Every two settings have to differ, so only a row that has or can take the spare can be completed.
names = [f"S{n}" for n in range(1, 14)]
values = [f"v{n}" for n in range(1, 13)]
table = {
    "settings": [{"name": name, "values": values + ["spare"] * (name == "S13")} for name in names],
    "forbidden": [{a: x, b: x} for a, b in itertools.combinations(names, 2) for x in values],
    "rows": [{"typed": {"S1": "v1", "S13": last}} for last in ["v2"] * 50 + ["spare"]],
}
os.mkdir("hard")
with open("hard/table.json", "w") as file:
    json.dump(table, file)

keyboard, terminal = pty.openpty()
fcntl.ioctl(terminal, termios.TIOCSWINSZ, struct.pack("4H", 24, 80, 0, 0))
program = subprocess.Popen([os.environ["PROGRAM"], "hard"], stdin=terminal, stdout=terminal)


def press(key, expected):
    """Returns how many seconds it took to draw the expected text."""
    started = time.monotonic()
    os.write(keyboard, key)
    drawn = b""
    while expected not in drawn:
        assert select.select([keyboard], [], [], 60)[0], f"it didn't show {expected}: {drawn}"
        drawn += os.read(keyboard, 65536)
    return time.monotonic() - started


try:
    press(b"", b"checked")
    for key, expected in [(b"f", b"Not filled"), (b"e", b"Exported"), (b"d", b"Deleted")]:
        seconds = press(key, expected)
        print(f"{key.decode()}: {1000 * seconds:.0f} ms")
        assert seconds < max_seconds
finally:
    program.kill()
    program.wait()

with open("hard/export.csv", encoding="utf-8-sig") as file:
    assert file.read().count(",0,not checked,\n") == 50
