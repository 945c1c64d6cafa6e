#!/usr/bin/env python3
"""Checks that the built program, $PROGRAM, saves a change while its terminal takes no output.

A scenario test can't show this, since a simulated terminal always takes it.
"""
import contextlib
import fcntl
import json
import os
import pty
import random
import select
import signal
import statistics
import struct
import subprocess
import tempfile
import termios
import time

values = {
    "Device": ["Pixel 7", "Pixel 8", "iPhone"],
    "Language": ["Telugu", "Hindi"],
    "Payment": ["UPI", "Card"],
}
table = {
    "settings": [{"name": name, "values": names} for name, names in values.items()],
    "rows": [
        {"typed": dict(zip(values, ["Pixel 7", "Telugu", "UPI"])), "result": "passed"},
        {"typed": dict(zip(values, ["Pixel 7", "Hindi", "UPI"])), "result": "failed"},
        {"typed": dict(zip(values, ["iPhone", "Hindi", "Card"]))},
    ],
}


class Program:
    def __enter__(self):
        self.path = tempfile.mkdtemp(dir=".") + "/table.json"
        with open(self.path, "w") as file:
            json.dump(table, file)

        self.keyboard, self.terminal = pty.openpty()
        fcntl.ioctl(self.terminal, termios.TIOCSWINSZ, struct.pack("4H", 24, 80, 0, 0))
        self.process = subprocess.Popen(
            [os.environ["PROGRAM"], os.path.dirname(self.path)],
            stdin=self.terminal,
            stdout=self.terminal,
            stderr=self.terminal,
            start_new_session=True,
            preexec_fn=lambda: fcntl.ioctl(0, termios.TIOCSCTTY, 0),
        )
        self.press(b"", b"quit")
        self.press(b"\x1b[B" * 3, b"New")
        return self

    def __exit__(self, *_):
        self.process.kill()
        self.process.wait()
        os.close(self.keyboard)
        os.close(self.terminal)

    def press(self, keys, expected=b""):
        os.write(self.keyboard, keys)
        drawn = b""
        while expected not in drawn:
            assert select.select([self.keyboard], [], [], 20)[0], f"it didn't show {expected}"
            drawn += os.read(self.keyboard, 65536)

    def stop_output(self):
        termios.tcflow(self.terminal, termios.TCOOFF)

    def fill_output(self):
        """Leaves room for only a part of a frame, as a connection does that has stopped reading."""
        other = os.open(os.ttyname(self.terminal), os.O_WRONLY | os.O_NONBLOCK | os.O_NOCTTY)
        with contextlib.suppress(BlockingIOError):
            while True:
                os.write(other, b"\0" * 64)
        os.close(other)

    def do(self, action):
        if isinstance(action, bytes):
            self.press(action)
        else:
            self.process.send_signal(action)

    def row_count(self):
        with open(self.path) as file:
            return len(json.load(file)["rows"])


def saves_the_filled_row(action):
    with Program() as program:
        program.press(b"f", b"Filled")
        program.stop_output()
        time.sleep(0.05)
        program.do(action)
        time.sleep(1)
        assert program.row_count() == 4, f"the row was lost after {action!r}"


def writes_the_deleted_table_again(stop):
    with Program() as program:
        program.stop_output()
        os.remove(program.path)
        program.do(stop)
        time.sleep(1)
        assert program.row_count() == 3


def seconds_to_save(rng, stall, action):
    """Makes some changes at any pace, and returns how long the last one took to be saved."""
    with Program() as program:
        rows = 3 + rng.randint(1, 3)
        for _ in range(3, rows):
            time.sleep(rng.choice([0, 0.1]))
            program.press(b"f", b"Filled")
            shown = time.monotonic()
            program.press(b"U", b"Nothing")  # This makes it draw the next notice whole.

        stall(program)
        program.press(rng.choice([b"", b"1", b"\x0c" * 20]))  # Ctrl-L draws everything again.
        time.sleep(rng.choice([0, 0.05]))
        program.do(action)
        while program.row_count() != rows:
            assert time.monotonic() - shown < 2, f"a row was lost: {stall.__name__}, {action!r}"
            time.sleep(0.01)
        return time.monotonic() - shown


for action in (signal.SIGTERM, signal.SIGHUP, b"q", b""):
    saves_the_filled_row(action)

for stop in (signal.SIGTERM, signal.SIGHUP):
    writes_the_deleted_table_again(stop)

rng = random.Random(1)
keys = [b"", b"q", b"\x03", b"\x1a", b"e", b"\x1b"]
signals = [signal.SIGTERM, signal.SIGHUP, signal.SIGINT, signal.SIGQUIT, signal.SIGWINCH]
times = [
    seconds_to_save(rng, stall, action)
    for stall in (Program.stop_output, Program.fill_output)
    for action in keys + signals
]
print(f"saved in {statistics.median(times):.2f} s as a rule, and {max(times):.2f} s at most")
assert statistics.median(times) < 0.4
