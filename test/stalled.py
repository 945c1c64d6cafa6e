#!/usr/bin/env python3
"""Checks that the built program, $PROGRAM, saves a change while its terminal takes no output.

A scenario test can't show this, since a simulated terminal always takes it.
"""
import fcntl
import json
import os
import pty
import select
import signal
import struct
import subprocess
import tempfile
import termios
import time

values = {
    "Device": ["Pixel 7", "Pixel 8", "iPhone"],
    "Language": ["Telugu", "Hindi"],
    "Payment": ["UPI", "Card"],
}
table = {
    "settings": [{"name": name, "values": names} for name, names in values.items()],
    "rows": [
        {"typed": dict(zip(values, ["Pixel 7", "Telugu", "UPI"])), "result": "passed"},
        {"typed": dict(zip(values, ["Pixel 7", "Hindi", "UPI"])), "result": "failed"},
        {"typed": dict(zip(values, ["iPhone", "Hindi", "Card"]))},
    ],
}


class Program:
    def __enter__(self):
        self.path = tempfile.mkdtemp(dir=".") + "/table.json"
        with open(self.path, "w") as file:
            json.dump(table, file)

        self.keyboard, self.terminal = pty.openpty()
        fcntl.ioctl(self.terminal, termios.TIOCSWINSZ, struct.pack("4H", 24, 80, 0, 0))
        self.process = subprocess.Popen(
            [os.environ["PROGRAM"], os.path.dirname(self.path)],
            stdin=self.terminal,
            stdout=self.terminal,
            stderr=self.terminal,
            start_new_session=True,
            preexec_fn=lambda: fcntl.ioctl(0, termios.TIOCSCTTY, 0),
        )
        self.press(b"", b"quit")
        self.press(b"\x1b[B" * 3, b"New")
        return self

    def __exit__(self, *_):
        self.process.kill()
        self.process.wait()
        os.close(self.keyboard)
        os.close(self.terminal)

    def press(self, keys, expected=b""):
        os.write(self.keyboard, keys)
        drawn = b""
        while expected not in drawn:
            assert select.select([self.keyboard], [], [], 20)[0], f"it didn't show {expected}"
            drawn += os.read(self.keyboard, 65536)

    def stop_output(self):
        termios.tcflow(self.terminal, termios.TCOOFF)

    def do(self, action):
        if isinstance(action, bytes):
            self.press(action)
        else:
            self.process.send_signal(action)

    def row_count(self):
        with open(self.path) as file:
            return len(json.load(file)["rows"])


def saves_the_filled_row(action):
    with Program() as program:
        program.press(b"f", b"Filled")
        program.stop_output()
        time.sleep(0.05)
        program.do(action)
        time.sleep(1)
        assert program.row_count() == 4, f"the row was lost after {action!r}"


for action in (signal.SIGTERM, signal.SIGHUP, b"q", b""):
    saves_the_filled_row(action)
