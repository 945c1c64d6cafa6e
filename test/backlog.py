#!/usr/bin/env python3
"""Checks that the built program, $PROGRAM, loses no change while it has keys left to handle.

A scenario test can't show this, since computing takes no time on a simulated machine.
"""
import fcntl
import json
import os
import pty
import select
import signal
import struct
import subprocess
import tempfile
import termios
import time

# Space types a cell, and Down goes to the next line. Both come before the slow keys.
type_a_cell = b" \x1b[B"
typed_row = {"S0": "v0"}


class Program:
    """A run on a table so large that each change to it is slow."""

    def __init__(self, shell=()):
        self.shell = shell

    def __enter__(self):
        self.folder = tempfile.mkdtemp(dir=".")
        settings = [{"name": f"S{n}", "values": [f"v{i}" for i in range(10)]} for n in range(100)]
        with open(f"{self.folder}/table.json", "w") as file:
            json.dump({"settings": settings}, file)

        self.keyboard, self.terminal = pty.openpty()
        fcntl.ioctl(self.terminal, termios.TIOCSWINSZ, struct.pack("4H", 24, 80, 0, 0))
        self.process = subprocess.Popen(
            [*self.shell, os.environ["PROGRAM"], self.folder],
            stdin=self.terminal,
            stdout=self.terminal,
            stderr=self.terminal,
            start_new_session=True,
            preexec_fn=lambda: fcntl.ioctl(0, termios.TIOCSCTTY, 0),
        )
        return self

    def __exit__(self, *_):
        self.process.kill()
        self.process.wait()

    def wait_for(self, expected):
        drawn = b""
        while expected not in drawn:
            assert select.select([self.keyboard], [], [], 20)[0], f"it didn't show {expected}"
            drawn += os.read(self.keyboard, 65536)

    def press(self, keys):
        self.wait_for(b"quit")
        os.write(self.keyboard, keys)

    def has_saved_the_cell(self):
        with open(f"{self.folder}/table.json") as file:
            rows = json.load(file).get("rows", [])
        return bool(rows) and rows[0]["typed"] == typed_row


def becomes_true(condition):
    """The slow keys take far longer than this waits."""
    deadline = time.monotonic() + 10
    while not condition() and time.monotonic() < deadline:
        time.sleep(0.05)
    return condition()


def is_saved_while_busy(slow_key):
    with Program() as program:
        program.press(type_a_cell + slow_key * 2000)
        assert becomes_true(program.has_saved_the_cell), "it waited for the other keys"


def is_saved_while_suspended():
    # Ctrl-Z stops only a program that a shell with job control started.
    with Program(["sh", "-mc", '"$0" "$1"; read line']) as program:
        program.press(type_a_cell + b"\x1a")
        assert becomes_true(program.has_saved_the_cell), "it waited to be resumed"


def is_saved_when_closed():
    with Program() as program:
        program.press(type_a_cell + b"f" * 2000)
        time.sleep(1)
        os.close(program.keyboard)
        assert program.process.wait(20) == -signal.SIGHUP
        assert program.has_saved_the_cell(), "closing the terminal lost the cell"


def is_saved_when_stopped(stop):
    with Program() as program:
        program.press(type_a_cell + b"f" * 2000)
        time.sleep(1)
        program.process.send_signal(stop)
        sent = time.monotonic()
        program.wait_for(b"\x1b[?1049l")
        assert program.process.wait(20) == -stop
        assert time.monotonic() - sent < 5, "it went on until its time to stop ran out"
        assert program.has_saved_the_cell(), "the signal lost the cell"


is_saved_while_busy(b"f")
is_saved_while_busy(b" ")
is_saved_while_suspended()
is_saved_when_closed()
for stop in (signal.SIGTERM, signal.SIGINT, signal.SIGHUP):
    is_saved_when_stopped(stop)
