#!/usr/bin/env python3
"""Checks that the built program, $PROGRAM, saves a change while its terminal takes no output.

A scenario test can't show this, since a simulated terminal always takes it.
"""
import contextlib
import os
import random
import signal
import statistics
import termios
import time

from terminal import Program, down

end_of_frame = b"\x1b[?2026l"

values = {
    "Device": ["Pixel 7", "Pixel 8", "iPhone"],
    "Language": ["Telugu", "Hindi"],
    "Payment": ["UPI", "Card"],
}
table = {
    "settings": [{"name": name, "values": names} for name, names in values.items()],
    "rows": [
        {"typed": dict(zip(values, ["Pixel 7", "Telugu", "UPI"])), "result": "passed"},
        {"typed": dict(zip(values, ["Pixel 7", "Hindi", "UPI"])), "result": "failed"},
        {"typed": dict(zip(values, ["iPhone", "Hindi", "Card"]))},
    ],
}


@contextlib.contextmanager
def on_the_new_line():
    with Program(table) as program:
        program.press(down * 3, b"New")
        yield program


def stop_output(program):
    termios.tcflow(program.terminal, termios.TCOOFF)


def fill_output(program):
    """Leaves room for only a part of a frame, as a connection does that has stopped reading."""
    other = os.open(os.ttyname(program.terminal), os.O_WRONLY | os.O_NONBLOCK | os.O_NOCTTY)
    with contextlib.suppress(BlockingIOError):
        while True:
            os.write(other, b"\0" * 64)
    os.close(other)


def do(program, action):
    """The action is some keys or a signal."""
    if isinstance(action, bytes):
        program.press(action)
    else:
        program.process.send_signal(action)


def saves_the_filled_row(action):
    with on_the_new_line() as program:
        program.press(b"f", b"Filled")
        stop_output(program)
        time.sleep(0.05)
        do(program, action)
        time.sleep(1)
        assert len(program.saved_rows()) == 4, f"the row was lost after {action!r}"


def writes_the_deleted_table_again(stop):
    with on_the_new_line() as program:
        stop_output(program)
        os.remove(program.table_path)
        do(program, stop)
        time.sleep(1)
        assert len(program.saved_rows()) == 3


def quits_without_writing_before_the_last_save():
    """Text that's on its way to the terminal can block the save too, though it seldom does."""
    with Program(table, first_text=end_of_frame) as program:
        stop_output(program)
        os.remove(program.table_path)
        program.press(b"q")
        time.sleep(1)
        assert len(program.saved_rows()) == 3


def seconds_to_save(rng, stall, action):
    """Makes some changes at any pace, and returns how long the last one took to be saved."""
    with on_the_new_line() as program:
        rows = 3 + rng.randint(1, 3)
        for _ in range(3, rows):
            time.sleep(rng.choice([0, 0.1]))
            program.press(b"f", b"Filled")
            shown = time.monotonic()
            program.press(b"U", b"Nothing")  # This makes it draw the next notice whole.

        stall(program)
        program.press(rng.choice([b"", b"1", b"\x0c" * 20]))  # Ctrl-L draws everything again.
        time.sleep(rng.choice([0, 0.05]))
        do(program, action)
        while len(program.saved_rows()) != rows:
            assert time.monotonic() - shown < 2, f"a row was lost: {stall.__name__}, {action!r}"
            time.sleep(0.01)
        return time.monotonic() - shown


for action in (signal.SIGTERM, signal.SIGHUP, b"q", b""):
    saves_the_filled_row(action)

for stop in (signal.SIGTERM, signal.SIGHUP):
    writes_the_deleted_table_again(stop)

quits_without_writing_before_the_last_save()

rng = random.Random(1)
keys = [b"", b"q", b"\x03", b"\x1a", b"e", b"\x1b"]
signals = [signal.SIGTERM, signal.SIGHUP, signal.SIGINT, signal.SIGQUIT, signal.SIGWINCH]
times = [
    seconds_to_save(rng, stall, action)
    for stall in (stop_output, fill_output)
    for action in keys + signals
]
print(f"saved in {statistics.median(times):.2f} s as a rule, and {max(times):.2f} s at most")
assert statistics.median(times) < 0.4
