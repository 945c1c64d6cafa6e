#!/usr/bin/env python3
"""Checks that the built program, $PROGRAM, loses no change while it has keys left to handle.

A scenario test can't show this, since computing takes no time on a simulated machine.
"""
import signal
import time

from terminal import Program, down, leave_full_screen, settings_of

# It's so large that each change to it is slow.
table = {"settings": settings_of([f"S{n}" for n in range(100)], [f"v{n}" for n in range(10)])}

# Space types a cell, and Down goes to the next line. Both come before the slow keys.
type_a_cell = b" " + down


def has_saved_the_cell(program):
    rows = program.saved_rows()
    return bool(rows) and rows[0]["typed"] == {"S0": "v0"}


def saves_the_cell_soon(program):
    """The slow keys take far longer than this waits."""
    deadline = time.monotonic() + 10
    while not has_saved_the_cell(program) and time.monotonic() < deadline:
        time.sleep(0.05)
    return has_saved_the_cell(program)


def is_saved_while_busy(slow_key):
    with Program(table) as program:
        program.press(type_a_cell + slow_key * 2000)
        assert saves_the_cell_soon(program), "it waited for the other keys"


def is_saved_while_suspended():
    # Ctrl-Z stops only a program that a shell with job control started.
    with Program(table, shell=["sh", "-mc", '"$0" "$1"; read line']) as program:
        program.press(type_a_cell + b"\x1a")
        assert saves_the_cell_soon(program), "it waited to be resumed"


def is_saved_when_closed():
    with Program(table) as program:
        program.press(type_a_cell + b"f" * 2000)
        time.sleep(1)
        program.close_terminal()
        assert program.process.wait(20) == -signal.SIGHUP
        assert has_saved_the_cell(program), "closing the terminal lost the cell"


def is_saved_when_stopped(stop):
    with Program(table) as program:
        program.press(type_a_cell + b"f" * 2000)
        time.sleep(1)
        program.process.send_signal(stop)
        sent = time.monotonic()
        program.wait_for(leave_full_screen)
        assert program.process.wait(20) == -stop
        assert time.monotonic() - sent < 5, "it went on until its time to stop ran out"
        assert has_saved_the_cell(program), "the signal lost the cell"


is_saved_while_busy(b"f")
is_saved_while_busy(b" ")
is_saved_while_suspended()
is_saved_when_closed()
for stop in (signal.SIGTERM, signal.SIGINT, signal.SIGHUP):
    is_saved_when_stopped(stop)
