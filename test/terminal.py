"""Runs the built program, $PROGRAM, on a pseudo-terminal, for the scripts in this folder."""
import fcntl
import json
import os
import pty
import select
import struct
import subprocess
import tempfile
import termios
import time

down = b"\x1b[B"
leave_full_screen = b"\x1b[?1049l"


class Program:
    """A run at 80 by 24, in a new folder that has this table. It's killed when its `with` ends.

    `with` waits for the first screen to show `first_text`. A `shell` command goes in front of the
    program's own.
    """

    def __init__(self, table, first_text=b"quit", shell=()):
        self.first_text = first_text
        folder = tempfile.mkdtemp(dir=".")
        self.table_path = f"{folder}/table.json"
        self.export_path = f"{folder}/export.csv"
        with open(self.table_path, "w") as file:
            json.dump(table, file)

        self.keyboard, self.terminal = pty.openpty()
        fcntl.ioctl(self.terminal, termios.TIOCSWINSZ, struct.pack("4H", 24, 80, 0, 0))
        self.original_mode = termios.tcgetattr(self.terminal)
        self.process = subprocess.Popen(
            [*shell, os.environ["PROGRAM"], folder],
            stdin=self.terminal,
            stdout=self.terminal,
            stderr=self.terminal,
            start_new_session=True,
            preexec_fn=lambda: fcntl.ioctl(0, termios.TIOCSCTTY, 0),
        )

    def __enter__(self):
        try:
            self.wait_for(self.first_text)
        except AssertionError:
            self.__exit__()
            raise
        return self

    def __exit__(self, *_):
        self.process.kill()
        self.process.wait()
        self.close_terminal()
        os.close(self.terminal)

    def close_terminal(self):
        """Hangs up, as closing the window does."""
        if self.keyboard is not None:
            os.close(self.keyboard)
            self.keyboard = None

    def wait_for(self, expected, max_seconds=20):
        """Reads until the text is drawn. It fails if nothing is drawn for `max_seconds`."""
        drawn = b""
        while expected not in drawn:
            has_output = select.select([self.keyboard], [], [], max_seconds)[0]
            assert has_output, f"it didn't show {expected}: {drawn}"
            drawn += os.read(self.keyboard, 65536)

    def press(self, keys, expected=b"", max_seconds=20):
        """Returns how many seconds it took to draw the expected text."""
        started = time.monotonic()
        os.write(self.keyboard, keys)
        self.wait_for(expected, max_seconds)
        return time.monotonic() - started

    def saved_rows(self):
        with open(self.table_path) as file:
            return json.load(file).get("rows", [])

    def exported(self):
        with open(self.export_path, encoding="utf-8-sig") as file:
            return file.read()


def settings_of(names, values):
    """Gives each setting the same values."""
    return [{"name": name, "values": values} for name in names]
