#!/usr/bin/env python3
"""Plays one night of the built program, $PROGRAM, on a pseudo-terminal and in real time."""
import fcntl
import os
import pty
import select
import struct
import subprocess
import termios
import time

keyboard, terminal = pty.openpty()
fcntl.ioctl(terminal, termios.TIOCSWINSZ, struct.pack("4H", 24, 80, 0, 0))
program = subprocess.Popen([os.environ["PROGRAM"], "--seed", "3"], stdin=terminal, stdout=terminal)


def wait_for(text):
    output, deadline = b"", time.monotonic() + 30
    while text.encode() not in output:
        assert time.monotonic() < deadline, f"it didn't show {text}"
        if select.select([keyboard], [], [], 1)[0]:
            output += os.read(keyboard, 4096)


try:
    # With this seed the source is house 16. Choose it, and reset it at the first bar in its trace.
    wait_for("Opening Night")
    os.write(keyboard, b"\rhhhj")
    wait_for("▁")
    os.write(keyboard, b"rq")
    wait_for("Seed 3: 1300 points")
    assert program.wait(timeout=10) == 0
finally:
    program.kill()
