#!/usr/bin/env python3
"""Plays the built program, $PROGRAM, on a pseudo-terminal and in real time."""
import contextlib
import fcntl
import os
import pty
import select
import struct
import subprocess
import termios
import time

keyboard, terminal = pty.openpty()
fcntl.ioctl(terminal, termios.TIOCSWINSZ, struct.pack("4H", 24, 80, 0, 0))


def wait_for(text):
    output, deadline = b"", time.monotonic() + 30
    while text.encode() not in output:
        assert time.monotonic() < deadline, f"it didn't show {text}"
        if select.select([keyboard], [], [], 1)[0]:
            output += os.read(keyboard, 4096)


@contextlib.contextmanager
def source_chosen(*flags):
    """With this seed the source is house 16, and it first slips five seconds in."""
    program = subprocess.Popen([os.environ["PROGRAM"], "--seed", "3", *flags], stdin=terminal, stdout=terminal)
    try:
        wait_for("Opening Night")
        os.write(keyboard, b"\rhhhj")
        yield
        assert program.wait(timeout=10) == 0
    finally:
        program.kill()


usage = subprocess.run([os.environ["PROGRAM"], "--help"], capture_output=True, text=True, check=True).stdout
assert "--storm" in usage and "faults a night" in usage

# A reset at the first bar in the source's trace wins the night.
with source_chosen():
    wait_for("▁")
    os.write(keyboard, b"rq")
    wait_for("Seed 3: 1300 points")

# In a storm, house 13 goes wrong too, after 9.75 seconds. Until then it's on the beat.
with source_chosen("--storm"):
    wait_for("▁")
    os.write(keyboard, b"r")
    wait_for("is mended")
    os.write(keyboard, b"hk")
    wait_for("House 13")
    wait_for("▁")
    os.write(keyboard, b"rq")
    wait_for("Seed 3, storm: 1300 points")

# Over eight minutes are skipped at once. The fault is there to mend, and nobody has left unwarned.
with source_chosen():
    os.write(keyboard, b"f" * 100 + b"rq")
    wait_for("Seed 3: 1300 points")

# A reset that's too early is wasted, even if the terminal takes no output until the fault has begun.
with source_chosen():
    wait_for("House 16")
    termios.tcflow(terminal, termios.TCOOFF)
    time.sleep(0.5)
    os.write(keyboard, b"r")
    time.sleep(5.5)
    termios.tcflow(terminal, termios.TCOON)
    wait_for("▁")
    os.write(keyboard, b"q")
    wait_for("Seed 3: 0 points")

# Ctrl-Z stops the night's clock. A shell brings the game back after the fault would have begun.
shell = subprocess.Popen(
    ["bash", "-mc", '"$PROGRAM" --seed 3; echo stopped; sleep 5.5; fg'],
    stdin=terminal, stdout=terminal, stderr=terminal, start_new_session=True,
    preexec_fn=lambda: fcntl.ioctl(0, termios.TIOCSCTTY, 0),
)
try:
    wait_for("Opening Night")
    os.write(keyboard, b"\rhhhj\x1a")
    wait_for("stopped")
    wait_for("House 16")
    os.write(keyboard, b"r")
    wait_for("was on the beat")
    wait_for("▁")
    os.write(keyboard, b"rq")
    wait_for("Seed 3: 1200 points")
    assert shell.wait(timeout=10) == 0
finally:
    shell.kill()
