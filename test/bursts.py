#!/usr/bin/env python3
"""Sends bursts of keys to the built program, $PROGRAM, on pseudo-terminals and in real time."""
import concurrent.futures
import contextlib
import fcntl
import os
import pty
import random
import select
import struct
import subprocess
import termios
import threading
import time

USUAL, LARGE = (80, 24), (320, 90)
DOWN = b"\x1b[B"

# Each of these leaves the choice, the pins and the night as they were, once house 16 is chosen.
IDLE_KEYS = [DOWN, b"j", b"lh", b"  ", b"pp", b"x", "é".encode(), b"\x0c", b"\x1b[200~r\x1b[201~"]

draws = random.Random(1)


def any_burst(kinds):
    return b"".join(keys * draws.randint(1, 2000) for keys in draws.sample(kinds, len(kinds)))


def any_window():
    return draws.randint(33, 320), draws.randint(4, 90)


class Show:
    """Seed 3's first night. Its source is house 16, which first slips five seconds in."""

    def __init__(self, size):
        self.keyboard, self.terminal = pty.openpty()
        fcntl.ioctl(self.terminal, termios.TIOCSWINSZ, struct.pack("4H", size[1], size[0], 0, 0))
        self.program = subprocess.Popen(
            [os.environ["PROGRAM"], "--seed", "3"], stdin=self.terminal, stdout=self.terminal
        )
        self.pieces, self.is_open, self.start = [], True, 0
        self.reader = threading.Thread(target=self.read)
        self.reader.start()

    def read(self):
        while self.is_open:
            if select.select([self.keyboard], [], [], 0.1)[0]:
                piece = os.read(self.keyboard, 65536)
                self.pieces.append((time.monotonic(), piece))

    def close(self):
        self.program.kill()
        self.program.wait()
        self.is_open = False
        self.reader.join()

    def begin(self, keys, before=b""):
        self.first_seen("q quit")
        self.send(0, before)
        self.start = time.monotonic()
        self.send(0, b"\r" + keys)

    def send(self, seconds, keys):
        time.sleep(max(self.start + seconds - time.monotonic(), 0))
        while keys:
            keys = keys[os.write(self.keyboard, keys):]

    def first_seen(self, text):
        """Waits for the text, and returns when it came, in seconds from the start of the show."""
        deadline, count, recent = time.monotonic() + 60, 0, b""
        while True:
            for moment, piece in self.pieces[count:]:
                count, recent = count + 1, recent[-100:] + piece
                if text.encode() in recent:
                    return moment - self.start
            assert time.monotonic() < deadline, f"it didn't show {text}"
            time.sleep(0.05)

    def quit(self):
        """Returns the score."""
        self.send(0, b"q")
        self.first_seen(" points")
        return int(b"".join(piece for _, piece in self.pieces).split()[-2])


def check_score(size, timed_keys, expected, before=b""):
    with contextlib.closing(Show(size)) as show:
        show.begin(b"hhhj", before)
        for seconds, keys in timed_keys:
            show.send(seconds, keys)
        score = show.quit()
    sizes = [(seconds, len(keys)) for seconds, keys in timed_keys]
    assert score == expected, f"{sizes} at {size} scored {score}, not {expected}"


def check_warning(size, keys_before, burst):
    """The burst skips into the fault. It's sent at 0.1 s, so the crowd minds at 4.25 s."""
    with contextlib.closing(Show(size)) as show:
        show.begin(keys_before)
        show.send(0.1, burst)
        warning = show.first_seen("People are leaving!") - show.first_seen("ms late")
    assert warning >= 4, f"{len(burst)} bytes at {size} left a warning of {warning:.2f} s"


def run_together(checks):
    with concurrent.futures.ThreadPoolExecutor(len(checks)) as pool:
        runs = [pool.submit(*check) for check in checks]
    failures = [repr(run.exception()) for run in runs if run.exception()]
    assert not failures, "\n".join(failures)


run_together([
    (check_score, window, timed_keys, expected)
    for window in [USUAL, LARGE]
    for timed_keys, expected in [
        ([(4.7, DOWN * 100), (4.8, b"r")], 0),
        ([(4.6, DOWN * 1000), (4.8, b"r")], 0),
        ([(20.1, DOWN * 1000), (20.15, b"r")], 1150),
        ([(0.1, b"f" * 20_000 + b"r")], 1300),
    ]
])

run_together([(check_warning, window, b"hhhj", b"f" * 2000) for window in [USUAL, LARGE]])

# Whatever the burst and the window, a reset before the fault is wasted and one after it wins. The
# second would be too early if the Enter after a burst counted late. The largest window takes so long
# to draw that a key can't even wait for one frame.
for window in [any_window(), any_window(), (1000, 1000)]:
    run_together([
        (check_score, window, [(4.7, any_burst(IDLE_KEYS)), (4.85, b"r")], 0),
        (check_score, window, [(5.15, b"r")], 1300, any_burst(IDLE_KEYS)),
    ])

# Whatever the burst, the fault gets its four seconds, even if its house is chosen behind the burst.
for burst in [any_burst(IDLE_KEYS + [b"f", b"fj"]), any_burst(IDLE_KEYS) + b"f", b"f" * 20_000]:
    window = draws.randint(40, 320), draws.randint(16, 90)
    run_together([
        (check_warning, window, b"hhhj", burst),
        (check_warning, window, b"", burst + b"hhhj"),
    ])
