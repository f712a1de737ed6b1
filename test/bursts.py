#!/usr/bin/env python3
"""Sends bursts of keys to the built program, $PROGRAM, on pseudo-terminals and in real time."""
import concurrent.futures
import random

from terminal import USUAL, Terminal

LARGE = (320, 90)
DOWN = b"\x1b[B"

# Each of these leaves the choice, the pins and the night as they were, once house 16 is chosen.
IDLE_KEYS = [DOWN, b"j", b"lh", b"  ", b"pp", b"x", "é".encode(), b"\x0c", b"\x1b[200~r\x1b[201~"]

draws = random.Random(1)


def any_burst(kinds):
    return b"".join(keys * draws.randint(1, 2000) for keys in draws.sample(kinds, len(kinds)))


def any_window():
    return draws.randint(33, 320), draws.randint(4, 90)


def check_score(size, timed_keys, expected, before=b""):
    with Terminal(size=size) as terminal:
        terminal.start_show(b"hhhj", before)
        for seconds, keys in timed_keys:
            terminal.send(keys, at=seconds)
        ending = terminal.quit()
    sizes = [(seconds, len(keys)) for seconds, keys in timed_keys]
    assert ending == f"Seed 3: {expected} points", f"{sizes} at {size}: {ending}, not {expected}"


def check_warning(size, keys_before, burst):
    """The burst skips into the fault. It's sent at 0.1 s, so the crowd minds at 4.25 s."""
    with Terminal(size=size) as terminal:
        terminal.start_show(keys_before)
        terminal.send(burst, at=0.1)
        shown = terminal.wait_for("ms late")
        warning = terminal.wait_for("People are leaving!") - shown
    assert warning >= 4, f"{len(burst)} bytes at {size} left a warning of {warning:.2f} s"


def run_together(checks):
    with concurrent.futures.ThreadPoolExecutor(len(checks)) as pool:
        runs = [pool.submit(*check) for check in checks]
    failures = [repr(run.exception()) for run in runs if run.exception()]
    assert not failures, "\n".join(failures)


run_together([
    (check_score, window, timed_keys, expected)
    for window in [USUAL, LARGE]
    for timed_keys, expected in [
        ([(4.7, DOWN * 100), (4.8, b"r")], 0),
        ([(4.6, DOWN * 1000), (4.8, b"r")], 0),
        ([(20.1, DOWN * 1000), (20.15, b"r")], 1150),
        ([(0.1, b"f" * 20_000 + b"r")], 1300),
    ]
])

run_together([(check_warning, window, b"hhhj", b"f" * 2000) for window in [USUAL, LARGE]])

# Whatever the burst and the window, a reset before the fault is wasted and one after it wins. The
# second would be too early if the Enter after a burst counted late. The largest window takes so long
# to draw that a key can't even wait for one frame.
for window in [any_window(), any_window(), (1000, 1000)]:
    run_together([
        (check_score, window, [(4.7, any_burst(IDLE_KEYS)), (4.85, b"r")], 0),
        (check_score, window, [(5.15, b"r")], 1300, any_burst(IDLE_KEYS)),
    ])

# Whatever the burst, the fault gets its four seconds, even if its house is chosen behind the burst.
for burst in [any_burst(IDLE_KEYS + [b"f", b"fj"]), any_burst(IDLE_KEYS) + b"f", b"f" * 20_000]:
    window = draws.randint(40, 320), draws.randint(16, 90)
    run_together([
        (check_warning, window, b"hhhj", burst),
        (check_warning, window, b"", burst + b"hhhj"),
    ])
