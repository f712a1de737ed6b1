#!/usr/bin/env python3
"""Plays the built program, $PROGRAM, on a pseudo-terminal and in real time."""
import fcntl
import os
import subprocess
import termios

from terminal import PROGRAM, SEED_3, Terminal


def check_help_describes_storms():
    usage = subprocess.run([PROGRAM, "--help"], capture_output=True, text=True, check=True).stdout
    assert "--storm" in usage and "faults a night" in usage


def check_reset_at_first_bar_wins():
    with Terminal() as terminal:
        terminal.start_show(b"hhhj")
        terminal.wait_for("▁")
        assert terminal.quit(before=b"r") == "Seed 3: 1300 points"
        assert b"Opening Night" in terminal.output()


def check_storm_is_won_by_mending_both_faults():
    """House 13 goes wrong too, after 9.75 seconds. Until then it's on the beat."""
    with Terminal(SEED_3 + ["--storm"]) as terminal:
        terminal.start_show(b"hhhj")
        terminal.wait_for("▁")
        terminal.send(b"r")
        terminal.wait_for("is mended")
        terminal.send(b"hk")
        terminal.wait_for("House 13")
        terminal.wait_for("▁")
        assert terminal.quit(before=b"r") == "Seed 3, storm: 1300 points"


def check_long_skip_loses_nobody_unwarned():
    """Over eight minutes are skipped at once, and the fault is there to mend."""
    with Terminal() as terminal:
        terminal.start_show(b"hhhj")
        assert terminal.quit(before=b"f" * 100 + b"r") == "Seed 3: 1300 points"


def check_early_reset_is_wasted_on_stalled_terminal():
    """The terminal takes no output until the fault has begun."""
    with Terminal() as terminal:
        terminal.start_show(b"hhhj")
        stalled = terminal.wait_for("House 16")
        termios.tcflow(terminal.device, termios.TCOOFF)
        terminal.send(b"r", at=stalled + 0.5)
        terminal.sleep_until(stalled + 6)
        termios.tcflow(terminal.device, termios.TCOON)
        terminal.wait_for("▁")
        assert terminal.quit() == "Seed 3: 0 points"


def take_control_of_terminal():
    """A shell needs this for its job control, and looks for the terminal on standard error."""
    fcntl.ioctl(0, termios.TIOCSCTTY, 0)
    os.dup2(0, 2)


def check_ctrl_z_stops_the_clock():
    """A shell brings the game back after the fault would have begun."""
    shell = ["bash", "-mc", '"$PROGRAM" --seed 3; echo stopped; sleep 5.5; fg']
    with Terminal(shell, start_new_session=True, preexec_fn=take_control_of_terminal) as terminal:
        terminal.start_show(b"hhhj\x1a")
        terminal.wait_for("stopped")
        terminal.wait_for("House 16")
        terminal.send(b"r")
        terminal.wait_for("was on the beat")
        terminal.wait_for("▁")
        assert terminal.quit(before=b"r") == "Seed 3: 1200 points"


check_help_describes_storms()
check_reset_at_first_bar_wins()
check_storm_is_won_by_mending_both_faults()
check_long_skip_loses_nobody_unwarned()
check_early_reset_is_wasted_on_stalled_terminal()
check_ctrl_z_stops_the_clock()
