"""How the scripts drive the built program, $PROGRAM: on a pseudo-terminal, and in real time."""
import fcntl
import os
import pty
import select
import struct
import subprocess
import termios
import threading
import time

PROGRAM = os.environ["PROGRAM"]

# The first night's source is house 16, which first slips five seconds in. `hhhj` chooses it.
SEED_3 = [PROGRAM, "--seed", "3"]

USUAL = (80, 24)


class Terminal:
    """Runs a command for the length of a `with` block, and notes when each piece of output comes."""

    def __init__(self, command=SEED_3, size=USUAL, **options):
        self.keyboard, self.device = pty.openpty()
        fcntl.ioctl(self.device, termios.TIOCSWINSZ, struct.pack("4H", size[1], size[0], 0, 0))
        self.program = subprocess.Popen(command, stdin=self.device, stdout=self.device, **options)
        self.pieces, self.pieces_seen, self.is_open, self.start = [], 0, True, 0
        self.reader = threading.Thread(target=self.read)
        self.reader.start()

    def __enter__(self):
        return self

    def __exit__(self, *_):
        self.program.kill()
        self.program.wait()
        self.is_open = False
        self.reader.join()

    def read(self):
        while self.is_open:
            if select.select([self.keyboard], [], [], 0.1)[0]:
                piece = os.read(self.keyboard, 65536)
                self.pieces.append((time.monotonic(), piece))

    def start_show(self, keys, before=b""):
        """Sends `before` at the first briefing, and then Enter and `keys`. Times count from Enter."""
        self.wait_for("q quit")
        self.send(before)
        self.start = time.monotonic()
        self.send(b"\r" + keys)

    def sleep_until(self, seconds):
        time.sleep(max(self.start + seconds - time.monotonic(), 0))

    def send(self, keys, at=0):
        self.sleep_until(at)
        while keys:
            keys = keys[os.write(self.keyboard, keys):]

    def wait_for(self, text):
        """Waits for the text to come after what was last waited for, and returns when it came."""
        deadline, recent = time.monotonic() + 30, b""
        while True:
            for moment, piece in self.pieces[self.pieces_seen:]:
                self.pieces_seen, recent = self.pieces_seen + 1, recent[-100:] + piece
                if text.encode() in recent:
                    return moment - self.start
            assert time.monotonic() < deadline, f"it didn't show {text}"
            time.sleep(0.02)

    def quit(self, before=b""):
        """Sends `before` and q together, and returns the line that's printed at the end."""
        self.send(before + b"q")
        self.wait_for(" points")
        assert self.program.wait(timeout=10) == 0
        return "Seed" + self.output().rsplit(b"Seed", 1)[1].decode().rstrip()

    def output(self):
        return b"".join(piece for _, piece in self.pieces)
