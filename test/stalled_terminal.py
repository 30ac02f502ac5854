#!/usr/bin/env python3
"""Checks that the race waits for a real terminal, whose buffer the fake in src/main.tests lacks."""
import os
import pty
import re
import select
import subprocess
import sys
import termios
import time


def press(terminal, keys, expected):
    """Returns the first match of `expected` in what's drawn after these keys."""
    os.write(terminal, keys)
    drawn, deadline = b"", time.monotonic() + 20
    while not (found := re.search(expected, drawn)):
        if time.monotonic() > deadline:
            sys.exit(f"it didn't show {expected}")
        if select.select([terminal], [], [], 0.1)[0]:
            drawn += os.read(terminal, 1 << 16)
    return found


terminal, its_end = pty.openpty()
termios.tcsetwinsize(terminal, (24, 80))
env = {"TERM": "xterm-256color", "COLORTERM": "truecolor"}
command = [os.environ["PROGRAM"], "--forest", "1"]
game = subprocess.Popen(command, stdin=its_end, stdout=its_end, env=env)
try:
    press(terminal, b"", rb"Race for the Gap")
    os.write(terminal, b" ")
    time.sleep(5)  # Nothing is read meanwhile.
    press(terminal, b"p", rb"Paused")
    left = int(press(terminal, b"\x0c", rb"shuts in (\d+)s")[1])  # Ctrl-L draws it all again.
finally:
    game.kill()
    game.wait()

sys.exit(0 if left >= 87 else f"the race ran on to {left}s during a stall")
