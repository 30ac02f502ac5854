#!/usr/bin/env python3
"""Holds each key down on a large terminal, and checks that the race keeps time.

It depends on the machine's speed, so the gate doesn't run it. Run it on an idle machine:

    stet build && slow/held_keys.py tmp/main
"""
import os
import pty
import re
import select
import subprocess
import sys
import termios
import time

COLUMNS, ROWS = 320, 90
REPEATS_PER_SECOND = 30


def play(terminal, seconds, held=b""):
    """Returns what the program draws in this time."""
    drawn, start, presses = bytearray(), time.monotonic(), 0
    while (elapsed := time.monotonic() - start) < seconds:
        if presses < elapsed * REPEATS_PER_SECOND:
            os.write(terminal, held)
            presses += 1
        if select.select([terminal], [], [], 0.002)[0]:
            drawn += os.read(terminal, 1 << 20)
    return drawn


def seconds_left_after_holding(key, seconds):
    terminal, its_end = pty.openpty()
    termios.tcsetwinsize(terminal, (ROWS, COLUMNS))
    env = {"TERM": "xterm-256color", "COLORTERM": "truecolor"}
    game = subprocess.Popen([sys.argv[1], "--forest", "3"], stdin=its_end, stdout=its_end, env=env)
    try:
        play(terminal, 1)
        os.write(terminal, b" ")
        play(terminal, seconds, key)
        os.write(terminal, b"\x0c")  # Ctrl-L draws the whole screen again, with the clock.
        clock = re.search(rb"shuts in (\d+)s", play(terminal, 1))
        return int(clock[1]) if clock else None
    finally:
        game.kill()
        game.wait()


# Every command, and a key that means nothing.
slow_keys = []
for key in "adws fbx\t1z":
    left = seconds_left_after_holding(key.encode(), 10)
    print(f"{key!r}: {left}s left")
    if left not in (80, 81):
        slow_keys.append(key)

sys.exit(f"ten seconds didn't go by while holding {slow_keys}" if slow_keys else 0)
