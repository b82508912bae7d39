#!/usr/bin/env python3
"""Gives $PROGRAM its board through real pipes, and in files that are far too large."""
import os
import subprocess
import time

BOARD = b"\xef\xbb\xbf......\n......\n.......\n.......\n.......\n.......\n...\n".ljust(4096)
ANSWER = b"""Seed 7, after rejecting 1 set that missed a date.
February 29 has 26 solutions.
Ways to finish: 26.
"""


def ask(path, *parts, keep_open=False):
    """Sends the parts to standard input one by one. Returns the exit code and both outputs."""
    command = [os.environ["PROGRAM"], "--seed", "7", "--date", "02-29", "--hint", "0", "--placed", path]
    pipe = subprocess.PIPE
    with subprocess.Popen(command, stdin=pipe, stdout=pipe, stderr=pipe, bufsize=0) as program:
        try:
            for part in parts:
                time.sleep(0.1)
                program.stdin.write(part)
            if not keep_open:
                program.stdin.close()
            return program.wait(timeout=30), program.stdout.read(), program.stderr.read()
        finally:
            program.kill()


def too_large(path):
    return 2, b"", f'calendar-puzzle: --placed: "{path}": it\'s too large\n'.encode()


# The longest board works, even if it's cut in the middle of its byte-order mark.
assert ask("/dev/stdin", BOARD[:1], BOARD[1:20], BOARD[20:]) == (0, ANSWER, b"")

# One more byte is refused at once, with no wait for the end.
assert ask("/dev/stdin", BOARD, b" ", keep_open=True) == too_large("/dev/stdin")

with open("huge", "wb") as file:
    file.truncate(300_000_000)
assert ask("huge") == too_large("huge")
assert ask("/dev/zero") == too_large("/dev/zero")
