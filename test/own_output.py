#!/usr/bin/env python3
"""What the runner's own output is connected to doesn't change who is blamed."""
import os
import socket
import subprocess

PROGRAM = os.environ["PROGRAM"]


def run(output, *stages):
    done = subprocess.run(
        [PROGRAM, "-q", *stages], stdout=output, stderr=subprocess.PIPE, text=True, timeout=50)
    return done.returncode, done.stderr


# systemd gives a service a socket that's shut for reading. Its reader is still there.
ours, journal = socket.socketpair()
ours.shutdown(socket.SHUT_RD)
code, report = run(ours, "echo dump", "cat; echo 'send disconnect: Broken pipe' >&2; exit 255")
assert code == 255 and "Likely culprit: stage 2" in report, (code, report)
