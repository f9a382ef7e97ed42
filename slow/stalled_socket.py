#!/usr/bin/env python3
"""No message is lost while a TCP socket that's the runner's standard error goes unread for a minute.

Run it as: PROGRAM=tmp/main slow/stalled_socket.py
"""
import os
import socket
import subprocess
import time

SIZE = 30_000_000

with socket.create_server(("127.0.0.1", 0)) as listener:
    ours, theirs = socket.create_connection(listener.getsockname()), listener.accept()[0]
runner = subprocess.Popen([os.environ["PROGRAM"], f"head -c {SIZE} /dev/zero >&2"], stderr=ours)
ours.close()
time.sleep(65)
theirs.settimeout(50)
received = len(theirs.makefile("rb").read())
assert (runner.wait(), received) == (0, SIZE), received
