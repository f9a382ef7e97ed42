#!/usr/bin/env python3
"""What the runner's own output is connected to doesn't change who is blamed."""
import os
import pty
import socket
import subprocess

PROGRAM = os.environ["PROGRAM"]


def run(output, *stages):
    done = subprocess.run(
        [PROGRAM, "-q", *stages], stdout=output, stderr=subprocess.PIPE, text=True, timeout=50)
    return done.returncode, done.stderr


def tcp_pair():
    with socket.create_server(("127.0.0.1", 0)) as listener:
        return socket.create_connection(listener.getsockname()), listener.accept()[0]


def open_outputs():
    """Yields each kind of output that can still be written to, with its name."""
    yield "file", open("out", "w")
    yield "null", subprocess.DEVNULL
    yield "pipe", os.pipe()[1]
    keyboard, terminal = pty.openpty()
    yield "terminal", terminal
    os.write(keyboard, b"typed\n\x04")
    yield "terminal with input", terminal
    for pair in socket.socketpair, tcp_pair:
        for state, prepare in {
            "idle": lambda: None,
            "with input": lambda: theirs.send(b"x"),
            "shut for reading, as by systemd": lambda: ours.shutdown(socket.SHUT_RD),
            "whose peer has no more to send": lambda: theirs.shutdown(socket.SHUT_WR),
        }.items():
            ours, theirs = pair()
            prepare()
            yield f"{pair.__name__} {state}", ours


# A reader that's still there excuses nothing.
for name, output in open_outputs():
    assert run(output, "echo dump", "cat") == (0, ""), name
    for failure, expected in ("echo 'ssh: Broken pipe' >&2; exit 255", 255), ("kill -PIPE $$", 141):
        code, report = run(output, "echo dump", f"cat; {failure}")
        assert code == expected and ": stage 2 (" in report, (name, code, report)

# A socket whose reader has left looks like a half-closed one. So the run fails, but nobody is blamed.
ours, theirs = socket.socketpair()
theirs.close()
code, report = run(ours, "yes", "cat")
assert code == 141 and "no stage is to blame" in report and "is a socket" in report, (code, report)

# Of two separate failures the earlier is the culprit, even if it's the last stage's. The first stage
# fails 3 ms after it. A busy machine can blur so short a gap, so the majority decides.
os.mkfifo("alive")
stages = "read x < alive; sleep 0.003; exit 3", "cat", "exec 3> alive; sleep 0.05; exit 4"
codes = [run(open("out", "w"), *stages)[0] for _ in range(21)]
assert codes.count(4) > 10, codes
