#!/usr/bin/env python3
"""A stalled run leaves daemons alone and doesn't wait for them, but still waits for all cleanup."""
import os
import shlex
import signal
import time

from signal_helpers import IDLE, is_running, report_of, start, wait_for


# The daemon holds all three of its stage's streams.
def daemon(command="sleep 40"):
    return f"exec 3<&0; ({command} <&3 & echo $! >> daemons)"


def stall(*stages, code=124, do_daemons_live=True):
    began = time.monotonic()
    report = report_of(start("-q", "--events", "--stall", "0.5", *stages), code)
    assert time.monotonic() - began < 5.5, report  # That's when a wait for standard error would end.
    for pid in map(int, wait_for("daemons").split()):
        if do_daemons_live:
            assert is_running(pid), stages
            os.kill(pid, signal.SIGKILL)
    return report


# A daemon holds either side of a link or both, and its stage ends before the stall or after it.
for rest in "", "; sleep 30":
    stall(daemon() + rest, "cat")
    stall("yes", daemon() + rest)
    assert "a daemon was holding it open" in stall(daemon() + rest, daemon() + rest)

    # The stage on the other side outlives the signal, and waits on that link.
    stall(daemon() + rest, "trap '' TERM; cat")
    stall(daemon() + rest, "sh -c 'trap \"\" TERM; cat'; true")
    stall("trap '' TERM; yes", daemon() + rest)

# Even if no stage is running, there's a cause.
assert "Likely culprit: stage 2" in stall("head -c 100000 /dev/zero", daemon() + "; exit 3", code=3)

# A stage that its reader left is never blamed, but what it left behind can fail the run.
report = stall("yes", daemon() + "; yes", "head -n 1")
assert "Left something behind that held up the pipeline: stage 2" in report, report
assert "stalled at stage 2." in report and "culprit" not in report, report

# What a command writes as it cleans up gets through, though its shell has died and its reader is slow.
tidy = f"trap 'sleep 0.6; head -c 100000 /dev/zero; exit 1' TERM; {IDLE}"
stall(f"{daemon()}; sh -c {shlex.quote(tidy)}; true", "trap 'sleep 1.5; wc -c > count' TERM; sleep 30")
assert wait_for("count") == "100000\n"

# It also gets through to a daemon that's reading.
stall("trap 'sleep 0.6; seq 1000000 && echo > tidied' TERM; sleep 30", daemon("cat"), do_daemons_live=False)
os.remove("tidied")

# If the daemon isn't, the cleanup neither blocks nor dies of a broken pipe.
stall("trap 'sleep 0.6; echo bye && echo > tidied' TERM; yes", daemon())
os.remove("tidied")

# A daemon that never stops writing doesn't keep a reader going.
stall(daemon("yes"), "trap 'while [ $(head -c 65536 | wc -c) != 0 ]; do sleep 0.01; done' TERM; sleep 30",
      do_daemons_live=False)
