#!/usr/bin/env python3
"""A signal to the runner's whole group reaches each process once, however late the runner is."""
import os
import shlex
import signal
import time

from signal_helpers import report_of, start, wait_for

READY = "sh -c 'echo > ready; exec sleep 30'"


# The runner is kept stopped until the file `done` shows that the group has acted on the signal.
def signal_group(number, stages, done):
    runner = start(*stages)
    wait_for("ready")
    time.sleep(0.2)  # Now nothing is new enough to pass for cleanup.
    runner.send_signal(signal.SIGSTOP)
    os.waitpid(runner.pid, os.WUNTRACED)
    os.killpg(runner.pid, number)
    wait_for(done)
    runner.send_signal(signal.SIGCONT)
    return report_of(runner, -number)


# A second signal would make dash skip the rest of this `&&`.
TIDY = "sh -c 'echo > tidying; sleep 0.2' && echo tidied >&2"
stage = f"trap {shlex.quote(f'trap : TERM; {TIDY}; exit 1')} TERM; {READY}"
assert "| tidied" in signal_group(signal.SIGTERM, [stage], "tidying")
