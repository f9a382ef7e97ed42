#!/usr/bin/env python3
"""Of the processes that lose their parents, a stopping run signals just those that its stages ran."""
import os
import signal
import time

from signal_helpers import is_running, report_of, start, wait_for

IDLE = "echo > ready; for i in $(seq 1000); do sleep 0.02; done"


def until_file(name):
    return f"for i in $(seq 1000); do [ -e {name} ] && break; sleep 0.02; done"


# The runner begins with the `bystander` as its child, as it does with the logger in `2> >(logger)`.
def stop(stage, bystander=None, send=os.kill):
    under = ["sh", "-c", f'({bystander}) 2> /dev/null & exec "$0" "$@"'] if bystander else []
    runner = start(stage, under=under)
    wait_for("ready")
    time.sleep(0.2)
    send(runner.pid, signal.SIGTERM)
    report_of(runner, -signal.SIGTERM)


def check_survivor(description):
    pid = int(wait_for("left"))
    assert is_running(pid), f"a process was killed: {description}"
    os.kill(pid, signal.SIGKILL)


def check_stranger(bystander):
    stop(f"trap 'echo > stopping; {until_file('left')}; sleep 0.2; exit 1' TERM; {IDLE}", bystander)
    os.remove("stopping")
    check_survivor(bystander)


# A bystander ends while the run is stopping, and leaves its own child behind.
check_stranger(f"sleep 30 & {until_file('stopping')}; echo $! > left")
