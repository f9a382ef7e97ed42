#!/usr/bin/env python3
"""Of the processes that lose their parents, a stopping run signals just those that its stages ran."""
import os
import signal
import time

from signal_helpers import IDLE, is_running, report_of, start, until_file, wait_for


# The stage runs `setup`, and then idles. The runner begins with the `bystander` as its child, as it does
# with the logger in `2> >(logger)`.
def stop(setup, bystander=None, send=os.kill):
    under = ["sh", "-c", f'({bystander}) 2> /dev/null & exec "$0" "$@"'] if bystander else []
    runner = start(f"{setup}; echo > ready; {IDLE}", under=under)
    wait_for("ready")
    time.sleep(0.2)
    send(runner.pid, signal.SIGTERM)
    report_of(runner, -signal.SIGTERM)


def check_survivor(description):
    pid = int(wait_for("left"))
    assert is_running(pid), f"a process was killed: {description}"
    os.kill(pid, signal.SIGKILL)


def check_stranger(bystander):
    stop(f"trap 'echo > stopping; {until_file('left')}; sleep 0.2; exit 1' TERM", bystander)
    os.remove("stopping")
    check_survivor(bystander)


# A bystander ends while the run is stopping, and leaves its own child behind.
check_stranger(f"sleep 30 & {until_file('stopping')}; echo $! > left")

# It's the same whenever that process began, and whatever is above and below it.
for command in "sleep 30", "setsid sleep 30", "sh -c 'trap \"exit 1\" TERM; sleep 5 & wait'":
    for bystander in [
        f"({command} & {until_file('stopping')}; echo $! > left); sleep 1",
        f"{until_file('stopping')}; {command} & echo $! > left",
        f"{until_file('stopping')}; ({command} & echo $! > left); sleep 1",
    ]:
        check_stranger(bystander)

# A stage's own daemon is left alone too, even if the signal goes to the group that it has left.
for send in os.kill, os.killpg:
    stop("sh -c 'setsid sleep 30 > /dev/null 2>&1 & echo $! > left; sleep 0.2'", send=send)
    check_survivor(send)

# What a stage leaves behind as it stops is signaled and waited for, with a bystander or without. Here
# that's a recent command, which has to be left alone for as long as its shell lives. It's no daemon,
# since it holds the stage's standard error.
with open("late.sh", "w") as file:
    file.write(f"trap 'rm gone && sleep 0.1 && echo > told; exit 1' TERM; {IDLE}")

LATE = "sh late.sh & sleep 0.3; echo > gone; exit 1"
for bystander in None, "sleep 2":
    stop(f"trap '{LATE}' TERM", bystander)
    assert os.path.exists("told"), bystander
    os.remove("told")

# With no bystander, that holds however briefly it was under the stage.
stop("trap 'sleep 30 & echo $! > left; exit 1' TERM")
assert not is_running(int(wait_for("left")))
