#!/usr/bin/env python3
"""The keyboard's signals are passed on as SIGTERM, but only outside the runner's group."""
import os
import pty
import shlex
import signal
import time

from signal_helpers import IDLE, PROGRAM, PYTHON, held_paused, is_running, wait_for

KEYS = {signal.SIGINT: b"\x03", signal.SIGQUIT: b"\x1c"}


# If the runner `is_late`, it's kept stopped until the rest of its group has acted on the key.
def press(number, *stages, is_late=False):
    runner, terminal = pty.fork()
    if runner == 0:
        for each in KEYS:
            signal.signal(each, signal.SIG_DFL)
        os.execv(PROGRAM, [PROGRAM, *stages])
    wait_for("ready")
    time.sleep(0.25)  # Now nothing is new enough to pass for cleanup.
    began = time.monotonic()
    if is_late:
        with held_paused(runner):
            os.write(terminal, KEYS[number])
            time.sleep(0.02)
    else:
        os.write(terminal, KEYS[number])
    assert os.waitstatus_to_exitcode(os.waitpid(runner, 0)[1]) == -number, stages
    assert time.monotonic() - began < 15, stages
    os.close(terminal)


# The terminal misses a loader under `timeout`, whether or not it kills the process above that.
with open("load.sh", "w") as file:
    file.write("trap 'echo rolled back > fate; exit 1' TERM\n"
               "sh -c 'echo > ready; cat; echo > committed'\n")

LOAD = "timeout 30 sh load.sh"
FRAIL = f"exec {PYTHON} -c " + shlex.quote(
    "import signal, subprocess, sys; signal.signal(2, signal.SIG_DFL); subprocess.run(sys.argv[1:])")
for number in KEYS:
    for is_late in False, True:
        for stages in [
            ["seq 500; sleep 30", f"{LOAD}; true"],
            ["seq 500; sleep 30", f"exec {LOAD}"],
            ["seq 500; sleep 30", f"trap : INT QUIT; {LOAD}; true"],
            ["seq 500; sleep 30", "cat", f"{FRAIL} {LOAD}"],
            [f"{FRAIL} timeout 30 sh -c 'sleep 30 | sh load.sh'"],
        ]:
            press(number, *stages, is_late=is_late)
            assert not os.path.exists("committed"), (number, stages)
            assert wait_for("fate") == "rolled back\n"

for number in KEYS:
    # Nothing in the group gets SIGTERM, not even a recent orphan, and that one isn't waited for.
    press(number, "trap 'echo > termed' TERM;"
          " trap 'sleep 0.2; sleep 30 2> /dev/null & echo $! > left; exit 1' INT QUIT;"
          f" trap '' HUP; echo > ready; {IDLE}")
    pid = int(wait_for("left"))
    assert is_running(pid) and not os.path.exists("termed")
    os.kill(pid, signal.SIGKILL)

    # Cleanup runs to its end, even outside the group.
    press(number, f"trap 'timeout 9 sleep 0.3 && echo > tidied; exit 1' INT QUIT; echo > ready; {IDLE}")
    wait_for("tidied")

    # A service that it starts there is left running.
    press(number, "trap 'sleep 0.2; setsid sleep 30 2> /dev/null & echo $! > left; sleep 0.1; exit 1' INT QUIT;"
          f" echo > ready; {IDLE}")
    pid = int(wait_for("left"))
    assert is_running(pid)
    os.kill(pid, signal.SIGKILL)

    # Cleanup also finishes in a command that's told to stop, under an orphan that isn't.
    tidy = f"trap 'trap : TERM; sleep 0.6; echo > tidied; exit 1' TERM; echo > ready; {IDLE}"
    press(number, f"trap 'sleep 0.2; exit 1' INT QUIT; (timeout 30 sh -c {shlex.quote(tidy)}; true) & wait")
    os.remove("tidied")
