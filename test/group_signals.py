#!/usr/bin/env python3
"""A signal to the runner's whole group reaches each process once, however late the runner is."""
import os
import shlex
import signal
import time
from pathlib import Path

from signal_helpers import PYTHON, READY, held_paused, report_of, start, wait_for


# The runner is kept stopped until the file `done` shows that the group has acted on the signal.
def signal_group(number, stages, done):
    runner = start(*stages)
    wait_for("ready")
    time.sleep(0.2)  # Now nothing is new enough to pass for cleanup.
    with held_paused(runner.pid):
        os.killpg(runner.pid, number)
        wait_for(done)
    return report_of(runner, -number)


# A second signal would make dash skip the rest of this `&&`.
TIDY = "sh -c 'echo > tidying; sleep 0.2' && echo tidied >&2"
stage = f"trap {shlex.quote(f'trap : TERM; {TIDY}; exit 1')} TERM; {READY}"
assert "| tidied" in signal_group(signal.SIGTERM, [stage], "tidying")

# However a command cleans up, and whatever it runs under, it gets to finish.
with open("tidy.py", "w") as file:
    file.write("""
import signal, sys, time
for number in signal.SIGTERM, signal.SIGHUP, signal.SIGINT, signal.SIGQUIT:
    signal.signal(number, lambda *_: sys.exit(1))
try:
    print(file=open("ready", "w"), flush=True)
    time.sleep(30)
finally:
    print(file=open("tidying", "w"), flush=True)
    time.sleep(0.2)
    print("tidied", file=sys.stderr)
""")

NAMES = "TERM HUP INT QUIT"
CLEANERS = [f"exec {PYTHON} tidy.py"] + [
    f"trap {shlex.quote(cleanup)} {NAMES}; {READY}"
    for cleanup in [
        f"trap - {NAMES}; {TIDY}; exit 1",
        f"trap exit {NAMES}; {TIDY}; exit 1",
        f"trap - {NAMES}; timeout 20 {TIDY}; exit 1",
        f"exec sh -c {shlex.quote(f'{TIDY}; exit 1')}",
    ]
]

for cleaner in CLEANERS:
    child = f"sh -c {shlex.quote(cleaner)}; exit 1"
    for number, stage in [
        (signal.SIGTERM, cleaner), (signal.SIGTERM, child), (signal.SIGHUP, f"trap : HUP; {child}"),
        (signal.SIGINT, cleaner), (signal.SIGINT, child), (signal.SIGQUIT, cleaner), (signal.SIGQUIT, child),
    ]:
        report = signal_group(number, [stage], "tidying")
        assert "| tidied" in report, (stage, report)


# Other signals don't pass for that one, so a command under a trap is still told to stop.
def children(pid):
    lists = Path(f"/proc/{pid}/task").glob("*/children")
    return [int(word) for listed in lists for word in listed.read_text().split()]


def signal_children(runner, shell):
    for pid in children(runner.pid):
        os.kill(pid, signal.SIGTERM)
    runner.terminate()


def signal_all_but_the_stage(runner, shell):
    for pid in children(runner.pid):
        if pid != shell:
            for target in pid, *children(pid):
                os.kill(target, signal.SIGTERM)
    time.sleep(1)
    runner.terminate()


def interrupt_group(runner, shell):
    os.killpg(runner.pid, signal.SIGINT)


for stop, number in [
    (signal_children, signal.SIGTERM),
    (signal_all_but_the_stage, signal.SIGTERM),
    (interrupt_group, signal.SIGINT),
]:
    runner = start("trap '' INT; trap : TERM; sh -c 'echo $PPID > shell; exec sleep 30'; true")
    shell = int(wait_for("shell"))
    time.sleep(0.2)
    stop(runner, shell)
    report_of(runner, -number)

# A program ignores SIGINT and SIGQUIT while it's in system(), and no longer by the time that the runner
# looks. It hasn't had the signal, so it's still told to stop.
CALLER = f"exec {PYTHON} -c " + shlex.quote(
    f"import os, time; os.system({READY!r}); print(file=open('returned', 'w'), flush=True); time.sleep(5)")
for number in signal.SIGINT, signal.SIGQUIT:
    report = signal_group(number, [CALLER], "returned")
    assert "was killed by SIGTERM" in report, report

# `timeout` signals the runner and then the group. The runner may have acted on its first copy by the time
# of the second, and still has to stop a loader outside the group, and report.
for number in signal.SIGTERM, signal.SIGHUP, signal.SIGINT, signal.SIGQUIT:
    for gap in 0.001, 0.005, 0.05:
        runner = start("-q", "sleep 30", "timeout 30 sh -c 'echo > ready; cat; echo > committed'; true")
        wait_for("ready")
        time.sleep(0.2)
        runner.send_signal(number)
        time.sleep(gap)
        os.killpg(runner.pid, number)
        report = report_of(runner, -number)
        assert report.startswith(f"whichstage: the pipeline was interrupted by {number.name}"), report
        assert not os.path.exists("committed"), (number, gap)
