#!/usr/bin/env python3
"""However a run is stopped, a parent that then pauses itself is resumed, and gets to finish."""
import os
import signal

from signal_helpers import READY, under_su, wait_for
from stop_helpers import Run, Signal, Stall, check_all


# The child is in a group of its own, so that it's still there for the runner to pause.
def su(delay, command=f"setsid {READY}", name="finished"):
    return under_su(command, outlives="TERM,HUP,INT,QUIT", delay=delay, finished=name)


# These differ in when the parent pauses, and in what keeps the run waiting for it.
PIPELINES = [
    [f"exec {su(0.01)}"],
    [f"{su(0.01)}; true"],
    [f"{su(0.6)}; true"],
    [f"{su(0.05)} 2> /dev/null; true"],
    [f"{su(0.6)} 2> /dev/null; true", "trap '' TERM HUP INT QUIT; cat"],
    [f"{su(0.05, su(0.05, su(0.05, name='inner'), 'middle'))}; true"],
    [f"timeout 30 {su(0.05)}; true"],
]

WAYS = [Stall(0.5), Signal(os.kill, signal.SIGTERM), Signal(os.kill, signal.SIGINT)] + [
    Signal(os.killpg, number) for number in (signal.SIGTERM, signal.SIGHUP, signal.SIGINT, signal.SIGQUIT)]


def check(folder, case):
    way, pipeline = case
    run = Run(folder, way, pipeline)
    run.stop(after=0.3)
    run.report()
    wait_for(f"{folder}/finished")


check_all(check, [(way, pipeline) for way in WAYS for pipeline in PIPELINES])
