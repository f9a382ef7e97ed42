#!/usr/bin/env python3
"""However a run is stopped, a parent that then pauses itself is resumed, and gets to finish."""
import os
import signal
import time
from concurrent.futures import ThreadPoolExecutor

from signal_helpers import READY, report_of, start, under_su, wait_for


# The child is in a group of its own, so that it's still there for the runner to pause.
def su(delay, command=f"setsid {READY}", name="finished"):
    return under_su(command, outlives="TERM,HUP,INT,QUIT", delay=delay, finished=name)


# These differ in when the parent pauses, and in what keeps the run waiting for it.
PIPELINES = [
    [f"exec {su(0.01)}"],
    [f"{su(0.01)}; true"],
    [f"{su(0.6)}; true"],
    [f"{su(0.05)} 2> /dev/null; true"],
    [f"{su(0.6)} 2> /dev/null; true", "trap '' TERM HUP INT QUIT; cat"],
    [f"{su(0.05, su(0.05, su(0.05, name='inner'), 'middle'))}; true"],
    [f"timeout 30 {su(0.05)}; true"],
]

STOPS = [("stall", None), (os.kill, signal.SIGTERM), (os.kill, signal.SIGINT)] + [
    (os.killpg, number) for number in (signal.SIGTERM, signal.SIGHUP, signal.SIGINT, signal.SIGQUIT)]


def check(index, case):
    (send, number), pipeline = case
    folder = f"case{index}"
    os.mkdir(folder)
    stages = [f"cd {folder}; {stage}" for stage in pipeline]
    ticker = f"until [ -e {folder}/quiet ]; do echo; sleep 0.02; done"
    runner = start(*(["--stall", "0.5", ticker] if send == "stall" else []), *stages)
    wait_for(f"{folder}/ready")
    time.sleep(0.3)  # Now nothing is new enough to pass for cleanup.
    if send == "stall":
        open(f"{folder}/quiet", "w").close()
    else:
        send(runner.pid, number)
    report_of(runner, 124 if send == "stall" else -number)
    wait_for(f"{folder}/finished")


cases = [(stop, pipeline) for stop in STOPS for pipeline in PIPELINES]
with ThreadPoolExecutor(4) as pool:
    list(pool.map(check, range(len(cases)), cases))
