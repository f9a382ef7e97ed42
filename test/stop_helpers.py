"""Shared by the scripts here that try each of their cases with several ways to stop a run."""
import os
import signal
import time
from concurrent.futures import ThreadPoolExecutor
from dataclasses import dataclass
from typing import Callable

from signal_helpers import report_of, start, wait_for


@dataclass
class Signal:
    """Stops a run by calling `send`, such as os.kill, with the runner's process ID and `number`."""
    send: Callable
    number: signal.Signals

    @property
    def status(self):
        return -self.number

    def first_arguments(self, folder, writer):
        return [writer] if writer else []

    def stop(self, runner, folder):
        self.send(runner.pid, self.number)


@dataclass
class Stall:
    """Keeps a run moving with a ticker in its first stage, and stops it by letting that go quiet."""
    seconds: float
    number = signal.SIGTERM  # A stall counts as this signal.
    status = 124

    def first_arguments(self, folder, writer):
        ticker = f"until [ -e {folder}/quiet ]; do echo; sleep 0.02; done"
        return ["--stall", str(self.seconds), f"{ticker}; {writer}" if writer else ticker]

    def stop(self, runner, folder):
        open(f"{folder}/quiet", "w").close()


class Run:
    """Runs `stages` in a new folder, after `writer` if there is one, until one of them writes `ready`."""

    def __init__(self, folder, way, stages, writer=None, options=()):
        os.mkdir(folder)
        self.folder, self.way = folder, way
        stages = [f"cd {folder}; {stage}" for stage in stages]
        self.runner = start(*options, *way.first_arguments(folder, writer), *stages)
        self.ready = wait_for(f"{folder}/ready")

    def stop(self, after=0.2):
        time.sleep(after)  # Now nothing is new enough to pass for cleanup.
        self.way.stop(self.runner, self.folder)

    def report(self):
        return report_of(self.runner, self.way.status)


def check_all(check, cases):
    """Calls `check` with a folder's name and each case, several at a time."""
    with ThreadPoolExecutor(4) as pool:
        list(pool.map(check, [f"case{index}" for index in range(len(cases))], cases))
