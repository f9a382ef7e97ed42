"""Shared by the scripts here that signal the runner."""
import os
import resource
import shlex
import signal
import subprocess
import sys
import time
from contextlib import contextmanager

PROGRAM = os.environ["PROGRAM"]
resource.setrlimit(resource.RLIMIT_CORE, (0, 0))  # SIGQUIT would dump core.

# These are commands for stages. A shell runs its traps between IDLE's short sleeps.
PYTHON = f"{shlex.quote(sys.executable)} -IS"
IDLE = "for i in $(seq 1000); do sleep 0.02; done"
READY = "sh -c 'echo > ready; exec sleep 30'"


def until_file(name):
    return f"for i in $(seq 1000); do [ -e {name} ] && break; sleep 0.02; done"


def under_su(command, outlives, delay=0, finished=os.devnull):
    script = os.path.join(os.path.dirname(os.path.abspath(__file__)), "su.py")
    return f"{PYTHON} {shlex.quote(script)} {outlives} {delay} {finished} {command}"


def wait_for(name):
    deadline = time.monotonic() + 20
    while not (os.path.exists(name) and os.path.getsize(name)):
        assert time.monotonic() < deadline, f"{name} wasn't written"
        time.sleep(0.005)
    with open(name) as file:
        text = file.read()
    os.remove(name)
    return text


def start(*stages, ignoring=None, under=()):
    def set_signals():
        for number in signal.SIGINT, signal.SIGTERM, signal.SIGHUP, signal.SIGQUIT:
            signal.signal(number, signal.SIG_IGN if number == ignoring else signal.SIG_DFL)

    return subprocess.Popen(
        [*under, PROGRAM, *stages], stdin=subprocess.DEVNULL, stdout=subprocess.DEVNULL,
        stderr=subprocess.PIPE, text=True, start_new_session=True, preexec_fn=set_signals)


@contextmanager
def held_paused(runner_pid):
    """Keeps the runner from noticing what happens inside the block until that has ended."""
    os.kill(runner_pid, signal.SIGSTOP)
    os.waitpid(runner_pid, os.WUNTRACED)
    yield
    os.kill(runner_pid, signal.SIGCONT)


def report_of(runner, expected_status):
    report = runner.communicate(timeout=20)[1]
    assert runner.returncode == expected_status, (runner.returncode, report)
    return report


def is_running(pid):
    try:
        with open(f"/proc/{pid}/stat") as stat:
            return stat.read().split()[2] != "Z"
    except (FileNotFoundError, ProcessLookupError):
        return False
