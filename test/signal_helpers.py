"""Shared by the scripts here that signal the runner."""
import os
import resource
import signal
import subprocess
import time

PROGRAM = os.environ["PROGRAM"]
resource.setrlimit(resource.RLIMIT_CORE, (0, 0))  # SIGQUIT would dump core.


def wait_for(name):
    deadline = time.monotonic() + 20
    while not (os.path.exists(name) and os.path.getsize(name)):
        assert time.monotonic() < deadline, f"{name} wasn't written"
        time.sleep(0.005)
    with open(name) as file:
        text = file.read()
    os.remove(name)
    return text


def start(*stages, ignoring=None, under=()):
    def set_signals():
        for number in signal.SIGINT, signal.SIGTERM, signal.SIGHUP, signal.SIGQUIT:
            signal.signal(number, signal.SIG_IGN if number == ignoring else signal.SIG_DFL)

    return subprocess.Popen(
        [*under, PROGRAM, *stages], stdin=subprocess.DEVNULL, stdout=subprocess.DEVNULL,
        stderr=subprocess.PIPE, text=True, start_new_session=True, preexec_fn=set_signals)


def report_of(runner, expected_status):
    report = runner.communicate(timeout=20)[1]
    assert runner.returncode == expected_status, (runner.returncode, report)
    return report


def is_running(pid):
    try:
        with open(f"/proc/{pid}/stat") as stat:
            return stat.read().split()[2] != "Z"
    except (FileNotFoundError, ProcessLookupError):
        return False
