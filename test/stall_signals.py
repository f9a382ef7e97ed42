#!/usr/bin/env python3
"""How the limit of --stall gets along with interruptions and suspensions."""
import os
import signal
import time

from signal_helpers import is_running, report_of, start, until_file, wait_for

# An interruption cancels the limit, however long the cleanup is quiet.
runner = start("-q", "--stall", "1.5", "sleep 0.5; kill -TERM $PPID; sleep 20",
               "trap 'sleep 3 && echo tidied >&2; exit 1' TERM; sleep 20")
report = report_of(runner, -signal.SIGTERM)
assert "interrupted by SIGTERM" in report and "| tidied" in report, report
assert "stalled" not in report.lower(), report

# One that comes after the stall only changes how the runner ends.
for number in signal.SIGTERM, signal.SIGHUP, signal.SIGINT, signal.SIGQUIT:
    tidy = f"trap - TERM; echo > tidying; {until_file('sent')}; sleep 0.3 && rm sent"
    runner = start("-q", "--stall", "0.5", f"trap '{tidy}' TERM; sleep 20", "cat")
    wait_for("tidying")
    runner.send_signal(number)
    open("sent", "w").close()
    report = report_of(runner, -number)
    assert report.startswith("whichstage: the pipeline stalled at stage 1."), report
    assert "waiting for input" in report and "interrupted" not in report, report
    assert not os.path.exists("sent"), "the cleanup was cut short"

# There's still a report if the stages have ended by then, and only their messages are held up.
runner = start("--stall", "0.5", "echo $$ > pid; exec yes >&2")
pid, deadline = int(wait_for("pid")), time.monotonic() + 20
while is_running(pid):
    assert time.monotonic() < deadline, "the stage is still running"
    time.sleep(0.05)
time.sleep(0.5)
runner.terminate()
assert "the pipeline stalled at stage 1." in report_of(runner, -signal.SIGTERM)

# A suspension doesn't count, whether or not the stages are suspended too.
for send in os.kill, os.killpg:
    runner = start("--stall", "1", "echo > ready; until rm resumed 2> /dev/null; do sleep 0.02; done", "cat")
    wait_for("ready")
    send(runner.pid, signal.SIGSTOP)
    time.sleep(1.5)
    send(runner.pid, signal.SIGCONT)
    time.sleep(0.2)
    open("resumed", "w").close()
    assert report_of(runner, 0) == ""

# But the quiet times between suspensions add up.
runner = start("--stall", "1", "echo > ready; sleep 30")
wait_for("ready")
for rounds in range(20):
    time.sleep(0.3)
    if runner.poll() is not None:
        break
    runner.send_signal(signal.SIGSTOP)
    time.sleep(0.3)
    runner.send_signal(signal.SIGCONT)
assert runner.poll() == 124
