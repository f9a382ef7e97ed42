#!/usr/bin/env python3
"""A runner that's told to stop passes that on, leaves nothing running, and blames nobody for it."""
import os
import pty
import signal
import subprocess
import time

from signal_helpers import IDLE, PROGRAM, held_paused, is_running, report_of, start, wait_for

# A command that runs under the stage's shell, and not in its place.
SLEEPER = "sh -c 'echo $$ > pid; exec sleep 30'; true"

# A signal to the runner alone reaches that command, before its reader sees an end of input.
for number in signal.SIGTERM, signal.SIGHUP, signal.SIGINT:
    runner = start(SLEEPER, "sh -c 'cat; touch committed'; true")
    pid = int(wait_for("pid"))
    runner.send_signal(number)
    report = report_of(runner, -number)
    assert f"interrupted by {number.name}" in report and "FAILED" not in report, report
    assert not os.path.exists("committed")
    assert not is_running(pid), "the command is still running"

# A signal to the whole group races with the stages' exits.
for _ in range(30):
    runner = start(SLEEPER, "exec cat", "exec cat")
    wait_for("pid")
    os.killpg(runner.pid, signal.SIGTERM)
    report = report_of(runner, -signal.SIGTERM)
    assert "interrupted by SIGTERM" in report and "FAILED" not in report, report

# A signal that comes as soon as the first stage has started still gets a report.
for _ in range(30):
    runner = start("kill -TERM $PPID; exec sleep 30", *["exec cat"] * 10)
    assert "interrupted by SIGTERM" in report_of(runner, -signal.SIGTERM)

# A command gets the time to clean up, and the run doesn't pass for a success.
runner = start("sh -c 'trap \"sleep 0.3; echo tidied >&2; exit 0\" TERM; echo > ready;"
               f" {IDLE}'; true")
wait_for("ready")
runner.terminate()
assert "| tidied" in report_of(runner, -signal.SIGTERM)

# So does one that was signaled with the whole group, as by `timeout` or `systemctl stop`. The runner is
# stopped meanwhile, so that the stages' shells are sure to die before it can adopt their commands.
TIDY = ("sh -c 'trap \"sleep 0.3; echo tidying >&2; echo > tidied; exit 1\" TERM HUP; echo $PPID > pid;"
        f" {IDLE}'; true")


def check_cleanup(number, *stages):
    runner = start(*stages)
    shell = int(wait_for("pid"))
    with held_paused(runner.pid):
        os.killpg(runner.pid, number)
        while is_running(shell):
            time.sleep(0.005)
    assert "| tidying" in report_of(runner, -number), (number, stages)
    wait_for("tidied")


for number in signal.SIGTERM, signal.SIGHUP:
    for before in [], ["sleep 30"]:
        for after in [], ["cat"]:
            check_cleanup(number, *before, TIDY, *after)

# But a daemon that holds the stage's standard error doesn't keep the runner for good.
runner = start("(setsid sleep 40 > /dev/null & echo $! > daemon); " + SLEEPER)
pid = int(wait_for("daemon"))
wait_for("pid")
runner.terminate()
report_of(runner, -signal.SIGTERM)
os.kill(pid, signal.SIGKILL)

# The stages get SIGHUP for a SIGHUP, and SIGTERM for the others. Even if they all exit with 0 then,
# the runner ends by the signal that it got.
for number in signal.SIGTERM, signal.SIGHUP, signal.SIGINT, signal.SIGQUIT:
    traps = "".join(f"trap 'echo {name} > got; exit 0' {name}; " for name in ("TERM", "HUP"))
    runner = start(f"{traps}echo > ready; {IDLE}")
    wait_for("ready")
    runner.send_signal(number)
    report = report_of(runner, -number)
    assert f"interrupted by {number.name}" in report and "exited with 0" in report, report
    assert wait_for("got") == ("HUP\n" if number == signal.SIGHUP else "TERM\n")

# A stage that won't stop doesn't trap the user. A second SIGINT, or a SIGTERM five seconds later,
# ends the runner with no report, and the stage's shell is killed. A SIGINT that came within 200 ms
# of the first would count as a copy of it.
for number, pause in (signal.SIGINT, 0.5), (signal.SIGTERM, 5.5):
    runner = start(f"trap 'echo > asked' TERM; echo $$ > pid; {IDLE}")
    pid = int(wait_for("pid"))
    runner.send_signal(number)
    wait_for("asked")
    time.sleep(pause)
    runner.send_signal(number)
    assert "whichstage" not in report_of(runner, -number)
    deadline = time.monotonic() + 10
    while is_running(pid):
        assert time.monotonic() < deadline, "the stage is still running"
        time.sleep(0.05)

# A stage that had already failed is still blamed.
runner = start("exit 3", "cat; sleep 0.5; " + SLEEPER)
wait_for("pid")
runner.terminate()
assert "Likely culprit: stage 1" in report_of(runner, -signal.SIGTERM)

# A stopped stage is ended too.
runner = start("(sleep 0.2; echo > ready) & kill -STOP $$")
wait_for("ready")
runner.terminate()
report_of(runner, -signal.SIGTERM)

# Bash makes the logger in `2> >(logger)` a child of the runner. It's no part of the pipeline, and has
# to live to get the report.
runner = subprocess.Popen(
    ["bash", "-c", 'exec "$0" "$1" 2> >(cat > log)', PROGRAM, SLEEPER], start_new_session=True)
wait_for("pid")
runner.terminate()
assert runner.wait(20) == -signal.SIGTERM
assert "interrupted by SIGTERM" in wait_for("log")

# No child that the runner began with is signaled or waited for, whatever the signal.
for number in signal.SIGTERM, signal.SIGHUP, signal.SIGINT, signal.SIGQUIT:
    for traps in "", "trap '' TERM HUP;":
        bystander = f"({traps} exec sleep 30) 2> /dev/null & echo $! > bystander"
        runner = start(SLEEPER, "cat", under=["sh", "-c", f'{bystander}; exec "$0" "$@"'])
        pid = int(wait_for("bystander"))
        command = int(wait_for("pid"))
        runner.send_signal(number)
        report_of(runner, -number)
        assert is_running(pid), "the bystander was killed"
        assert not is_running(command), "the command is still running"
        os.kill(pid, signal.SIGKILL)

# Under nohup, a hangup changes nothing.
runner = start("echo > ready; sleep 0.3", ignoring=signal.SIGHUP)
wait_for("ready")
runner.send_signal(signal.SIGHUP)
assert report_of(runner, 0) == ""

# On a terminal, a stage can read the keyboard, and gets Ctrl-C just once.
pid, terminal = pty.fork()
if pid == 0:
    signal.signal(signal.SIGINT, signal.SIG_DFL)
    os.execv(PROGRAM, [PROGRAM, "true", "trap 'echo interrupt >> seen' INT; read word < /dev/tty;"
                       " echo $word > ready; for i in $(seq 50); do sleep 0.02; done"])
os.write(terminal, b"typed\n")
assert wait_for("ready") == "typed\n"
time.sleep(0.2)
os.write(terminal, b"\x03")
assert os.waitstatus_to_exitcode(os.waitpid(pid, 0)[1]) == -signal.SIGINT
assert wait_for("seen") == "interrupt\n"
