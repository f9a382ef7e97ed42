#!/usr/bin/env python3
"""What cleanup leaves behind is a daemon, unless it goes on holding a link or a stage's standard error."""
import ctypes
import os
import shlex
import signal
import time

from signal_helpers import PYTHON, READY, is_running, report_of, start, wait_for
from stop_helpers import Run, Signal, Stall, check_all

# Even root can't see what a process holds without CAP_SYS_PTRACE, once that process has asked for it.
ctypes.CDLL(None).prctl(24, 19, 0, 0, 0)  # PR_CAPBSET_DROP

# This notes any signal, and takes a moment to end by it. Each argument is a step to take first.
with open("service.py", "w") as file:
    file.write("""
import ctypes, os, select, signal, sys, time
stops = {signal.SIGTERM, signal.SIGHUP}
signal.pthread_sigmask(signal.SIG_BLOCK, stops)

def close():
    for descriptor in range(3):
        os.dup2(os.open(os.devnull, os.O_RDWR), descriptor)

def close_late():
    parent = os.getppid()
    print(file=open("begun", "w"), flush=True)
    while os.getppid() == parent:
        time.sleep(0.002)
    time.sleep(0.05)
    close()

def hide():
    ctypes.CDLL(None).prctl(4, 0, 0, 0, 0)  # PR_SET_DUMPABLE

def leave_streams_to_child():
    if os.fork():
        close()
        signal.pthread_sigmask(signal.SIG_UNBLOCK, stops)
        os.wait()
        sys.exit()

def scatter():
    signal.signal(signal.SIGCHLD, signal.SIG_IGN)
    if os.fork():
        return
    while os.path.exists(f"/proc/{service}"):
        os.system("sleep 0.1 &")
        time.sleep(0.005)
    os._exit(0)

def await_end_of_input():
    print(file=open("begun", "w"), flush=True)
    while not stops & signal.sigpending() and not select.select([0], [], [], 0.01)[0]:
        pass
    if not stops & signal.sigpending():
        print(file=open("committed", "w"), flush=True)

service = os.getpid()
for step in sys.argv[1:]:
    globals()[step]()
print(os.getpid(), file=open("pid", "w"), flush=True)
print(file=open("begun", "w"), flush=True)
if signal.sigtimedwait(stops, 40):
    print(file=open("told", "w"), flush=True)
    time.sleep(0.1)
""")

SERVICE = f"{PYTHON} ../service.py"
QUIET = "< /dev/null > /dev/null 2>&1"
UNTIL_BEGUN = "until [ -e begun ]; do sleep 0.01; done"

# Each of these is a trap's cleanup, in a stage that has a link on each side.
DAEMONS = [
    f"{SERVICE} {QUIET} &",
    f"setsid -f {SERVICE} {QUIET};",
    f"sleep 0.3; nohup {SERVICE} {QUIET} & sleep 0.3;",
    f"sleep 0.3; ({SERVICE}; true) {QUIET} &",
    f"sleep 0.3; {SERVICE} close_late & {UNTIL_BEGUN};",
    f"sleep 0.3; {SERVICE} scatter {QUIET} & {UNTIL_BEGUN};",
    f"sleep 0.3; {SERVICE} hide > /dev/null & {UNTIL_BEGUN};",
]

HOLDERS = [
    f"sleep 0.3; {command} & {UNTIL_BEGUN};"
    for command in [
        f"{SERVICE} > /dev/null",
        f"{SERVICE} 2> /dev/null",
        f"exec 3<&0; {SERVICE} <&3 3<&- > /dev/null 2>&1",
        f"setsid {SERVICE} 7>&2 {QUIET}",
        f"{SERVICE} leave_streams_to_child",
    ]
]

WAYS = [Stall(0.5), Signal(os.kill, signal.SIGTERM), Signal(os.kill, signal.SIGHUP),
        Signal(os.killpg, signal.SIGTERM), Signal(os.killpg, signal.SIGINT)]


def check(folder, case):
    way, cleanup = case
    names = "TERM HUP INT"
    stage = f"trap {shlex.quote(f'trap : {names}; {cleanup} exit 1')} {names}; {READY}"
    run = Run(folder, way, [stage, "cat"], writer="sleep 30")
    run.stop()
    run.report()
    pid = int(wait_for(f"{folder}/pid"))
    if cleanup in DAEMONS:
        time.sleep(0.1)
        assert is_running(pid) and not os.path.exists(f"{folder}/told"), case
        os.kill(pid, signal.SIGKILL)
    else:
        assert os.path.exists(f"{folder}/told") and not is_running(pid), case


check_all(check, [(way, cleanup) for way in WAYS for cleanup in DAEMONS + HOLDERS])

# A loader's input doesn't end while it's being given time to let go. A link closes 250 ms after its
# writer has ended, and the loader loses its parent 120 ms into that.
os.mkdir("loader")
os.mkfifo("loader/writing")
cleanup = f"exec 3<&0; {SERVICE} await_end_of_input <&3 & cat writing; sleep 0.12; exit 1"
runner = start(
    f"cd loader; trap {shlex.quote(f'{UNTIL_BEGUN}; exec 3> writing; sleep 0.1; exit 1')} TERM; sleep 30",
    f"cd loader; trap {shlex.quote(cleanup)} TERM; {READY}")
wait_for("loader/ready")
time.sleep(0.2)
runner.terminate()
report_of(runner, -signal.SIGTERM)
assert os.path.exists("loader/told") and not os.path.exists("loader/committed")
