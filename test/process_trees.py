#!/usr/bin/env python3
"""Whatever a loader runs under, it's told to stop before its input ends, and all cleanup finishes."""
import os
import random
import shlex
import signal
import time

from signal_helpers import PYTHON, held_paused, under_su, wait_for
from stop_helpers import Run, Signal, Stall, check_all

# This keeps the signal pending, so that it can tell exactly which came first. When it's ready, it
# gives its group, and the signals that it doesn't ignore.
with open("loader.py", "w") as file:
    file.write("""
import os, select, signal, time
stops = {signal.SIGTERM, signal.SIGHUP}
stops |= {number for number in (signal.SIGINT, signal.SIGQUIT) if signal.getsignal(number) != signal.SIG_IGN}
signal.pthread_sigmask(signal.SIG_BLOCK, stops)
print(os.getpgrp(), *map(int, stops), file=open("ready", "w"), flush=True)
while not stops & signal.sigpending() and not select.select([0], [], [], 0.05)[0]:
    pass
fate = [] if stops & signal.sigpending() else ["committed"]
time.sleep(0.05)
fate += [number.name for number in signal.sigpending()]
print(*fate, file=open("fate", "w"), flush=True)
""")

LOADER = f"{PYTHON} ../loader.py"
WRITER = "sleep 30"
STOPS = [signal.SIGTERM, signal.SIGHUP]
KEYS = [signal.SIGINT, signal.SIGQUIT]


def shell(line, name="sh"):
    return f"{name} -c {shlex.quote(line)}"


# The cleanup fails if its command is signaled, or if the shell didn't wait for its own.
def with_trap(command):
    names = "TERM HUP INT QUIT"
    tidy = f"trap : {names}; [ $status != 147 ] && sleep 0.1 && echo > tidied.$$; exit 1"
    return f"echo > trapped.$$; trap {shlex.quote('status=$?; ' + tidy)} {names}; {command}; true"


# Each of these runs a command as its child.
PARENTS = {
    "shell": lambda command: shell(f"{command}; true"),
    "trap": lambda command: shell(with_trap(command)),
    "ignore": lambda command: shell(f"trap '' TERM HUP; env --default-signal {command}; true"),
    "forward": lambda command: shell(
        "".join(f"trap 'kill -{name} $!; wait' {name}; " for name in ("TERM", "HUP"))
        + f"exec 3<&0; {command} <&3 & wait"),
    "jobs": lambda command: shell(f"set -m; {with_trap(command)}", "bash"),
    "timeout": lambda command: f"timeout 30 {command}",
    "session": lambda command: f"setsid -fw {command}",
    "group": lambda command: f"{PYTHON} -c " + shlex.quote(
        "import os, subprocess, sys; os.getpid() == os.getpgrp() or os.setpgrp();"
        " subprocess.run(sys.argv[1:])") + f" {command}",
    "like su": lambda command: under_su(command, outlives="TERM,HUP"),
    "thread": lambda command: f"{PYTHON} -c " + shlex.quote(
        "import subprocess, sys, threading;"
        "threading.Thread(target=subprocess.run, args=[sys.argv[1:]]).start()") + f" {command}",
}


def under(parents, command):
    for parent in reversed(parents):
        command = PARENTS[parent](command)
    return command


# Each of these returns the stages, with the loader's writer in another place.
WRITERS = {
    "earlier stage": lambda parents: [WRITER, under(parents, LOADER)],
    "same stage": lambda parents: [f"{WRITER} | {under(parents, LOADER)}"],
    "older sibling": lambda parents: [under(parents, shell(f"{WRITER} | {LOADER}"))],
    "younger sibling": lambda parents: [
        under(parents, shell(f"mkfifo rows; {LOADER} < rows & {WRITER} > rows; true"))],
    "parent": lambda parents: [under(parents, shell(f"exec {WRITER} > >({LOADER})", "bash"))],
    "child": lambda parents: [under(parents, shell(f"exec {LOADER} < <({WRITER})", "bash"))],
}


# The runner then learns of the signal and of the writer's end at the same moment.
def kill_group_while_stopped(runner, number):
    with held_paused(runner):
        os.killpg(runner, number)
        time.sleep(0.02)


def check(folder, case):
    way, writer, parents = case
    run = Run(folder, way, WRITERS[writer](parents), options=["--events"])
    group, *heeded = map(int, run.ready.split())
    run.stop()
    number = way.number
    fate = wait_for(f"{folder}/fate")
    is_passed_on_as_term = number in KEYS and (group != run.runner.pid or number not in heeded)
    assert fate == ("SIGTERM\n" if is_passed_on_as_term else f"{number.name}\n"), (case, fate)

    report = run.report()
    assert "FAILED" not in report and "was stopped" not in report, (case, report)
    for name in os.listdir(folder):
        if name.startswith("trapped"):
            assert os.path.exists(f"{folder}/{name.replace('trapped', 'tidied')}"), (case, report)


draw = random.Random(1)
stacks = [[outer, inner] for outer in PARENTS for inner in PARENTS]
stacks += [draw.choices(list(PARENTS), k=draw.randrange(7)) for _ in range(30)]
cases = [
    (Signal(os.kill, draw.choice(STOPS)), draw.choice(list(WRITERS)), parents)
    for parents in stacks
]

# Linux sends SIGHUP to a group that loses its last tie to its session while a member is stopped.
cases += [(Signal(os.kill, signal.SIGTERM), "earlier stage", ["session", "shell", "timeout"])] * 5
cases += [(Signal(os.kill, signal.SIGTERM), "earlier stage", ["session", "shell", "group", "shell"])] * 5

# A signal to the whole group kills a writer at once, so only a link can keep its reader's input open.
cases += [
    (Signal(draw.choice([os.killpg, kill_group_while_stopped]), draw.choice(STOPS)), "earlier stage", parents)
    for parents in draw.sample(stacks, 40)
]

# With no link to wait for, the run could be over before the runner has noticed the signal.
cases += [(Signal(kill_group_while_stopped, signal.SIGTERM), "older sibling", ["timeout"])] * 10

# A stalled run is stopped in the same way.
cases += [(Stall(1), draw.choice(list(WRITERS)), parents) for parents in draw.sample(stacks, 24)]

# There's no terminal, so SIGINT and SIGQUIT to the group are like the others. A loader that has had
# one gets nothing more, and any other gets SIGTERM.
cases += [
    (Signal(send, number), "earlier stage", parents)
    for number in KEYS
    for parents in [[parent] for parent in PARENTS] + draw.sample(stacks, 15)
    for send in (os.killpg, kill_group_while_stopped)
]

check_all(check, cases)
