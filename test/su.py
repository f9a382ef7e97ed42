"""A parent like su, which outlives some signals, and pauses itself whenever it sees its child pause.

Usage: su.py SIGNALS DELAY FILE COMMAND...

SIGNALS are names such as TERM,HUP. It waits DELAY seconds before it pauses, as it might on a busy
machine, and writes FILE once its child has ended.
"""
import os
import signal
import sys
import time

names, delay, finished, *command = sys.argv[1:]
for name in names.split(","):
    signal.signal(signal.Signals[f"SIG{name}"], lambda *_: None)

child = os.spawnvp(os.P_NOWAIT, command[0], command)
while os.WIFSTOPPED(os.waitpid(child, os.WUNTRACED)[1]):
    if float(delay):
        time.sleep(float(delay))
    os.kill(os.getpid(), signal.SIGSTOP)
print(file=open(finished, "w"), flush=True)
