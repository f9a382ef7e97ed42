# Notes

README.md explains the terms, and its limits say where the program is known to fall short of these rules.

## Rules that must always hold
1. A stage killed by a broken pipe is never blamed when its reader finished successfully.
2. A failure is only put down to another stage if a closed pipe or an end of input was seen on every
   link between them, or a stage was waiting on that link at a stall. Any other failure is reported
   separately.
3. A stage that only choked on cut-off input, or lost its reader, isn't named as the culprit. Nor is a
   stage ever named as a cause ahead of the blamed stage whose failure took its reader away, whichever of
   them ended first.
4. A run never looks successful if a stage failed, unless that stage showed a broken pipe after its reader
   had left on purpose. For the last stage, this is within README.md's limit on the runner's own reader.
5. The byte count for each link is exactly what was passed along it.
6. My data goes through unchanged, and each stage sees its input end and its reader leave, as it
   would in a shell.
7. When a run is stopped, by a signal, the keyboard or a stall, no command under a stage sees its input end
   before it has been told to stop, within README.md's limits.
8. Stopping a run, in any of those ways, neither cuts a stage's cleanup short nor kills a service that it
   started, within README.md's limits.
9. The runner never signals a process that no stage started.
10. A run never hangs because the runner paused something.
11. A run is never stopped as stalled if a byte passed along a link within the last SECONDS.
12. A stalled run never looks successful, and always names a cause. A waiting stage is never that cause.
13. A code is only ever allowed for the stage that I gave it for.

## Other rules

### Stages and links
- Each stage is run by `/bin/sh -c`. A `|` inside one is that stage's own business, and isn't watched.
- Stages don't get the environment variables whose names begin with `STET_`.
- The first stage reads the runner's own input, and the last writes to its own output. Those aren't
  links, so they have no byte count, and the report has no last data for stage 1. The last stage's
  output is never relayed, since that would tear the lines of two runs that share a pipe.
- What was passed along a link is what the reader's pipe accepted. A reader that leaves early may not
  have read the last 64 KB of that.
- A stage's standard error is always a pipe. The stage runs on if nobody reads the runner's own.
- The run is over when every stage has exited and every link has closed. A process that was left
  behind isn't killed, but its standard error is closed then.

### Verdicts and the report
- A shell reports signal N as exit code 128 + N, so the codes 129 to 159 count as those signals.
- A missing command (126 or 127), or a kill from outside such as SIGKILL, is never put down to another
  stage. A crash may be.
- A stage has choked even if its writer failed long after closing its output.
- A complaint from a process that a stage left behind counts while the run lasts.
- If the runner's own reader is seen to leave, that counts as leaving on purpose.
- A stage that dies of SIGPIPE with no cut seen is an unexplained broken pipe, with code 141, if its reader
  succeeded or its output is a socket.
- Data counts as binary if its last 400 bytes have a zero byte or many control characters. The report then
  shows the last 64.
- White space at the end of a stage's error messages is left out. Over 4 KB of it can crowd out earlier lines.
- Only the table says `(allowed)`, and it does so whatever the stage's verdict.
- A number in `--ok` may have leading zeros, and is still decimal.

### Stopping a run
- A stage that fails after an interruption, or within the 100 ms before, isn't blamed. It's listed as
  interrupted unless it showed a broken pipe.
- A second SIGINT or SIGQUIT, 200 ms or more later, or a SIGTERM five seconds later, ends the runner with no
  report, and the stages' shells are killed within two seconds.
- The signal is passed on 20 ms after it comes, since `timeout` signals the group just after the runner.
- A signal to the whole group may have missed a process that's outside the group, or recent. SIGINT or
  SIGQUIT may also have missed one that ignores it, or was seen ignoring it about 100 ms before. To find out
  whether the group was signaled, the runner keeps two idle shells in its group during a run.
- After the keyboard's signals, no process in the runner's group is sent SIGTERM, even a recent one, and the
  runner doesn't wait for those that the stages leave behind there.
- The processes under the stages are paused by SIGSTOP while the signal is sent, and then get SIGCONT.
  So `--events` doesn't list a SIGSTOP that comes after an interruption or a stall. With thousands of
  processes the pause can outlast 200 ms, and a second SIGINT during it may leave some of them stopped.
- A process that was told to stop, by the runner or with its group, is resumed within about 20 ms whenever
  it's paused, for as long as the run lasts, since a parent like `su` pauses itself when its child is paused.
  If nothing else holds the run, it lasts up to 250 ms for that.
- While a run lasts, the runner looks at what's under the stages every 50 ms, or less often if they
  have over 50 threads. A stage is given the end of its input 100 ms late, in case that end came from a
  signal to the group, if it has been seen with a process that the signal could miss. That's one outside
  the runner's group, or one that ignores SIGINT or SIGQUIT when the runner doesn't, as bash does.
- If an interrupting signal kills a stage's shell, the runner waits up to five more seconds for that
  stage's standard error to close, so that a command that got the signal too can finish cleaning up. After a
  stall it only does so if it began with children of its own, is process 1 or was interrupted too.
- What cleanup leaves behind gets 150 to about 200 ms to let go of the run's pipes, and an end of input
  that falls due meanwhile waits for that. A link counts even if the runner has closed its own side. The
  runner's own input and output don't count.
- An orphan that /proc hides altogether is a daemon, since its age is hidden too. But if /proc doesn't even
  show the stages, every orphan is signaled and waited for.
- Children that the runner began with, as in `2> >(logger)`, are never signaled or waited for, and
  nor is anything that they start. If it has any, or is process 1, a command that's left behind while
  the run is stopping is only signaled if it was seen under a stage, which can take 20 ms.

### Stalls
- SECONDS is digits with at most one point, so `.5` will do, but `1e3`, `+5` and `5s` won't.
- A stall is noticed up to 20 ms late, or 2% of SECONDS if that's more, to at most 200 ms. A suspension
  that's shorter than that may count as quiet time. A runner that's starved of CPU notices later.
- An interruption before the stall cancels the limit. One after it isn't passed on, and changes no verdict
  and not the headline. Only `--events` lists it, and the runner reports and ends by that signal.
- Nothing is passed along a link from the stall until the stages have been told to stop.
- At a stall no signal has come, so a command doesn't pass for cleanup just for being under 100 ms old.
- A stage that succeeded isn't running just because data that it wrote is still in its pipe.
- A stalled or waiting stage's messages are shown as they were at the stall.
- A stalled stage whose output had been cut by the stall's time ranks with the blamed stages that were cut.
- If a stage showed a broken pipe after its reader left on purpose, and something that it left behind
  then blocks its input, the report names what it left behind, so that rules 1 and 12 both hold. That
  cause has code 124, and ranks after every blamed or stalled stage.
- Once a stalled run's stage and its cleanup have ended, whatever still holds its side of a link is a
  daemon. The runner closes that link after 250 ms or more, unless the daemon is still reading what a live
  stage writes, or the stage's own data may still be on its way. If the daemon isn't reading, up to 2 MB
  of what a live stage writes is discarded first, so that its cleanup can finish.
