# Notes

## Rules that must always hold
1. A stage killed by a broken pipe is never blamed when its reader finished successfully.
2. A failure is only put down to another stage if a closed pipe or an end of input was seen on every
   link between them, or a stage was waiting on that link at a stall. Any other failure is reported
   separately.
3. A stage that only choked on cut-off input, or lost its reader, isn't named as the culprit.
4. A run never looks successful if a stage failed, unless that stage showed a broken pipe after
   its reader had left on purpose. This has one limit: a broken pipe that the last stage shows just
   before the runner's own reader leaves can pass for one just after. With `cat` added as the last
   stage, the rule holds in full for the stage before it.
5. The byte count for each link is exactly what was passed along it.
6. My data goes through unchanged, and each stage sees its input end and its reader leave, as it
   would in a shell.
7. A stage is never named as a cause ahead of the blamed stage whose failure took its reader away,
   whichever of them ended first.
8. When I stop a run, no command under a stage sees its input end before it has been told to stop,
   within the limits that README.md gives. That holds for the keyboard's signals too, which are passed
   on as SIGTERM, but only to the stages' processes outside the runner's group. I accept that in
   `'dump | timeout 9 load'`, as one stage, a signal to the whole group can end the input first.
9. The runner never signals a process that no stage started.
10. Stopping a run neither cuts a stage's cleanup short nor kills a service that it started, within the
    limits that README.md gives.
11. A run is never stopped as stalled if a byte passed along a link within the last SECONDS.
12. A stalled run never looks successful, and always names a cause. A waiting stage is never that cause.
13. Stopping a stalled run keeps every rule for stopping a run.
14. A code is only ever allowed for the stage that I gave it for.
15. A run never hangs because the runner paused something.

## Other rules
- Each stage is run by `/bin/sh -c`. A `|` inside one is that stage's own business, and isn't watched.
- A stage that's killed by some other broken pipe than its output, such as a database socket, isn't
  blamed if its reader succeeded. But the run still fails, with 141, and the report says why.
- What was passed along a link is what the reader's pipe accepted. A reader that leaves early may not
  have read the last 64 KB of that.
- A shell reports signal N as exit code 128 + N, so the codes 129 to 159 count as those signals.
- A missing command (126 or 127), or a kill from outside such as SIGKILL, is never put down to another
  stage. A crash may be.
- A stage has choked even if its writer failed long after closing its output.
- A complaint from a process that a stage left behind counts while the run lasts.
- `signal 137` and `status 1410` aren't complaints.
- The first stage reads the runner's own input, and the last writes to its own output. Those aren't
  links, so they have no byte count, and the report has no last data for stage 1. The last stage's
  output is never relayed, since that would tear the lines of two runs that share a pipe.
- If the runner's own reader is seen to leave, that counts as leaving on purpose. On a socket it usually
  can't be seen, so a reader that leaves one may fail the run. A last stage that dies of SIGPIPE there
  isn't blamed, but the run fails with 141.
- A stage's standard error is always a pipe. The stage runs on if nobody reads the runner's own.
- The run is over when every stage has exited and every link has closed. A process that was left
  behind isn't killed, but its standard error is closed then.
- The report shows 64 bytes of data in hex if the last 400 have a zero byte or many control characters.
- White space at the end of a stage's error messages is left out. Over 4 KB of it can crowd out earlier lines.
- SIGTERM, SIGHUP, SIGINT or SIGQUIT interrupts the run. Stages that fail from then on, or within the
  100 ms before, aren't blamed. The runner waits for them, reports, and ends by that signal. A second
  SIGINT or SIGQUIT, 200 ms or more later, or a SIGTERM five seconds later, ends it with no report, and the
  stages' shells are killed within two seconds.
- An interrupted stage that shows no broken pipe is listed as interrupted.
- The stages are sent SIGHUP for a SIGHUP, and SIGTERM for the others. On a terminal, SIGINT and SIGQUIT
  are taken to be from the keyboard. Then no process in the runner's group is sent SIGTERM, even a
  recent one, and the runner doesn't wait for those that the stages leave behind there.
- The signal is passed on 20 ms after it comes, since `timeout` signals the group just after the runner.
- The processes under the stages are paused by SIGSTOP while the signal is sent, and then get SIGCONT.
  So `--events` doesn't list a SIGSTOP that comes after an interruption or a stall. With thousands of
  processes the pause can outlast 200 ms, and a second SIGINT during it may leave some of them stopped.
- A process that was told to stop, by the runner or with its group, is resumed within about 20 ms whenever
  it's paused, for as long as the run lasts. If nothing else holds the run, it lasts up to 250 ms for that.
- A process that had the signal with the runner's whole group, as from `timeout`, isn't sent it again,
  unless it's recent. Nor is it sent SIGTERM after SIGINT or SIGQUIT, unless it's recent, ignores that
  signal or was seen ignoring it about 100 ms before. To find out whether the group was signaled, the runner
  keeps two idle shells in its group during a run.
- While a run lasts, the runner looks at what's under the stages every 50 ms, or less often if they
  have over 50 threads. A stage is given the end of its input 100 ms late, in case that end came from a
  signal to the group, if it has been seen with a process that the signal could miss. That's one outside
  the runner's group, or one that ignores SIGINT or SIGQUIT when the runner doesn't, as bash does.
- If an interrupting signal kills a stage's shell, the runner waits up to five more seconds for that
  stage's standard error to close, so that a command that got the signal too can finish cleaning up.
- What cleanup leaves behind gets 150 to about 200 ms to let go of the run's pipes, and an end of input
  that falls due meanwhile waits for that. A link counts even if the runner has closed its own side. The
  runner's own input and output don't count.
- An orphan that /proc hides altogether is a daemon, since its age is hidden too. But if /proc doesn't even
  show the stages, every orphan is signaled and waited for.
- Children that the runner began with, as in `2> >(logger)`, are never signaled or waited for, and
  nor is anything that they start. If it has any, or is process 1, a command that's left behind while
  the run is stopping is only signaled if it was seen under a stage, which can take 20 ms.
- Stages don't get the environment variables whose names begin with `STET_`.

### Stalls
- SECONDS is digits with at most one point, so `.5` will do, but `1e3`, `+5` and `5s` won't.
- A stall is noticed up to 20 ms late, or 2% of SECONDS if that's more, to at most 200 ms. A suspension
  that's shorter than that may count as quiet time. A runner that's starved of CPU notices later.
- Nothing is passed along a link from the stall until the stages have been told to stop.
- A stage that succeeded isn't running just because data that it wrote is still in its pipe.
- If a stage showed a broken pipe after its reader left on purpose, and something that it left behind
  then blocks its input, the report names what it left behind, so that rules 1 and 12 both hold. That
  cause has code 124, and ranks after every blamed or stalled stage.
- A stalled or waiting stage hasn't finished successfully, as rule 1 means that, whatever its exit code.
- A stalled stage whose output had been cut by the stall's time ranks with the blamed stages that were cut,
  within the limit that README.md gives for the last stage.
- An interruption after the stall leaves the headline as it is. Only `--events` lists it.
- A waiting stage is shown with its last message from before the stall.
- At a stall no signal has come, so a command doesn't pass for cleanup just for being under 100 ms old.
- Once a stalled run's stage and its cleanup have ended, whatever still holds its side of a link is a
  daemon. The runner closes that link after 250 ms or more, unless the daemon is still reading what a live
  stage writes, or the stage's own data may still be on its way. If the daemon isn't reading, up to 2 MB
  of what a live stage writes is discarded first, so that its cleanup can finish.
- After a stall the runner doesn't wait five seconds for a daemon to close standard error, unless it
  began with children of its own, is process 1 or was interrupted too.

### Allowed codes
- A stage that exits with a code that `--ok` gave it has succeeded, in every rule here, just as if it had
  exited with 0. So it counts as running at a stall while something it left behind holds one of its links.
- A stage that was running at a stall stays stalled or waiting if it then exits with an allowed code, by
  rule 12. An interrupted run still ends by its signal.
- Only the table says `(allowed)`, and it does so whatever the stage's verdict.
- A number in `--ok` may have leading zeros, and is still decimal.
