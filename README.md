# whichstage

Runs a pipeline on Linux, and separates the stage that caused a failure from the stages that only
choked on cut-off input or lost their reader.

Build it with `stet release -o out/whichstage`. Give it each stage as one quoted shell command, in
place of writing `|` between them:

    $ whichstage -q 'yes 2027-01-06' 'head -c 29' 'date -f - +%A' 'test $(wc -l) = 3'
    whichstage: the pipeline failed at stage 3.

    Likely culprit: stage 3 (date -f - +%A)
      It exited with 1 after 0.002s.
      Its last error messages:
        | date: invalid date '2027-01'
      The last data it was sent, of 29 bytes:
        | 2027-01-06
        | 2027-01-06
        | 2027-01
        (no newline at the end)
      What followed from it:
        Stage 4 (test $(wc -l) = 3) exited with 1 on cut-off input from stage 3.

    Stage  Command            Ending                     Verdict                  Bytes to next
    1      yes 2027-01-06     exited with 141 (SIGPIPE)  ok, reader left early           65,472
    2      head -c 29         exited with 0              ok                                  29
    3      date -f - +%A      exited with 1              FAILED                              20
    4      test $(wc -l) = 3  exited with 1              choked on cut-off input              -

The report goes to standard error, and only when the pipeline fails. It shows a cause's last 10 lines of
errors and last 5 lines of data, whole if each has at most 2,000 bytes before its newline. With longer
lines there may be fewer, and `...` marks a missing start. Binary data is shown in hex.

| Option | |
|-|-|
| `-q`, `--quiet` | Don't pass on the stages' error messages as they come. |
| `-a`, `--always` | Print the report even if the pipeline succeeds. |
| `-e`, `--events` | End the report with every end of input, closed pipe, signal and exit, in order. |
| `--stall SECONDS` | Stop if nothing moves for that long (0.1 to 86400), and say which stage held it up. |
| `--ok STAGE=CODES` | Count these exit codes as success for that stage, as in `--ok 2=1` or `--ok 3=1,24`. |

The exit code is the likely culprit's, as a shell would give it. It's 0 if the only trouble was a
reader that left early, as in `whichstage yes 'head -n 1'`. It's 124 if the first cause is a stall, 2
for a wrong command line, and 125 if a stage's shell couldn't be started.

## Allowing an exit code

Some commands exit with an error code when nothing is wrong, as `grep` does with 1 if no line matches.
`--ok` allows such a code without hiding the command's real errors:

    $ whichstage -a --ok 2=1 'echo started' 'grep ERROR' 'wc -l'
    0
    whichstage: the pipeline succeeded.

    Stage  Command       Ending                   Verdict  Bytes to next
    1      echo started  exited with 0            ok                   8
    2      grep ERROR    exited with 1 (allowed)  ok                   0
    3      wc -l         exited with 0            ok                   -

STAGE counts from 1, and CODES is one or more numbers from 1 to 125, with commas between them. The option
may be repeated, and a stage's codes add up. Any other form, or a stage that the pipeline doesn't have,
is a wrong command line.

A stage that exits with one of its codes has succeeded, as one that exits with 0 has. Any other code is
judged as usual, and so is the same code from another stage. A stalled or interrupted run still fails.

## Stopping a run

SIGTERM, SIGHUP, SIGINT or SIGQUIT stops a run. The runner passes that on to each stage's shell and
every process under it, at any depth and in any process group, even if the shells above it trap or
ignore the signal. Each gets it before its input can end, so a loader won't take half of its rows for
all of them. The runner then waits, reports, and ends by the signal. Meanwhile it resumes any of them
that it finds paused, since a parent like `su` pauses itself when the runner briefly pauses its child.

A command that a trap starts in order to clean up isn't signaled while its shell waits for it. There
are two limits:
- **A recent command may pass for cleanup.** If it began within 100 ms before the signal, or later,
  and its parent traps or ignores the signal, it and its children are left alone for as long as that
  parent lives. So it may see its input end.
- **A process whose parent had already ended is taken for a daemon.** It and its children are left
  alone.

**If cleanup starts a service, redirect the service's streams,** as in
`trap 'server </dev/null >>server.log 2>&1 & exit 1' TERM`. A command that passed for cleanup and then
loses its parent is a daemon, and it and its children are neither signaled nor waited for. But if it or a
process under it still holds a link or a stage's standard error 150 ms or so later, it's stopped and
waited for like the rest of the stage.
- A shell function that's run with redirections keeps copies of its old streams. Write `(serve) >log 2>&1 &`.
- If the system won't show what a command holds, it's a daemon. That goes for another user's, and for
  every one before Linux 5.14. Looking under it needs `/proc/PID/task/TID/children`.
- After a signal, any daemon can still hold up the report through streams that it has kept: for as long as
  it keeps a link open, or for five seconds by standard error.

If the system won't let the runner see or signal a process, as under `sudo`, that one isn't told. The
runner still signals the others, waits and reports.

A signal to the runner's whole process group, as from `timeout`, is passed on to the processes that
have left that group. Those in it don't get it twice, unless they're recent. But then:
- A command outside the group can see its input end first, if its writer is inside the group and in
  the same stage. Make that writer a stage of its own.
- A daemon is stopped too if its parent was still under a stage about 100 ms before, since the signal
  may be what ended that parent. Finding such commands needs Linux's `/proc/PID/task/TID/children`.

SIGINT or SIGQUIT to the whole group is passed on as SIGTERM, within the same limits. A process in the
group that ignores the signal, as a command started with `&` does, is sent SIGTERM too. That adds these:
- **Cleanup that has just begun to ignore the signal may be hit by that SIGTERM.** So begin a trap with
  `trap : INT`, and not with `trap '' INT`.
- A process that ignores the signal can see its input end first, if its writer is in the same stage.
- A process that catches the signal and carries on isn't stopped. Bash does that after SIGINT if its
  command ends in some other way, as one outside the group does. To stop such a script, begin it with
  `set -e`, or put `&&` between its commands.
- A shell catches SIGINT even with no trap, so its recent command may pass for cleanup.

If any of the runner's streams is a terminal, those two signals are taken to be the keyboard's, such as
Ctrl-C. They're then only passed on to the processes outside the runner's group. So a command in the group
that ignores them isn't stopped, and may see its input end.

## When a pipeline hangs

With `--stall SECONDS`, a run stalls when for that long no byte has passed along any link, no link has
closed and no stage has ended. Error messages aren't progress, and time for which the runner is
suspended doesn't count. The runner then stops the stages as for SIGTERM, waits for their cleanup,
reports, and exits with the first cause's code. It doesn't wait for a link that only a daemon holds open.

    $ whichstage -q --stall 0.5 'echo row; sleep 20' cat
    row
    whichstage: the pipeline stalled at stage 1.

    Likely culprit: stage 1 (echo row; sleep 20)
      It was killed by SIGTERM after 0.547s.
      Nothing had moved for 0.500s when the run stalled.
      It printed no error messages.
      What followed from it:
        Stage 2 (cat) was waiting for input from stage 1.

    Stage  Command             Ending                 Verdict            Bytes to next
    1      echo row; sleep 20  was killed by SIGTERM  STALLED                        4
    2      cat                 was killed by SIGTERM  waiting for input              -

A link is *backed up* if the runner has data that the reader's pipe won't accept. Each stage that's
running at the stall gets the first verdict that fits, however it then ends:
1. `waiting for its reader`, if its output link is backed up.
2. `waiting for input`, if its input link is open and not backed up.
3. `STALLED`.

A stage that succeeded counts as running while something it left behind holds one of its links open.
These stages' messages are shown as they were at the stall, and a waiting one follows from the same
cause as the neighbor it waits for. The other stages are judged as below, with these counting as failed.
A stalled stage ranks as a blamed one that ended at the stall, so an earlier failure can still be the
culprit. Ties go to the stage nearest the end. This has one limit: the runner doesn't look whether its own
reader has left when the last stage exits with 0. If that stage is then stalled, it can be listed ahead of
another stalled stage, where with an allowed code it would come after. Both are listed either way.

An interruption before the stall cancels the limit. One after it changes no verdict and isn't passed on,
and the runner reports and ends by that signal.

The runner only sees the links, which sets two limits:
- **Some healthy runs look like stalls.** That goes for quiet work such as sorting, for reading what's
  already in a pipe, and for using or waiting on the runner's own input, output or standard error. So
  make SECONDS longer than any of those takes.
- **A hung stage with room in its input pipe looks as if it's waiting for input.** The report then names
  a stage before it.

## How it decides

The runner holds a pipe on each side of every link, so a stage can't learn that its neighbor has
gone until the runner has recorded that and closed a pipe.

- A stage **lost its reader** if its output was closed, and it then died of SIGPIPE or complained of a
  broken pipe. That's no failure if the reader succeeded.
- If the reader failed, or had lost its own reader to a failure, no complaint is needed. It's enough
  that the stage had written at least one byte before the cut, whether or not that was passed on,
  and exited with an ordinary error after it. A missing command, a crash or a kill isn't one.
- A stage **choked** if it was given the end of its input before it failed, and that input came from
  a failed stage, directly or through stages that passed it on.
- Any other failure is **blamed**. First come the blamed stages whose output hadn't been cut when
  they ended, the earliest first. Then come those whose output had been cut, the one nearest the end
  of the pipeline first. The first of them all is the likely culprit, and the rest are listed as
  separate. Unexplained broken pipes and interrupted stages follow them.

A complaint of a broken pipe is one of these phrases, exactly as written, on the stage's standard
error after its output was cut:

| Phrase | Used by |
|-|-|
| `Broken pipe`, `broken pipe` | most programs |
| `EPIPE`, after a space | Node |
| `signal 13` | `xargs`, `find -exec` |
| `SIGPIPE` | Python's `subprocess` |
| `status 141` | `tar -z` |
| `Failure writing output` | `curl -sS` |

A longer number, as in `signal 137`, doesn't count. A stage that exits with an error and uses none of
these phrases is still blamed when its reader succeeded, as `wget -qO-` is in front of `head`.

The last stage writes straight to the runner's own output, so the runner can't tell exactly when that
reader left. A message or a SIGPIPE counts if the reader has gone by the time the runner sees it, so
one from just before can excuse a failure. So can an older message, if over a megabyte of them is
waiting for a slow reader of standard error. To rule that out, add `cat` as the last stage.

If that output is a socket, as under systemd, the runner usually can't see its reader leave at all,
and a last stage that loses it fails the run.

The runner can't see whether a stage has read what's in its pipe. So one that fails for a reason of
its own, after its cut-off input has ended, is taken to have choked. The report shows that stage's
last message, so that you can check.

Nor can it see a write fail, so the rule for a writer that doesn't complain is a guess, which can be
wrong in both directions:
- A stage that had written, and then fails for a reason of its own after its reader has failed, is
  taken to have lost its reader. Its last message is shown too.
- A stage that had written nothing is listed as a separate failure, since it may have been refused
  its password. But it may only have failed at its first write, as `wget -qO-` does in front of a
  stage that fails at once.

## What's proved, and what's tested

A stage *succeeded* if it exited with 0 or an allowed code. An *ordinary error* is any other exit code
but 126, 127 and 129 to 159. A stage *showed a broken pipe* if its output was cut, and it then died of
SIGPIPE, or complained and ended with an ordinary error or a crash. A *cause* is a stage that gets its
own section in the report. A stage that was running at a stall counts as failed, so the rules below on
how a stage ended don't apply to it.

**The diagnosis** is proved for any pipeline, given what was observed of each stage
(src/diagnosis.stet):
- A stage killed by a broken pipe is never blamed when its reader finished successfully, or when its
  output is a socket. But if no cut was seen, it can still be a cause, and the run fails.
- A stage that exited with an allowed code is never a cause, or said to have choked or lost its reader.
- A failure is only put down to another stage if every link between them had a closed pipe or a
  waiting writer, or every link had an end of input or a waiting reader. Each stage in between is put
  down to the same cause. A chain of lost readers never passes through a stage that succeeded.
- A stage with a failure of its own is blamed, or listed as interrupted if it was. That means:
  - a missing command.
  - a kill from outside, unless it looks like a crash, a SIGPIPE or an ordinary error.
  - an ordinary error or a crash that showed no broken pipe, and that neither neighbor can explain.
    The writer can only explain it if the input had ended and an earlier stage failed. The reader can
    only explain it by failing, if the output was cut after the stage had written.
- A stage that showed a broken pipe is never blamed. It's only listed as a cause if something that it
  left behind was blocking its input at a stall.
- A stage isn't blamed for an ordinary error or a crash after the end of input that a cause cut off.
- A stage that had written, and exited with an ordinary error after the cut, lost its reader, unless
  it was interrupted, or that reader succeeded or was excused because its own reader left on purpose.
  No other stage is said to have lost its reader unless it showed a broken pipe.
- Each cause is listed once, in the order above. A stage whose output was cut is never listed ahead
  of a blamed or stalled stage further down the pipeline.
- The exit code is the first cause's, as a shell would give it, or 124 if that's a stall. It's 0 exactly
  when each stage succeeded, or showed a broken pipe and left nothing blocking its input at a stall.

**The verdicts at a stall** are proved to follow the three rules above, given how the links stood
(src/stall.stet). If any stage was running or any link was open, the run fails and has a cause, and no
waiting stage is a cause. That takes on trust that a link which is still open hasn't been cut.

**What's observed of a stage** is proved to match the recorded events (src/timeline.stet). An end of
input or a cut counts exactly when it was recorded before the stage's exit and any stall, and a
complaint exactly when it was recorded after such a cut. For a stalled stage, any cut by the time of the
stall counts. No stage of a stalled run counts as interrupted. The status and its time are the recorded
ones.

**The runner** is proved to do these things, whatever the system answers (src/link.stet,
src/tail.stet, src/journal.stet, src/runner.stet and src/main.stet):
- The stages on a valid command line are all handed to the runner, once, with any limit from `--stall`
  and codes from `--ok`. Nothing is run if `--ok` names a stage that the pipeline doesn't have.
- Recording an event adds it to the end of the timeline, under the stage that it was recorded for.
- A link passes your data on unchanged. Part of that is proved: it writes what's in its buffer, in order,
  and reads no more to pass on until all of that has been accepted. That the buffer holds just the latest
  read, so that nothing is sent twice, is only tested.
- A link's count is the sum of what the reader's pipe accepted, and the data that it keeps for the
  report is the end of those bytes. It notes each of them as progress before it waits for more room.
- A link closes neither pipe until it has recorded a reason, and has closed both when it finishes. It
  records an end of input only after the writer's output has ended. That it cuts a writer off only
  when the reader has really gone is only tested.
- A stage's exit is recorded with the status that the system gave, and no sleep or wait on a pipe
  comes in between.
- An exit code is recorded as allowed exactly when it's among the codes given for that stage.
- Once a pipeline has run, the program exits with the diagnosis's code, or by the signal that was
  recorded as interrupting it. It prints a report if that's anything but 0.

**Passing on a signal** is proved only in part (src/sweep.stet). That it starts from every stage, and
that each process is paused and gets the right signal just once, is only tested. This much is proved:
- Among the processes that it signals together, all pausing comes before any is told to stop, and all
  telling comes before any is resumed. Each one that was sent SIGSTOP is sent SIGCONT.
- At each step down the trees, it picks only the processes that it was asked to start from, and children
  of those that it has picked. It misses no listed child that's too old to be cleanup.

The proofs stop at the system's calls. They take its answers on trust, and don't show that a run
ends, or that it never panics. That every stage has ended before the diagnosis is checked on each run.

**Only tested,** mostly by running real pipelines (test/). REVIEWS.md lists the bugs found in these:
- reading the stage and the codes from the text of `--ok`
- that each stage is started on the right pipes, and its count and messages are kept under its number
- that the order in which events are recorded is the order in which the stages could notice them
- which messages count as complaints, and that those from before a cut don't
- whether a stage had written or closed its output, and whether the runner's own reader has left
- passing on the stages' messages (and slow/ tries a reader that stalls for a minute)
- catching signals, finding the processes to pass them on to, and that each is told before its input ends
- resuming a process that pauses after it was told to stop
- leaving cleanup, daemons and other programs' processes alone, and waiting for cleanup
- telling a service that cleanup started from a command that still holds one of the run's pipes
- when a run stalls: never within SECONDS of a byte, nor for time suspended, nor after an interruption
- how the links and messages stood at a stall, and giving up on links that only daemons hold
- carrying on when the system refuses a signal, which is tried on a fake
- the report's wording and excerpts, and that it agrees with the diagnosis
