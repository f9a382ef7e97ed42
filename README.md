# whichstage

When a pipeline fails, several of its commands often complain at once. whichstage runs the pipeline, on
Linux, and tells you which command caused the failure, and which ones only choked on cut-off input or lost
their reader.

## Running a pipeline

Build it with `stet release -o out/whichstage`, and put that folder on your PATH. Give it each command, or
*stage*, as one quoted shell line, in place of writing `|` between them:

    $ LC_ALL=C whichstage -q 'printf "2027-01-06\n2027-01"' 'date -f - +%A' 'test $(wc -l) = 2'
    whichstage: the pipeline failed at stage 2.

    Likely culprit: stage 2 (date -f - +%A)
      It exited with 1 after 0.003s.
      Its last error messages:
        | date: invalid date '2027-01'
      The last data it was sent, of 18 bytes:
        | 2027-01-06
        | 2027-01
        (no newline at the end)
      What followed from it:
        Stage 3 (test $(wc -l) = 2) exited with 1 on cut-off input from stage 2.

    Stage  Command                       Ending         Verdict                  Bytes to next
    1      printf "2027-01-06\n2027-01"  exited with 0  ok                                  18
    2      date -f - +%A                 exited with 1  FAILED                              10
    3      test $(wc -l) = 2             exited with 1  choked on cut-off input              -

The report goes to standard error, and only when the pipeline fails. Each stage where trouble began is a
*cause*, and is shown with its last 10 lines of errors and the last 5 lines of data that it was sent.
Binary data is shown in hex.

| Option | |
|-|-|
| `-q`, `--quiet` | Don't pass on the stages' error messages as they come. |
| `-a`, `--always` | Print the report even if the pipeline succeeds. |
| `-e`, `--events` | End the report with every end of input, closed pipe, signal and exit, in order. |
| `--stall SECONDS` | Stop if nothing moves for that long (0.1 to 86400), and say which stage held it up. |
| `--ok STAGE=CODES` | Count these exit codes as success for that stage, as in `--ok 2=1` or `--ok 3=1,24`. |

The exit code is the likely culprit's, as a shell would give it. It's 0 if the only trouble was a
reader that left early, as in `whichstage yes 'head -n 1'`. It's 124 if the first cause is a stall, 2
for a wrong command line, and 125 if a stage's shell couldn't be started.

Read the [limits](#limits) before you rely on it for a job that changes data.

## How it decides

whichstage, the *runner*, carries each stage's output to the next stage itself. That connection is a
*link*, from a *writer* to a *reader*. When a reader leaves, the runner *cuts* the writer's output: it closes
the pipe, so that any further write fails. It records each cut and each end of input before a stage can
notice it, and judges the stages by that record.

- A stage **lost its reader** if its output was cut, and it then died of SIGPIPE or complained of a
  broken pipe. That's no failure if the reader succeeded.
- If the reader failed, or had lost its own reader to a failure, no complaint is needed. It's enough
  that the stage had written at least one byte before the cut, whether or not that was passed on,
  and exited with an ordinary error after it. A missing command, a crash or a kill isn't one.
- A stage **choked** if it was given the end of its input before it failed, and that input came from
  a failed stage, directly or through stages that passed it on.
- Any other failure is **blamed**.

The first blamed stage is the likely culprit, and the rest are listed as separate. Those whose output
hadn't been cut when they ended come first, the earliest first. Then come those whose output had been cut,
the one nearest the end of the pipeline first. Unexplained broken pipes and interrupted stages follow them.

A *complaint* is one of these phrases, exactly as written, on the stage's standard error after its output
was cut. A longer number, as in `signal 137`, doesn't count.

| Phrase | Used by |
|-|-|
| `Broken pipe`, `broken pipe` | most programs |
| `EPIPE`, after a space | Node |
| `signal 13` | `xargs`, `find -exec` |
| `SIGPIPE` | Python's `subprocess` |
| `status 141` | `tar -z` |
| `Failure writing output` | `curl -sS` |

## Allowing an exit code

Some commands exit with an error code when nothing is wrong, as `grep` does with 1 if no line matches.
`--ok` allows such a code without hiding the command's real errors:

    $ whichstage -a --ok 2=1 'echo started' 'grep ERROR' 'wc -l'
    0
    whichstage: the pipeline succeeded.

    Stage  Command       Ending                   Verdict  Bytes to next
    1      echo started  exited with 0            ok                   8
    2      grep ERROR    exited with 1 (allowed)  ok                   0
    3      wc -l         exited with 0            ok                   -

STAGE counts from 1, and CODES is one or more numbers from 1 to 125, with commas between them. The option
may be repeated, and a stage's codes add up. Any other form, or a stage that the pipeline doesn't have,
is a wrong command line.

A stage that exits with one of its codes has succeeded, as one that exits with 0 has. Any other code is
judged as usual, and so is the same code from another stage. A stalled or interrupted run still fails.

## When a pipeline hangs

With `--stall SECONDS`, a run stalls when for that long no byte has passed along any link, no link has
closed and no stage has ended. Error messages aren't progress, and time for which the runner is
suspended doesn't count. The runner then stops the stages as for SIGTERM, waits for their cleanup,
reports, and exits with the first cause's code.

    $ whichstage -q --stall 0.5 'echo row; sleep 20' cat
    row
    whichstage: the pipeline stalled at stage 1.

    Likely culprit: stage 1 (echo row; sleep 20)
      It was killed by SIGTERM after 0.547s.
      Nothing had moved for 0.500s when the run stalled.
      It printed no error messages.
      What followed from it:
        Stage 2 (cat) was waiting for input from stage 1.

    Stage  Command             Ending                 Verdict            Bytes to next
    1      echo row; sleep 20  was killed by SIGTERM  STALLED                        4
    2      cat                 was killed by SIGTERM  waiting for input              -

A link is *backed up* if the runner has data that the reader's pipe won't accept. Each stage that's
running at the stall counts as failed, however it then ends, and gets the first verdict that fits:
1. It's `waiting for its reader` if its output link is backed up.
2. It's `waiting for input` if its input link is open and not backed up.
3. Otherwise it's `STALLED`.

A stage that succeeded counts as running while something it left behind holds one of its links open.
A waiting stage follows from the same cause as the neighbor it waits for. A stalled stage ranks as a blamed
one that ended at the stall, so an earlier failure can still be the culprit. Ties go to the stage nearest
the end.

## Stopping a run

SIGTERM, SIGHUP, SIGINT or SIGQUIT *interrupts* a run. The runner tells each stage's shell and every process
under it to stop, in any process group, even if the shells above it trap or ignore the signal. Each is told
before its input can end, so that a *loader*, which commits its rows when its input ends, won't take half of
them for all. The runner then waits, reports, and ends by the signal.

It leaves two kinds of process alone:
- **Cleanup** is a command that a trap starts. It isn't signaled while its shell waits for it.
- **A daemon** is a process whose parent had already ended, along with its children. It's neither signaled
  nor waited for. A service that cleanup starts is one too, if you redirect its streams, as in
  `trap 'server </dev/null >>server.log 2>&1 & exit 1' TERM`.

The stages are sent SIGHUP for a SIGHUP, and SIGTERM for the others. A signal to the runner's whole process
group, as from `timeout`, is only passed on to the processes that it may have missed. If any of the runner's
streams is a terminal, SIGINT and SIGQUIT are taken to be the keyboard's, such as Ctrl-C, and are only passed
on outside that group.

## Limits

A *recent* command is one that began within 100 ms before the signal, or later.

### A loader can commit half its input
- On a terminal, `kill -INT` or `kill -QUIT` on the runner passes for the keyboard's, so a loader in the
  runner's group is never told to stop. Send SIGTERM instead.
- A signal to the whole group can miss a loader that has only just begun outside the group, as under
  `timeout`. The gap is about 100 ms, or a second or more if the stages have 1,000 threads. Signal the runner
  alone, as `timeout --foreground` does.
- After a signal to the whole group, a loader that's outside the group or ignores the signal can see its
  input end first, if its writer is in the same stage, as in `'dump | timeout 9 load'`. Make that writer a
  stage of its own.
- A command in the group that ignores the keyboard's signals, as one started with `&` does, isn't stopped
  by them.
- A recent command passes for cleanup, with its children, for as long as a parent that traps or ignores the
  signal lives. A shell catches SIGINT even with no trap.
- A loader whose parent has ended is taken for a daemon, so a stage that starts one with `&` should `wait`.
- A process that the system won't let the runner see or signal, as under `sudo`, isn't told. The runner
  still signals the others, waits and reports.
- A loader may not be told if the runner is ended at once, by a second SIGINT, or by a signal such as
  SIGKILL or SIGUSR1.
- If a stage can't be started, as when descriptors run out, an earlier loader can commit an empty input.

### A failed run can exit with 0
- If a stage runs whichstage itself, and its reader has left, the word `SIGPIPE` in the inner report passes
  for a complaint. Send the inner runner's standard error to a file.
- A message that only resembles a complaint counts as one, as `no table EPIPELINE` does.
- A broken pipe hides the same stage's earlier error, as in `'cat missing big' 'head -1'`.
- The last stage writes straight to the runner's own output, so the runner can't tell exactly when that
  reader left. A complaint or a SIGPIPE from just before can excuse a failure. So can an older complaint, if
  over a megabyte of messages is waiting for a slow reader of standard error. Add `cat` as the last stage.

### A healthy run can fail
- A stage that loses its reader, and exits with an error but no complaint, is blamed if that reader
  succeeded, as `wget -qO-` is in front of `head`.
- If the runner's output is a socket, as under systemd, it usually can't see its reader leave, and a last
  stage that loses that reader fails the run.
- A command that closes its input or output and runs on isn't seen to close it, since the stage's shell
  still holds it. Put `exec` before the command.
- Quiet work such as sorting looks like a stall. So does reading what's already in a pipe, and using or
  waiting on the runner's own input, output or standard error. Make SECONDS longer than any of those takes.

### The report can name the wrong stage
- A stage that fails for a reason of its own is taken to have choked if its cut-off input had ended, or to
  have lost its reader if it had written and that reader had failed. Its last message is shown, so that you
  can check.
- A stage that had written nothing and doesn't complain is listed as a separate failure. But it may only
  have failed at its first write, as `wget -qO-` does in front of a stage that fails at once.
- A hung stage with room in its input pipe looks as if it's waiting for input, so a stage before it is named.
- The runner doesn't look whether its own reader has left when the last stage exits with 0. If that stage is
  then stalled, it can be listed ahead of another stalled stage, where with an allowed code it would come
  after. Both are listed either way.

### Cleanup can be cut short, or a service stopped
- Cleanup that prints to standard output dies of SIGPIPE if the next stage has already stopped, as it would
  in a shell. Print to standard error.
- If a signal to the whole group kills a stage's shell, cleanup under it has five seconds before a message
  to standard error kills it. Write the stage as `exec sh job.sh`.
- If a stage runs whichstage itself, a command that's under `timeout` or `setsid` there can be signaled
  twice, which may end its cleanup. So can a recent command, after a signal to the whole group.
- After SIGINT or SIGQUIT to the whole group, cleanup that has just begun to ignore the signal may be sent
  SIGTERM. Begin a trap with `trap : INT`, and not with `trap '' INT`.
- A service that cleanup starts is stopped and waited for like the rest of the stage, if it or a process
  under it still holds a link or a stage's standard error about 150 ms after it loses its parent. The report
  doesn't say so. A shell function keeps copies of its old streams when it's redirected, so write
  `(serve) >log 2>&1 &`.
- A signal to the whole group also stops a daemon whose parent was under a stage about 100 ms before, since
  the signal may be what ended that parent.

### A run can go on after it's told to stop
- A stage that ignores SIGTERM holds up the run and its report, with no word that it has stalled. So does a
  service that ignores the signal and hasn't redirected its streams.
- A process in the group that catches SIGINT or SIGQUIT to the whole group, and carries on, isn't stopped.
  A bash script does that after SIGINT if its command ends in some other way, as one under `timeout` does.
  `set -e`, or `&&` between its commands, stops it.
- After a signal, a daemon can hold up the report for as long as it keeps a link open, or for five seconds
  by standard error. After a stall, the runner doesn't wait for a link that only a daemon holds open.
- What cleanup leaves behind is taken for a daemon if the system won't show what it holds. That goes for
  another user's command, and for every one before Linux 5.14.
- Without `/proc/PID/task/TID/children`, the runner can't see what a service's children hold, or find a
  command whose parent died of a signal to the whole group.

### Output and speed
- If standard error goes to a slow reader, the messages that are passed on can tear each other's lines, and
  the output's if it shares that pipe. Use `-q`, or send them to a file.
- The report shows each run of white space in a command as one space, even inside quotes, so a command
  that's copied from it can behave differently.
- If lines have over 2,000 bytes before their newline, the report may show fewer, and `...` marks a missing
  start.
- Very long pipelines are slow. With 1,000 stages, a run can take ten times as long as in a shell.

## What's proved, and what's tested

A stage *succeeded* if it exited with 0 or an allowed code. An *ordinary error* is any other exit code
but 126, 127 and 129 to 159. A stage *showed a broken pipe* if its output was cut, and it then died of
SIGPIPE, or complained and ended with an ordinary error or a crash. The rules on how a stage ended don't
apply to one that was running at a stall.

**The diagnosis is proved** for any pipeline, given what was observed of each stage (src/diagnosis.stet,
src/ranking.stet and src/stall.stet):
- A stage killed by a broken pipe is never blamed when its reader succeeded, or when its output is a
  socket. But if no cut was seen, it can still be a cause, and the run fails.
- A stage that showed a broken pipe is never blamed. Nor is one that ended with an ordinary error or a crash
  after the end of input that a cause cut off. One that exited with an allowed code is never a cause.
- A failure is only put down to another stage if every link between them had a cut or a waiting writer, or
  every link had an end of input or a waiting reader. A stage is only said to have lost its reader if it
  showed a broken pipe, or had written and then exited with an ordinary error after the cut.
- A stage with a failure of its own is blamed, or listed as interrupted if it was. That means a missing
  command, a kill from outside that doesn't look like a crash, a SIGPIPE or an ordinary error, or an ordinary
  error or a crash that showed no broken pipe, and that neither neighbor can explain by the rules above.
- Each cause is listed once, in the order above.
- The exit code is the first cause's, or 124 if that's a stall. It's 0 exactly when each stage succeeded, or
  showed a broken pipe and left nothing blocking its input at a stall.
- The verdicts at a stall follow the three rules above, given how the links stood. If any stage was running
  or any link was open, the run fails and has a cause, and no waiting stage is a cause. That takes on trust
  that a link which is still open hasn't been cut.

**What's observed of a stage is proved** to match the recorded events (src/timeline.stet). An end of input or
a cut counts exactly when it was recorded before the stage's exit and any stall, and a complaint exactly when
it was recorded after such a cut. For a stalled stage, any cut by the time of the stall counts.

**Parts of the runner are proved,** whatever the system answers (src/main.stet, src/runner.stet,
src/journal.stet, src/link.stet, src/tail.stet and src/sweep.stet):
- The stages and the `--stall` and `--ok` of a valid command line are handed to the runner once. Once a
  pipeline has run, the program exits with the diagnosis's code, or by the signal that was recorded as
  interrupting it. It prints a report if that's anything but 0.
- Each event is added to the end of the record, under the stage that it was recorded for. An exit is recorded
  with the status that the system gave, and as allowed exactly when its code was given for that stage.
- A link writes what's in its buffer, in order, and reads no more to pass on until all of that has been
  accepted. Its count is the sum of what the reader's pipe accepted, and the data that it keeps for the
  report is the end of those bytes.
- A link closes neither pipe until it has recorded a reason, and has closed both when it finishes. It
  records an end of input only after the writer's output has ended.
- Among processes that are signaled together, all pausing comes before any is told to stop, and all telling
  before any is resumed. Each one that was sent SIGSTOP is sent SIGCONT. Each step down their trees picks
  only the processes that it started from and children of those already picked, and misses no listed child
  that's too old to be cleanup.

The proofs take the system's answers on trust, and don't show that a run ends, or that it never panics.
That every stage has ended before the diagnosis is checked on each run.

**The rest is only tested,** mostly by the scripts in test/, which run real pipelines:
- The text of `--ok` is read correctly. Each stage is started on the right pipes, and its count and messages
  are kept under its number.
- A link sends nothing twice, and cuts a writer off only when the reader has really gone.
- Events are recorded in the order in which the stages could notice them. The runner sees whether a stage had
  written or closed its output, and whether its own reader has left.
- Messages are passed on, and only the right ones count as complaints. The script in slow/ tries a reader
  that stops for a minute.
- A signal is caught, and each process under each stage is found, paused and told just once, before its input
  ends. One that pauses itself afterward is resumed. A system that refuses a signal is tried on a fake.
- Cleanup is waited for. It, daemons and other programs' processes are left alone, and a service is told
  apart from a command that still holds one of the run's pipes.
- A run never stalls within SECONDS of a byte, for time suspended, or after an interruption. The links and
  messages are noted as they stood at the stall, and links that only daemons hold are given up.
- The report's wording and excerpts agree with the diagnosis, and the examples above run as shown.

`stet prove --thorough` checks the proofs, and `stet test --thorough --scripts` runs the tests. NOTES.md has
the rules that must always hold, and the finer ones that this page leaves out.
