# whichstage

Runs a pipeline on Linux, and separates the stage that caused a failure from the stages that only
choked on cut-off input or lost their reader.

Build it with `stet release -o out/whichstage`. Give it each stage as one quoted shell command, in
place of writing `|` between them:

    $ whichstage -q 'yes 2027-01-06' 'head -c 29' 'date -f - +%A' 'test $(wc -l) = 3'
    whichstage: the pipeline failed at stage 3.

    Likely culprit: stage 3 (date -f - +%A)
      It exited with 1 after 0.002s.
      Its last error messages:
        | date: invalid date '2027-01'
      The last data it was sent, of 29 bytes:
        | 2027-01-06
        | 2027-01-06
        | 2027-01
        (no newline at the end)
      What followed from it:
        Stage 4 (test $(wc -l) = 3) exited with 1 on cut-off input from stage 3.

    Stage  Command            Ending                     Verdict                  Bytes to next
    1      yes 2027-01-06     exited with 141 (SIGPIPE)  ok, reader left early           65,472
    2      head -c 29         exited with 0              ok                                  29
    3      date -f - +%A      exited with 1              FAILED                              20
    4      test $(wc -l) = 3  exited with 1              choked on cut-off input              -

The report goes to standard error, and only when the pipeline fails.

| Option | |
|-|-|
| `-q`, `--quiet` | Don't pass on the stages' error messages as they come. |
| `-a`, `--always` | Print the report even if the pipeline succeeds. |
| `-e`, `--events` | End the report with every end of input, closed pipe, signal and exit, in order. |

The exit code is the likely culprit's, as a shell would give it. It's 0 if the only trouble was a
reader that left early, as in `whichstage yes 'head -n 1'`. It's 2 for a wrong command line, and 125
if a stage's shell couldn't be started.

## How it decides

The runner holds a pipe on each side of every link, so a stage can't learn that its neighbor has
gone until the runner has recorded that and closed a pipe.

- A stage **lost its reader** if its output was closed, and it then died of SIGPIPE or complained of a
  broken pipe. That's no failure if the reader succeeded.
- If the reader failed, or had lost its own reader to a failure, no complaint is needed. It's enough
  that the stage had written at least one byte before the cut, whether or not that was passed on,
  and exited with an ordinary error after it. A missing command, a crash or a kill isn't one.
- A stage **choked** if it was given the end of its input before it failed, and that input came from
  a failed stage, directly or through stages that passed it on.
- Any other failure is **blamed**. First come the blamed stages whose output hadn't been cut when
  they ended, the earliest first. Then come those whose output had been cut, the one nearest the end
  of the pipeline first. The first of them all is the likely culprit, and the rest are listed as
  separate. Unexplained broken pipes and interrupted stages follow them.

A complaint of a broken pipe is one of these phrases, exactly as written, on the stage's standard
error after its output was cut:

| Phrase | Used by |
|-|-|
| `Broken pipe`, `broken pipe` | most programs |
| `EPIPE`, after a space | Node |
| `signal 13` | `xargs`, `find -exec` |
| `SIGPIPE` | Python's `subprocess` |
| `status 141` | `tar -z` |
| `Failure writing output` | `curl -sS` |

A longer number, as in `signal 137`, doesn't count. A stage that exits with an error and uses none of
these phrases is still blamed when its reader succeeded, as `wget -qO-` is in front of `head`.

The runner can't see whether a stage has read what's in its pipe. So one that fails for a reason of
its own, after its cut-off input has ended, is taken to have choked. The report shows that stage's
last message, so that you can check.

Nor can it see a write fail, so the rule for a writer that doesn't complain is a guess, which can be
wrong in both directions:
- A stage that had written, and then fails for a reason of its own after its reader has failed, is
  taken to have lost its reader. Its last message is shown too.
- A stage that had written nothing is listed as a separate failure, since it may have been refused
  its password. But it may only have failed at its first write, as `wget -qO-` does in front of a
  stage that fails at once.

## What's proved, and what's tested

Proved, for any pipeline, given what was observed of each stage (src/diagnosis.stet):
- A stage killed by a broken pipe is never blamed when its reader finished successfully.
- A failure is only put down to another stage if every link between them had a closed pipe, or every
  link had an end of input.
- Once its output was closed, a stage isn't blamed for dying of SIGPIPE, or for complaining of a
  broken pipe and exiting with an ordinary error.
- A stage isn't blamed for exiting with 1 to 125 after the end of input that a blamed stage cut off.
- A stage that had written, and exited with an ordinary error after the cut, lost its reader, unless
  it was interrupted, or that reader succeeded or was excused because its own reader left on purpose.
  No other stage is said to have lost its reader unless it showed a broken pipe.
- The causes are listed in the order above. A stage whose output was cut is never listed ahead of a
  blamed stage further down the pipeline.
- The diagnosis gives exit code 0 only if each stage succeeded, or showed a broken pipe after its
  output was closed. It does give 0 if each stage succeeded, or after that died of SIGPIPE, or
  complained and exited with an ordinary error.

It's also proved that a link's count grows by exactly the bytes that are added to it, and that the
data kept for the report is the end of those bytes (src/tail.stet).

Only tested, mostly by running real pipelines (test/): that events are observed and ordered rightly,
whether a stage had written, which messages count as complaints, that data passes unchanged, that
the bytes counted are just those that the reader's pipe accepted, that the exit code is the first
cause's, the report's wording, and the handling of signals.
