# Reviews

Bugs 2, 4, 6 and 8 have since been fixed, and a service that cleanup starts is now left alone if its streams
are redirected. Bugs 1, 3, 5, 7, 9 and 10 are open.

## 2027-01-06, of commit 7e29d4c

I tried odd forms of `--ok` and `--stall`, 1,000 random pipelines with stalls and allowed codes, 4.4 GB
of data, 1,000 stages, closed and full streams, `nohup`, the runner inside itself, and signals: alone,
in pairs, to the group and on a terminal. I found six bugs, none in `--ok` or the byte counts.

### Bugs, worst first

**1. `kill -INT` on a runner that's on a terminal makes a loader commit half its input.** On a terminal:

    whichstage -q 'timeout 9 sh -c "seq 500; sleep 0.5; kill -INT $PPID; sleep 5; seq 500"' \
      'echo committed $(wc -l)'

- Right: the loader doesn't see its input end before it has been told to stop (rule 8). NOTES.md takes
  this SIGINT for the keyboard's, but README.md's limits don't cover a loader that's neither recent, a
  daemon nor ignoring the signal.
- Seen: `committed 500`, in 5 runs of 5. Without `timeout`, the signal stops nothing: all 1,000 rows go
  in, and the run is then reported as interrupted.

**2. SIGINT or SIGQUIT to the whole group cuts cleanup short, if no stream is a terminal.**

    timeout -s INT 0.5 whichstage -q "trap 'sleep 0.2; touch tidied; exit 1' INT; sleep 20" \
      </dev/null >log 2>&1

- Right: the file `tidied` is made (rule 10). README.md also says that processes in the group don't get
  a signal twice. With `sh -c` in place of `whichstage -q`, it's made in 10 runs of 10.
- Seen: it's made in 0 runs of 10. The same goes for QUIT, for Python's `except KeyboardInterrupt`, and
  for a typed Ctrl-C with those redirections. TERM and HUP are fine.

**3. A failed run inside another one is reported as a success.**

    whichstage -q "whichstage yes 'head -n 1; sleep 0.5; echo disk full >&2; exit 3'" 'head -n 1'

- Right: it exits with 3, as it does when the inner pipeline is written with `|`. Stage 1 never wrote to
  its closed output, and failed for a reason of its own.
- Seen: it exits with 0 and prints no report, in 5 runs of 5. With `-a`, stage 1 is `ok, reader left
  early`. The inner report has the word `SIGPIPE`, so the letter of README.md's phrases allows this. But
  a script shouldn't have its failure hidden just because it uses this tool too.

**4. Stopping a run can hang, if a parent stops itself when it sees its child stop, as `su` does.** Save
this as parent.py, where the 10 ms stands for a busy machine:

    import os, signal, time
    signal.signal(signal.SIGTERM, lambda *_: None)
    child = os.spawnlp(os.P_NOWAIT, "sleep", "sleep", "20")
    while os.WIFSTOPPED(os.waitpid(child, os.WUNTRACED)[1]):
        time.sleep(0.01)
        os.kill(os.getpid(), signal.SIGSTOP)

Then run `whichstage --stall 1 'python3 parent.py'`, or leave out `--stall` and send the runner SIGTERM.

- Right: the runner stops the stage, reports, and ends with 124 or by the signal, as README.md says. Only
  the runner's own pause made the child stop.
- Seen: no report and no end after 30 s, in 10 runs of 10. The child is dead and the parent is left
  stopped. A SIGCONT by hand lets the run finish.
- **This can turn the gate red on any commit.** test/process_trees.py timed out there once, on a "like su"
  case, though it then passed 20 runs of 20. Its helper has no such delay. One of them didn't hang in
  2,500 runs, but twelve nested, beside 24 busy loops on 4 cores, hung in this way in 3 runs of 174. The
  test is right, so keep its cases and its time limit. I didn't try `su` itself.
- One of those 20 passing runs left a helper stopped for good, after a signal to the whole group. The
  runner ended without it, so the test didn't notice.

**5. A command that closes its output or input, and runs on, isn't seen to close it.**

    whichstage "python3 -c 'import os,time; os.close(1); time.sleep(3)'" 'timeout 2 cat'

- Right: `cat` sees its input end at once, and the run exits with 0, as in a shell (rule 6).
- Seen: `the pipeline failed at stage 2`, and 124. Likewise, a writer doesn't lose a reader that calls
  `os.close(0)`, and with `--stall` that run stalls. Putting `exec` before `python3` above gives 0.

**6. The report shows fewer lines than promised if they're long.**

    whichstage -q 'seq -f %0200g 6' 'cat >/dev/null; exit 1'
    whichstage -q 'seq -f %0600g 12 >&2; exit 1'

- Right: the last 5 lines of data, and the last 10 of errors. NOTES.md gives no limit in bytes, and 200
  bytes is an ordinary row.
- Seen: 2 lines of data, and 7 of errors. In each case the first has lost its start.

### For the owner to decide

I reproduced each of these. The rules allow them, or can be read that way, but they could hurt.

A loader can commit half its input:
- after a second SIGINT, or if SIGKILL or SIGUSR1 ends the runner. With the stages
  `'seq 500; sleep 4; seq 500'` and a loader under its own `sh -c`, it committed 500 rows every time.
- if its stage started it with `&` and exited, since it's then taken for a daemon.
- in `'dump | timeout 9 load'`, which you've accepted.

Cleanup can be cut short:
- if it prints to standard output, as in `--stall 0.5` with the stages
  `"trap 'sleep 0.1; echo rolling back; touch tidied; exit 1' TERM; sleep 20"` and `cat`. It dies of
  SIGPIPE before `touch`, and does after a SIGTERM too. So it would in a shell. Does rule 6 or 10 win?
- if it takes over five seconds under `timeout`. With the stage `'sh job.sh'`, a trap in that script of
  `sleep 6; echo unlocking >&2; touch tidied` never makes the file. Without the runner it does.

A failed run can exit with 0:
- if a message only resembles a complaint: `'echo a; sleep .3; echo no table EPIPELINE >&2; exit 3'`
  in front of `'head -n 1'`.
- by rule 4's limit, which you've accepted: `whichstage 'echo a; kill -PIPE $$' | head -n1` gave 0 in 23
  runs of 40.

Stalls:
- A stage that ignores SIGTERM holds up the run and its report, with no word that it has stalled:
  `--stall 0.3 "trap '' TERM; sleep 20" cat`.
- A hung stage with room in its input pipe isn't named: `--stall .5 'echo a; sleep 3' 'sleep 3'` gives
  stage 1.
- The open question in NOTES.md is real. With `--ok 3=1 --stall .5`, the stages `'sleep 3'`, `yes` and
  `'exec 3<&0; sleep 3 <&3 & sleep .2; exit 0'`, piped into `true`, name stage 3. With `exit 1` they name
  stage 1.

Very long pipelines are slow: `yes` through 1,000 `cat` stages into `head -n1` took 98 s, against a
shell's 10 s. With 100 it took 1.6 s.

## 2027-01-06, a second review, of commit 5aaf344

I looked where the first didn't: what the stages inherit (ignored and blocked signals, limits and the
environment), commands that aren't UTF-8, running out of descriptors, a slow reader of both streams,
cleanup that starts a daemon, and stopping loaders under `timeout`, `setsid`, `flock`, job control and
another runner. I also ran 24 pipelines 40 times each, mostly of real tools on cut-off files, missing
files and a full disk. I found four more bugs, none in the diagnosis. Bugs 1 to 6 haven't been fixed.

### Bugs, worst first

Below, load.sh is `n=$(wc -l); echo committed $n`.

**7. A signal to the whole group misses a loader that has only just begun under `timeout`.**

    timeout 1.03 whichstage -q 'seq 500; sleep 5; seq 500' 'sleep 1; timeout 9 sh load.sh'

- Right: the loader is told to stop before its input ends (rule 8). README.md excuses a recent command
  only while a parent that traps or ignores the signal lives. This stage's shell dies of it at once.
- Seen: `committed 500`, in 9 runs of 10. With `timeout 1.5`, or a signal to the runner alone, in none.
- The gap is about 100 ms, but grows with the stages. When the writer had 1,000 idle threads, a loader
  that was a whole second old committed in 3 runs of 3, and one half as old in 2 of 10.

**8. SIGQUIT or SIGINT to the whole group can miss a loader of any age, if no stream is a terminal.**

    timeout -s QUIT 1 whichstage -q 'seq 500; sleep 5; seq 500' 'timeout 9 sh load.sh' </dev/null >log 2>&1

- Right: nothing is committed (rule 8). README.md says that a signal to the group is passed on to the
  processes that have left it, and the writer is a stage of its own.
- Seen: `committed 500` is in the log, in 8 runs of 10, and in 12 of 12 after a plain `killpg`. With TERM
  it's in none. SIGINT by `killpg` stops that loader, but lets `"bash -c 'set -m; sh load.sh; :'"` commit,
  in 12 runs of 12. This is bug 2's setting with another harm, so try both after mending either.

**9. Stopping a run cuts cleanup short, if it's under `timeout` in another runner.** Save this as job.py:

    import signal, sys, time
    signal.signal(signal.SIGTERM, lambda *_: sys.exit(1))
    try: time.sleep(20)
    finally: time.sleep(0.3); open("tidied", "w")

Then run `whichstage -q --stall 1 "whichstage 'timeout 30 python3 job.py'"`, or leave out `--stall` and
send the outer runner one SIGTERM.

- Right: the file `tidied` is made (rule 10). It always is with `sh -c` in place of the inner runner, or
  without `timeout 30`.
- Seen: it's made in 0 runs of 10, either way. `setsid -w` in place of `timeout 30` loses it too.

**10. Messages that are passed on tear lines, including the output's, if the reader is slow.** Save
`for i in $(seq 20000); do echo "$1"; done` as say.sh, and run:

    whichstage 'sh say.sh "a warning" >&2' 'sh say.sh "a row"' 2>&1 |
      while read -r line; do echo "$line"; done | grep -cvx -e 'a warning' -e 'a row'

- Right: 0, as in 10 runs of 10 with `|` between the stages. Each line is one short write, which a pipe
  keeps whole. NOTES.md gives torn lines as the reason for not relaying the output.
- Seen: 2 to 12 torn lines, in each of 10 runs, though a later run had none. Two stages' messages tear
  each other too, when only standard error goes to the slow pipe.

### For the owner to decide

I reproduced each of these. The rules allow them, or can be read that way, but they could hurt.

- **A service that cleanup starts is killed.** A backup that stops a server, and restarts it in a trap,
  would leave it down, and the report doesn't say so. With `--stall .5` and the stage
  `"trap '(sleep 1; touch alive) >/dev/null 2>&1 & exit 1' TERM; sleep 20"`, `alive` was made in 0 runs
  of 10. `setsid -f` and `ssh-agent` are killed too. test/orphans.py asks for this, but README.md only
  tells of daemons that are left alone. Does rule 10 cover it?
- **If that service ignores the signal, the runner waits for it, with no report.** I sent SIGHUP to a run
  whose trap has `nohup sleep 25 >/dev/null 2>&1 &`, and killed it 12 s after its stage had ended. A real
  server would hold it for good.
- **A run that can't start still lets a loader commit.** Under `ulimit -n 30`, the stages
  `'seq 500; sleep 2; seq 500'`, `'sh load.sh >got'` and five of `cat` exit with 125, and `got` says
  `committed 0`, in 10 runs of 10. A loader that replaces a table would empty it.
- **A broken pipe hides an earlier, real error.** `whichstage -q 'cat missing big' 'head -1'` exits with 0
  and prints no error, as does a stage `'tee /dev/full'` in front of `head`. Rules 1 and 4 allow that.
- **The report changes white space inside quotes.** It shows `grep "a   b"` as `grep "a b"`, and a quoted
  tab as a space, so a command that's copied from it can behave differently.
