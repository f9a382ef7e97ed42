#!/bin/sh
# What the stages write to standard error is passed on, and is evidence too.
set -e
. "$(dirname "$0")/helpers.sh"

run 0 'seq 100000 >&2' cat
seq 100000 | cmp - err
run 0 --quiet 'seq 100000 >&2' cat
says_nothing

# Output and messages that share a file don't overwrite each other.
"$PROGRAM" "echo one; echo two >&2; until grep -q two out; do sleep 0.02; done; echo three" > out 2>&1
prints "$(printf 'one\ntwo\nthree')"

# The pipeline runs on if the messages have nowhere to go.
"$PROGRAM" 'seq 100000 >&2; echo done' cat 2>&1 > out | true
prints done
"$PROGRAM" 'echo warning >&2; echo done' cat > out 2>&-
prints done

# A process that outlives its stage doesn't keep the runner waiting, even if it keeps talking.
run 0 'sleep 100 > /dev/null & echo $! > daemon; echo last words >&2' cat
kill "$(cat daemon)"
says 'last words'
run 0 --quiet 'yes >&2 & sleep 0.1'

# A stage that catches the broken pipe, and says so, hasn't failed the run.
run 0 'python3 -c "while True: print(1)"' 'head -n 1'
says BrokenPipeError

# Nor has one whose own command was killed by it, or that words it as curl does.
run 0 yes 'xargs -n 1 echo' 'head -n 1'
prints y
never_says whichstage
rows="trap '' PIPE; while echo row 2>/dev/null; do sleep 0.2; done"
run 0 -a "$rows; echo 'curl: (23) Failure writing output to destination' >&2; exit 23" 'head -n 1'
prints row
says 'ok, reader left early'

# Such words excuse nothing while the reader is there, and other words never do.
run 1 -q "echo half; echo 'job: terminated by signal 13' >&2; exit 1" cat
prints half
says 'Likely culprit: stage 1'
run 3 -q "echo a; sleep 1; echo 'disk full' >&2; exit 3" 'head -n 1'
prints a
says 'Likely culprit: stage 1'

# A stage that fails for a reason of its own is blamed, whatever it said before its reader left.
retry="echo 'database: Broken pipe, retrying' >&2; $until_heard"
run 3 "$retry; echo a; $until_cut; exit 3" 'head -n 1'
