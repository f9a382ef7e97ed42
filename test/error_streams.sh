#!/bin/sh
# What the stages write to standard error is passed on, without holding up the run.
set -e
. "$(dirname "$0")/helpers.sh"

run 0 'seq 100000 >&2' cat
seq 100000 | cmp - err
run 0 --quiet 'seq 100000 >&2' cat
says_nothing

# Output and messages that share a file don't overwrite each other.
"$PROGRAM" "echo one; echo two >&2; until grep -q two out; do sleep 0.02; done; echo three" > out 2>&1
prints "$(printf 'one\ntwo\nthree')"

# The pipeline runs on if the messages have nowhere to go.
"$PROGRAM" 'seq 100000 >&2; echo done' cat 2>&1 > out | true
prints done
"$PROGRAM" 'echo warning >&2; echo done' cat > out 2>&-
prints done

# A process that outlives its stage doesn't keep the runner waiting, even if it keeps talking.
run 0 'sleep 100 > /dev/null & echo $! > daemon; echo last words >&2' cat
kill "$(cat daemon)"
says 'last words'
run 0 --quiet 'yes >&2 & sleep 0.1'
