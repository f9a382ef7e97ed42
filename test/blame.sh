#!/bin/sh
# Real pipelines that fail, and the stage that each report blames.
set -e
. "$(dirname "$0")/helpers.sh"

# Like curl or wget, this survives SIGPIPE and exits with an error of its own.
slow_download="trap '' PIPE; while echo row 2>/dev/null; do sleep 0.2; done; exit 23"

# A download that dies halfway: the stages after it complain too.
seq 200000 > numbers
tar -czf archive.tgz numbers
run 18 'head -c 100000 archive.tgz; echo "transfer closed" >&2; exit 18' gunzip 'tar -t'
says 'Likely culprit: stage 1'
says '| transfer closed'
says 'Stage 2 (gunzip) exited with 1 on cut-off input from stage 1.'
says 'Stage 3 (tar -t) exited with 2 on cut-off input from stage 2.'
never_says Separate

# The same bytes from a stage that succeeded: now it's the one that rejects them.
run 1 'head -c 100000 archive.tgz' gunzip 'tar -t'
says 'Likely culprit: stage 2 (gunzip)'
says 'The last data it was sent, of 100,000 bytes:'

# A stage has choked even if its writer only fails long after closing its output.
run 3 -q 'echo a; exec >&-; sleep 2; exit 3' "cat; echo 'bad row' >&2; exit 7"
prints a
says 'exited with 7 on cut-off input from stage 1'

# A failure in the middle reaches both ends.
run 9 yes cat 'read line; echo "bad row: $line" >&2; exit 9' sort 'grep -q total'
says 'Likely culprit: stage 3'
says '| bad row: y'
says 'Stage 4 (sort) succeeded, but on cut-off input from stage 3.'
says 'after losing its reader, stage 3'
says 'after losing its reader, stage 2'
never_says Separate

# A writer that survives SIGPIPE, and gives up without a word.
run 5 'trap "" PIPE; yes 2> /dev/null' 'sleep 0.2; exit 5'
says 'exited with 1 after losing its reader'

# A slow one has lost its reader too, though all that it wrote had been delivered.
run 9 -q "$slow_download" 'read x; echo $x; exit 9'
prints row
says 'exited with 23 after losing its reader, stage 2'
never_says Separate

# The same goes for each of several in a row.
slow_filter="trap '' PIPE; while read x; do echo \$x 2>/dev/null || exit 5; done"
run 9 -q "$slow_download" "$slow_filter" 'read x; exec <&-; sleep 1.5; exit 9'
prints ''
says 'exited with 5 after losing its reader, stage 3'
says 'exited with 23 after losing its reader, stage 2'
never_says Separate

# A writer that fails by itself, after its reader has left on purpose.
run 3 "echo a; $until_cut; exit 3" 'head -n 1'
says 'Likely culprit: stage 1'
says 'Its reader had already gone, but nothing shows that this is why.'

# Two failures with no event between them.
run 4 "$until_cut; exit 3" 'exit 4'
says 'Likely culprit: stage 2'
says 'nothing connects to the above: stage 1'

# A writer that ends before the stage that took its reader away still comes after it.
run 9 -q "trap '' PIPE; sleep 0.5; echo row 2>/dev/null || exit 23" 'exec <&-; sleep 1.5; exit 9'
prints ''
says 'Likely culprit: stage 2'
says 'nothing connects to the above: stage 1'

# So does one whose reader left on purpose.
run 7 -q "$slow_download" 'head -n 1' 'cat; sleep 1.5; exit 7'
prints row
says 'nothing connects to the above: stage 1'

# No pipe explains a missing command, even one that comes after an end of input.
run 3 'exit 3' 'cat; sleep 0.2; no-such-command'
says 'nothing connects to the above: stage 2'

# A broken pipe that isn't the stage's output.
run 141 'echo half; kill -PIPE $$' cat
prints half
says 'no stage is to blame'
says 'Unexplained broken pipe: stage 1'

# The runner's own reader may leave early too.
for last in cat 'python3 -c "while True: print(1)"'; do
  run_into 'head -n 1' 0 yes "$last"
done

# While that reader is there, it doesn't excuse the last stage.
"$PROGRAM" true 'kill -PIPE $$' 2> err | cat
says 'Likely culprit: stage 2'
run 141 true 'kill -PIPE $$'
says 'Likely culprit: stage 2'

# Each end of input, closed pipe, signal and exit is recorded.
run 3 --events 'exec yes' 'read line; exit 3' '(sleep 0.3; kill -CONT $$) & kill -STOP $$; cat'
says 'stage 2 closed its input'
says 'stage 1 had its output cut'
says 'stage 1 was killed by SIGPIPE'
says 'stage 2 closed its output'
says 'stage 2 exited with 3'
says 'stage 3 was stopped by SIGSTOP'
says 'stage 3 was given the end of its input'

run 3 -q -e 'exec yes' 'read line; echo $line; exit 3'
prints y
says 'stage 1 had its output cut'

# The rule about broken pipes holds however the stages are scheduled.
for round in $(seq 100); do
  run 0 --always 'exec yes' 'exec cat' 'exec head -n 1'
  never_says FAILED
  run 3 'exec yes' 'read line; exit 3' 'exec grep -q x'
  never_says Separate
done
