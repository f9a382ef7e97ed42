#!/bin/sh
# A complaint of a broken pipe is judged by when the stage wrote it, even if the runner is late in
# reading it.
set -e
. "$(dirname "$0")/helpers.sh"

# The runner is held up in passing on these first messages, since nobody reads them until the stage
# has finished.
fill='head -c 60000 /dev/zero >&2; sleep 0.2; head -c 10000 /dev/zero >&2; sleep 0.2'
read_late() { timeout 50 sh -c "$(until_file finished)"; tr -d '\0' > err; }

# run_held_up CODE WRITER runs it after those, in front of a reader that leaves on purpose.
run_held_up() {
  rm -f finished
  launch "$fill; $2; touch finished; exit 3" 'head -n 1' 2>&1 > out | read_late
  exited "$1" "$2"
}

# A message from before the cut doesn't hide a failure. It's still passed on in order, and reported.
run_held_up 3 "echo 'database: Broken pipe' >&2; echo a; $until_cut; echo 'disk full' >&2"
[ "$(head -n 2 err)" = "$(printf 'database: Broken pipe\ndisk full')" ] || fail "messages were lost"
says 'Likely culprit: stage 1'
says '| disk full'

# One from after the cut still counts, whether or not others were waiting.
run_held_up 0 "echo a; $until_cut; echo 'output: Broken pipe' >&2"
run_held_up 0 "echo warning >&2; echo a; $until_cut; echo 'output: Broken pipe' >&2"
[ "$(cat err)" = "$(printf 'warning\noutput: Broken pipe')" ] || fail "messages were lost"

# A stage that has closed its standard error still has its last messages passed on.
run_held_up 3 "echo 'database: Broken pipe' >&2; exec 2>&-; echo a; $until_cut"
says 'database: Broken pipe'

# The runner is stopped, so that it learns of the message and of the reader's leaving together.
stop="$(until_file started); kill -STOP \$PPID; sleep 0.1"
complain="echo 'database: Broken pipe' >&2"
resume='kill -CONT $PPID'
run 3 -q "$stop; $complain; touch said; $until_cut; exit 3" \
  "touch started; $(until_file said); exec <&-; $resume"
rm started said
run 3 -q "$stop; touch stopped; $(until_file left); $complain; $resume; $until_cut; exit 3" \
  "touch started; $(until_file stopped); exec <&-; touch left"

# The last stage's message doesn't count if the runner has read it by the time that reader leaves.
run_into 'head -n 1' 3 "$complain; $until_heard; echo a; $until_cut; exit 3"

# With a `cat` after it, the stage needn't wait for that.
run_into 'head -n 1' 3 "$complain; echo a; sleep 0.1; trap '' PIPE; yes 2> /dev/null; exit 3" cat

# run_last_held_up CODE STAGE is like run_held_up, but it's the runner's own reader that leaves.
run_last_held_up() {
  rm -f finished
  { launch "$fill; $2; touch finished; exit 3" 2>&3 | head -n 1 > out; } 3>&1 | read_late
  exited "$1" "$2"
}

run_last_held_up 3 "$complain; sleep 0.5; echo a; $until_cut"

# Only what's said after the cut decides, however soon after, and every message is passed on in order.
for before in warning 'Broken pipe'; do
  for case in '3:disk full' '0:Broken pipe'; do
    after=${case#*:}
    run_last_held_up "${case%:*}" \
      "echo $before >&2; sleep 0.5; trap '' PIPE; while echo a 2>&-; do :; done; echo $after >&2"
    [ "$(head -n 2 err)" = "$(printf '%s\n' "$before" "$after")" ] || fail "messages were lost"
  done
done
