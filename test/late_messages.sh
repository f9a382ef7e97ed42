#!/bin/sh
# A complaint of a broken pipe is judged by when the stage wrote it, even if the runner is late in
# reading it.
set -e
. "$(dirname "$0")/helpers.sh"

# run_stalled CODE WRITER runs it in front of a reader that leaves on purpose. The runner is held up
# in passing on the writer's first messages, since nobody reads those until the writer has finished.
run_stalled() {
  rm -f finished
  stall='head -c 60000 /dev/zero >&2; sleep 0.2; head -c 10000 /dev/zero >&2; sleep 0.2'
  {
    code=0
    timeout -s KILL 50 "$PROGRAM" "$stall; $2; touch finished; exit 3" 'head -n 1' 2>&1 > out || code=$?
    echo $code > code
  } | { timeout 50 sh -c "$(until_file finished)"; tr -d '\0' > err; }
  [ "$(cat code)" = "$1" ] || fail "$2: expected exit code $1, but got $(cat code)"
}

# A message from before the cut doesn't hide a failure. It's still passed on in order, and reported.
run_stalled 3 "echo 'database: Broken pipe' >&2; echo a; $until_cut; echo 'disk full' >&2"
[ "$(head -n 2 err)" = "$(printf 'database: Broken pipe\ndisk full')" ] || fail "messages were lost"
says 'Likely culprit: stage 1'
says '| disk full'

# One from after the cut still counts, whether or not others were waiting.
run_stalled 0 "echo a; $until_cut; echo 'output: Broken pipe' >&2"
run_stalled 0 "echo warning >&2; echo a; $until_cut; echo 'output: Broken pipe' >&2"
[ "$(cat err)" = "$(printf 'warning\noutput: Broken pipe')" ] || fail "messages were lost"

# A stage that has closed its standard error still has its last messages passed on.
run_stalled 3 "echo 'database: Broken pipe' >&2; exec 2>&-; echo a; $until_cut"
says 'database: Broken pipe'

# The runner is stopped, so that it learns of the message and of the reader's leaving together.
stop="$(until_file started); kill -STOP \$PPID; sleep 0.1"
complain="echo 'database: Broken pipe' >&2"
resume='kill -CONT $PPID'
run 3 -q "$stop; $complain; touch said; $until_cut; exit 3" \
  "touch started; $(until_file said); exec <&-; $resume"
rm started said
run 3 -q "$stop; touch stopped; $(until_file left); $complain; $resume; $until_cut; exit 3" \
  "touch started; $(until_file stopped); exec <&-; touch left"

# run_into_head CODE STAGE... has the runner's own reader leave.
run_into_head() {
  expected_code=$1
  shift
  rm err
  { code=0; timeout -s KILL 50 "$PROGRAM" "$@" 2> err || code=$?; echo $code > code; } | head -n 1 > out
  [ "$(cat code)" = "$expected_code" ] || fail "$*: expected $expected_code, but got $(cat code)"
}

# The last stage's message doesn't count if the runner has read it by the time that reader leaves.
run_into_head 3 "$complain; until [ -s err ]; do sleep 0.02; done; echo a; $until_cut; exit 3"

# With a `cat` after it, the stage needn't wait for that.
run_into_head 3 "$complain; echo a; sleep 0.1; trap '' PIPE; yes 2> /dev/null; exit 3" cat

# run_last_stalled CODE STAGE is like run_stalled, but it's the runner's own reader that leaves.
run_last_stalled() {
  rm -f finished
  {
    {
      code=0
      timeout -s KILL 50 "$PROGRAM" "$stall; $2; touch finished; exit 3" 2>&3 || code=$?
      echo $code > code
    } | head -n 1 > out
  } 3>&1 | { timeout 50 sh -c "$(until_file finished)"; tr -d '\0' > err; }
  [ "$(cat code)" = "$1" ] || fail "$2: expected exit code $1, but got $(cat code)"
}

run_last_stalled 3 "$complain; sleep 0.5; echo a; $until_cut"

# Only what's said after the cut decides, however soon after, and every message is passed on in order.
for before in warning 'Broken pipe'; do
  for case in '3:disk full' '0:Broken pipe'; do
    after=${case#*:}
    run_last_stalled "${case%:*}" \
      "echo $before >&2; sleep 0.5; trap '' PIPE; while echo a 2>&-; do :; done; echo $after >&2"
    [ "$(head -n 2 err)" = "$(printf '%s\n' "$before" "$after")" ] || fail "messages were lost"
  done
done
