#!/bin/sh
# A stage that reports a broken pipe in its own words doesn't fail a run whose reader left on
# purpose. The same words excuse nothing at any other time.
set -e
. "$(dirname "$0")/helpers.sh"

# A stage that catches the broken pipe, and says so, hasn't failed the run.
run 0 'python3 -c "while True: print(1)"' 'head -n 1'
says BrokenPipeError

# Nor has one whose own command was killed by it, or that words it as curl does.
run 0 yes 'xargs -n 1 echo' 'head -n 1'
prints y
never_says whichstage
rows="trap '' PIPE; while echo row 2>/dev/null; do sleep 0.2; done"
run 0 -a "$rows; echo 'curl: (23) Failure writing output to destination' >&2; exit 23" 'head -n 1'
prints row
says 'ok, reader left early'

# Such words excuse nothing while the reader is there, and other words never do.
run 1 -q "echo half; echo 'job: terminated by signal 13' >&2; exit 1" cat
prints half
says 'Likely culprit: stage 1'
run 3 -q "echo a; sleep 1; echo 'disk full' >&2; exit 3" 'head -n 1'
prints a
says 'Likely culprit: stage 1'

# A stage that fails for a reason of its own is blamed, whatever it said before its reader left.
retry="echo 'database: Broken pipe, retrying' >&2; $until_heard"
run 3 "$retry; echo a; $until_cut; exit 3" 'head -n 1'

# excused WRITER tries it in front of another stage, and in front of the runner's own reader.
excused() {
  run 0 "$1" 'head -c 1'
  never_says whichstage
  run_into 'head -c 1' 0 "$1"
}

# Real programs, since it's their wording that matters.
head -c 3000000 /dev/urandom > data
export LC_ALL=C
excused 'yes | xargs -n 1 echo'
excused 'find data -exec cat {} +'
excused 'tar -czf - data'
excused "python3 -c \"import subprocess; subprocess.run(['yes'], check=True)\""
excused "python3 -c \"import subprocess; subprocess.run('yes; exit', shell=True, check=True)\""

for phrase in 'Broken pipe' 'broken pipe' ' EPIPE' 'signal 13' SIGPIPE 'status 141' \
  'Failure writing output'; do
  complain="printf 'job: $phrase' >&2"
  excused "echo a; $until_cut; $complain; exit 3"

  # If the reader failed, it's a link to that failure, even for a stage that had written nothing.
  run 9 "$until_cut; $complain; exit 3" 'exit 9'
  says 'exited with 3 after losing its reader, stage 2'

  # It's said before the cut, or there's no cut.
  run 3 "$complain; $until_heard; echo a; $until_cut; exit 3" 'head -n 1'
  run 3 "echo a; $complain; exit 3" cat
done

# Words that only resemble those don't hide a failure.
for message in sigpipe 'Signal 13' 'failure writing output' 'signal 137' 'status 1410'; do
  run 3 "echo a; $until_cut; echo 'job: $message' >&2; exit 3" 'head -n 1'
done

# A longer number doesn't count even if it comes in two writes.
run 3 "echo a; $until_cut; printf 'killed by signal 13' >&2; $until_heard; echo 7 >&2; exit 3" \
  'head -n 1'

# Wherever a message is divided, it means what it does whole. But a phrase that began before the cut
# isn't about the cut.
divide() {
  first="printf '$(printf %s "$1" | head -c "$2")' >&2; $until_heard"
  rest="printf '$(printf %s "$1" | tail -c +$(($2 + 1)))' >&2"
}
for at in $(seq 10); do
  for case in '0:signal 13' '0:status 141.' '3:signal 137' '3:status 1410'; do
    divide "${case#*:}" $at
    run "${case%:*}" "yes; $first; $rest; exit 3" 'head -n 1'
  done
  divide 'Broken pipe' $at
  run 3 "$first; yes; $rest; exit 3" 'head -n 1'
done
