#!/bin/sh
# Stopping a run reaches a loader under shells that trap the signal, and spares cleanup and daemons.
set -e
. "$(dirname "$0")/helpers.sh"

# Prints a command that sends the runner a signal when it has written half of its rows.
half_then() { echo "seq 500; sleep 0.5; kill -$1 \$PPID; sleep 5; seq 500"; }

load="sh -c 'n=\$(wc -l); echo committed \$n'"
roll_back="trap 'echo rolled back; exit 1' TERM"

run 143 -q "$(half_then TERM)" "$roll_back; $load"
prints 'rolled back'
says 'interrupted by SIGTERM'

# Each of several shells runs its trap, from the inside out.
printf '%s\n' "trap 'echo inner; exit 1' HUP" "$load" > load.sh
run 129 -q "$(half_then HUP)" "trap 'echo outer; exit 1' HUP; sh load.sh"
prints 'inner
outer'
says 'interrupted by SIGHUP'

# The writer is in the loader's own stage.
run 143 -q "$roll_back; ($(half_then TERM)) | $load"
prints 'rolled back'
says 'interrupted by SIGTERM'

# `timeout` puts the loader in another process group.
run 143 -q "$(half_then TERM)" "$roll_back; timeout 20 $load"
prints 'rolled back'
says 'interrupted by SIGTERM'

# A command that a trap starts runs to its end.
run 143 -q "$(half_then TERM)" "trap 'sleep 1 && echo tidied; exit 1' TERM; sleep 20"
prints tidied
says 'interrupted by SIGTERM'

# It does so too if the whole group was signaled, and it began before the runner could look.
printf '%s\n' "trap 'trap : TERM; sleep 1 && echo tidied; exit 1' TERM" 'sleep 20' > tidy.sh
run 124 "timeout 1 \"\$(readlink /proc/\$PPID/exe)\" -q 'sleep 20' '. ./tidy.sh'"
prints tidied
says 'interrupted by SIGTERM'

# A signal to the whole group misses a loader under `timeout`, but kills the shell above that.
printf '%s\n' "$load" > load.sh
run 124 "timeout 1 '$PROGRAM' -q 'seq 500; sleep 20' 'timeout 20 sh load.sh; true'"
prints ''
says 'interrupted by SIGTERM'

# A daemon and its children are left alone.
run 143 -q "$(half_then TERM)" \
  "( (sleep 1.5 && echo alive > seen) > /dev/null 2>&1 & ); trap 'sleep 2; cat seen; exit 1' TERM; sleep 20"
prints alive
says 'interrupted by SIGTERM'

# With no terminal, SIGQUIT or SIGINT to the group is passed on to a loader that has left it.
ulimit -c 0
echo 'n=$(wc -l); echo committed $n' > load.sh
echo 'set -m; sh load.sh; :' > jobs.sh
rows="'seq 500; sleep 5; seq 500'"
run 124 "timeout -s QUIT 1 '$PROGRAM' -q $rows 'timeout 9 sh load.sh'" < /dev/null
prints ''
says 'interrupted by SIGQUIT'
run 124 "timeout -s INT 1 '$PROGRAM' -q $rows 'bash jobs.sh'" < /dev/null
prints ''
says 'interrupted by SIGINT'

# So it is to one that ignores the signal, since it was started with `&`.
run 124 "timeout -s INT 1 '$PROGRAM' -q $rows 'exec 3<&0; sh load.sh <&3 & wait'" < /dev/null
prints ''
says 'interrupted by SIGINT'

# SIGINT to the runner alone reaches the stages as SIGTERM.
printf '%s\n' "trap 'echo got INT; exit 0' INT" "trap 'echo got TERM; exit 0' TERM" 'sleep 20' > job.sh
run 124 "timeout --foreground -s INT 1 '$PROGRAM' -q '. ./job.sh'" < /dev/null
prints 'got TERM'
says 'interrupted by SIGINT'

# Bash can carry on after SIGINT, but not with `set -e`, or with `&&` between its commands.
for script in 'set -e; timeout 9 sleep 5; echo published' 'timeout 9 sleep 5 && echo published'; do
  echo "$script" > publish.sh
  run 124 "timeout -s INT 1 '$PROGRAM' -q 'bash publish.sh'" < /dev/null
  prints ''
  says 'interrupted by SIGINT'
done

# SIGINT or SIGQUIT to the group doesn't cut cleanup short.
printf '%s\n' "trap 'trap : INT QUIT; sleep 0.3 && echo tidied; exit 1' INT QUIT" 'sleep 20' > tidy.sh
for name in INT QUIT; do
  run 124 "timeout -s $name 1 '$PROGRAM' -q '. ./tidy.sh'" < /dev/null
  prints tidied
  says "interrupted by SIG$name"
done

# A parent pauses itself a little after it sees its child pause, like su on a busy machine.
su="python3 '$(dirname "$0")/su.py' TERM 0.01 /dev/null sleep 20"
run 124 -q --stall 1 "$su"
says 'the pipeline stalled at stage 1.'
run 143 -q 'sleep 1; kill -TERM $PPID' "$su"
says 'interrupted by SIGTERM'

# A service that cleanup restarts is neither killed nor waited for, after a stall or a signal.
echo 'sleep 2; echo up > state' > server.sh
comes_up() {
  [ ! -e state ] || fail "the run waited for the service"
  timeout 20 sh -c "$(until_file state)" || fail "the service was killed"
  rm state
}

run 124 -q --stall 0.5 "trap '(sleep 2; echo up > state) >/dev/null 2>&1 & exit 1' TERM; sleep 20"
says 'the pipeline stalled at stage 1.'
comes_up

printf '%s\n' "trap 'trap : TERM; setsid -f sh server.sh </dev/null >/dev/null 2>&1; exit 1' TERM" \
  'sleep 20' > backup.sh
run 124 "timeout 1 '$PROGRAM' -q '. ./backup.sh' cat"
says 'interrupted by SIGTERM'
comes_up

# One that keeps the stage's standard error is stopped with the stage.
run 124 -q --stall 0.5 "trap '(sleep 2; echo up > state) >/dev/null & exit 1' TERM; sleep 20"
says 'the pipeline stalled at stage 1.'
sleep 3
[ ! -e state ] || fail "the command was left running"
