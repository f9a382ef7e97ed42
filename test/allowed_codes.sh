#!/bin/sh
# With --ok, a stage that exits with one of its own codes has succeeded.
set -e
. "$(dirname "$0")/helpers.sh"

printf 'started\nfinished\n' > app.log

run 0 --ok 2=1 'cat app.log' 'grep ERROR' 'wc -l'
prints 0
says_nothing

run 0 -a --ok 2=1 'cat app.log' 'grep ERROR'
prints ''
says 'exited with 1 (allowed)'
verdict 2 ok

run 0 --ok 1=124 'timeout 0.2 tail -f app.log' cat

# A stage's codes add up.
run 0 --ok 1=3,24 --ok 2=125 --ok 1=5,5 'echo row; exit 24' 'cat; exit 125'
prints row

# Any other code still fails, and so does the same code from another stage.
run 2 -q --ok 1=1 'grep ERROR missing.log' 'wc -l'
prints 0
says 'the pipeline failed at stage 1.'

run 1 -q --ok 1=1 'cat app.log' 'grep ERROR'
prints ''
says 'the pipeline failed at stage 2.'
never_says allowed

# A later failure isn't put down to the stage, and an earlier one passes through it.
run 7 -q --ok 2=1 'cat app.log' 'grep ERROR' 'wc -l; exit 7'
prints 0
says 'the pipeline failed at stage 3.'

run 3 -q --ok 2=1 'echo half; exit 3' 'grep ERROR' 'cat; exit 7'
says 'Stage 2 (grep ERROR) succeeded, but on cut-off input from stage 1.'
verdict 3 'choked on cut-off input'

# It may leave early on purpose.
run 0 -a --ok 2=1 yes 'read line; exit 1'
verdict 1 'ok, reader left early'

# A wrong command line runs nothing.
run 2 --ok 3=1 'echo ran' cat
prints ''
run 2 --ok 1=1,127 'echo ran'
prints ''

# The events are the same, even where the runner's own reader has left.
events() {
  "$PROGRAM" -a -e "$@" "$until_cut; exit 1" 2> err | true
  sed '1,/started as process/d; s/^ *[0-9.]*s  //' err
}
[ "$(events)" = "$(events --ok 1=1)" ] || fail "--ok changed the events"
says 'stage 1 had its output cut'

# At a stall, it has finished unless something that it left behind holds a link.
run 124 -q --stall 0.5 --ok 1=1 'exit 1' 'sleep 20'
verdict 1 ok
verdict 2 STALLED

# Its messages are then shown as they were at the stall.
left_behind="(trap '' TERM; $(until_file stopping); echo tidying >&2; touch told)"
run 124 --stall 0.5 --ok 1=1 "$left_behind & echo locking >&2; exit 1" \
  "trap 'touch stopping; $(until_file told); exit 1' TERM; cat"
says 'the pipeline stalled at stage 1.'
says 'Something that it left behind was holding one of its links open.'
says '| locking'
never_says '| tidying'

# An allowed code from a stage's cleanup hides neither a stall nor an interruption.
run 124 -q --stall 0.5 --ok 1=1 "trap 'exit 1' TERM; sleep 20"
says 'exited with 1 (allowed)  STALLED'

run 143 -q --ok 1=1 "trap 'exit 1' TERM; (sleep 0.5; kill -TERM \$PPID; sleep 20)"
says 'interrupted by SIGTERM'
