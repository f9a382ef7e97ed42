#!/bin/sh
# With --stall, a pipeline in which nothing moves is stopped, and the stage that held it up is named.
set -e
. "$(dirname "$0")/helpers.sh"

run 124 -q --events --stall 0.5 yes cat 'sleep 20' cat
says 'the pipeline stalled at stage 3.'
says "It wasn't taking its input."
says 'Stage 1 (yes) was waiting for its reader, stage 2.'
says 's  the pipeline stalled'
verdict 4 'waiting for input'

# A loader is told before its input ends.
run 124 -q --stall 0.5 'seq 500; sleep 20; seq 500' cat \
  "trap 'echo rolled back; exit 1' TERM; sh -c 'n=\$(wc -l); echo committed \$n'"
prints 'rolled back'
says 'Stage 2 (cat) was waiting for input from stage 1.'

# A slow reader is progress, though it takes longer than the limit over each of the runner's reads.
run 0 -q -a --stall 1 yes \
  'for i in $(seq 15); do dd bs=4096 count=1 > /dev/null 2>&1; sleep 0.2; done; echo done'
prints done
says 'the pipeline succeeded.'

# So are a link that closes and a stage that ends.
run 0 --stall 1.5 'sleep 0.9; exec >&-; sleep 0.9' 'sleep 2.7'

# Messages aren't, and exiting with 0 afterward doesn't help.
run 124 -q --stall 0.5 'seq 3' \
  "cat; trap 'exit 0' TERM; for i in \$(seq 200); do echo retrying >&2; sleep 0.1; done"
prints "$(seq 3)"
says 'the pipeline stalled at stage 2.'
says 'Its input had ended.'

# An earlier failure is still the culprit.
run 9 -q --stall 0.5 'sleep 20' 'exit 9'
says 'the pipeline failed at stage 2.'
verdict 1 STALLED

run 124 -q --stall 0.5 'echo a; sleep 20' yes 'sleep 20'
says 'Separate failure, which nothing connects to the above: stage 1'

# A stage counts as running while something it left behind holds a link, but not for its data alone.
run 124 -q --stall 0.5 'sleep 5 & echo a' cat
prints a
says 'Something that it left behind was holding one of its links open.'
says 'the pipeline stalled at stage 1.'

run 124 -q --stall 0.5 'sleep 5 & head -c 100000 /dev/zero' 'sleep 20'
verdict 1 'waiting for its reader'

run 124 -q --stall 0.5 'head -c 100000 /dev/zero' 'sleep 20'
verdict 1 ok
verdict 2 STALLED

run 3 -q --stall 0.5 'sleep 5 & exit 3' cat
says 'Stage 2 (cat) was waiting for input from stage 1.'

# What a stage leaves behind can hold up the run, though that stage's reader left on purpose.
run 124 -q --stall 0.5 yes 'exec 3<&0; (sleep 5 <&3 >/dev/null 2>&1 &); yes' 'head -n 1'
prints y
says 'Left something behind that held up the pipeline: stage 2'

# A pipe that's just full isn't backed up.
run 124 -q --stall 0.5 'head -c 65536 /dev/zero; sleep 20' 'sleep 20'
verdict 2 'waiting for input'

# Cleanup's messages are passed on, but don't bury those from before the stall.
noisy="trap 'seq -f tidying%g 2000 >&2; exit 1' TERM"
run 124 --stall 0.5 "$noisy; echo locking >&2; sleep 20" "$noisy; echo reading >&2; cat"
says '| locking'
says '| reading'
says tidying2000
never_says '| tidying'

# That holds for messages that the runner hadn't read yet, as nobody was reading its own.
late() { echo "$noisy; sleep 0.2; echo first >&2; sleep 0.2; echo $1 >&2; sleep 20"; }
"$PROGRAM" --stall 1.5 'yes >&2' "$(late middle)" "$(late last)" 2>&1 > out | { sleep 3; tail -n 40 > err; }
says '| middle'
says '| last'
