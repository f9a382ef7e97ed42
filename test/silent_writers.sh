#!/bin/sh
# A writer that gives up without a word has lost its failed reader if it had written anything,
# however much that was, and whatever became of it.
set -e
. "$(dirname "$0")/helpers.sh"

lost_its_reader() {
  says 'exited with 23 after losing its reader, stage 2'
  never_says Separate
}

# The reader exits at once, or only after the writer has.
for leave in 'exit 9' "exec <&-; $(until_file gave_up); sleep 0.2; exit 9"; do
  give_up="$until_cut; touch gave_up; exit 23"

  # All of it is read, some is left in the reader's pipe, or the writer is still sending.
  for size in 1 4096 65536 100000 10000000; do
    rm -f gave_up
    run 9 "trap '' PIPE; head -c $size /dev/zero 2> /dev/null; $give_up" \
      "head -c 1 > /dev/null; sleep 0.1; $leave"
    lost_its_reader
  done

  # None of it is passed on, since the runner is stopped until the reader has gone.
  rm -f gave_up started written
  run 9 "$(until_file started); kill -STOP \$PPID; sleep 0.1; printf x; touch written; $give_up" \
    "touch started; $(until_file written); exec <&-; kill -CONT \$PPID; $leave"
  says 'It was sent no data.'
  lost_its_reader

  # A write that's only tried after the cut doesn't count.
  rm -f gave_up
  run 9 "trap '' PIPE; $until_cut; printf x 2> /dev/null; $give_up" "$leave"
  says 'nothing connects to the above: stage 1'
done
