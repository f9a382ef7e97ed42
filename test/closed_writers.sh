#!/bin/sh
# A writer that has closed its output can't be cut off, so a broken pipe after that is some other one.
set -e
. "$(dirname "$0")/helpers.sh"

cat > fill.py <<'PYTHON'
import fcntl, os, sys

fcntl.fcntl(1, fcntl.F_SETPIPE_SZ, int(sys.argv[1]))
os.write(1, bytes(int(sys.argv[2])))
PYTHON

# fails_after_closing PIPE_SIZE BYTES has the reader leave without reading any of them.
fails_after_closing() {
  rm -f closed
  run 3 --events \
    "python3 fill.py $1 $2; exec >&-; touch closed; sleep 0.3; echo 'db: Broken pipe' >&2; exit 3" \
    "$(until_file closed)"
  says 'Likely culprit: stage 1'
  never_says 'stage 1 had its output cut'
}

for pipe in 4096 65536 131072 262144 1048576; do
  for size in 0 $((pipe / 2 + 1)) $pipe $((pipe + 32768)); do fails_after_closing $pipe $size; done
done

# The report doesn't say that its reader was there, when it had gone.
rm closed
run 141 "exec >&-; touch closed; $(until_file left); sleep 0.3; kill -PIPE \$\$" \
  "$(until_file closed); exec <&-; touch left"
says 'the pipe that broke was some other one'
never_says 'reader was still there'
