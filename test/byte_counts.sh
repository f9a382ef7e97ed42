#!/bin/sh
# The byte count for each link is exactly what was passed along it.
set -e
. "$(dirname "$0")/helpers.sh"

# passed STAGE COUNT checks the table's count for the link after that stage.
passed() {
  count=$(awk -v stage="$1" '$1 == stage { gsub(",", "", $NF); print $NF }' err)
  [ "$count" = "$2" ] || fail "expected stage $1 to pass $2 bytes, but the report has $count"
}

# Sizes around those of a page (4 KB), of the kept tail (24 KB) and of a pipe (64 KB), and one that
# needs more than 32 bits.
for size in 0 1 4095 4096 4097 24575 24576 24577 65535 65536 65537 1000003 4300000000; do
  run 0 --always "head -c $size /dev/zero" 'wc -c'
  prints $size
  passed 1 $size
done

# Each link has its own count.
run 0 --always 'seq 100000' gzip 'tee zipped' 'wc -c'
passed 1 "$(seq 100000 | wc -c)"
passed 2 "$(wc -c < zipped)"
passed 3 "$(wc -c < zipped)"

# A reader that leaves in the middle of a write. It asks the kernel how much is in its pipe, so it
# knows what it was sent, which is less than the runner took from the writer.
cat > leave.py <<'PYTHON'
import fcntl, os, struct, sys, termios, time

def waiting():
    return struct.unpack("i", fcntl.ioctl(0, termios.FIONREAD, b"\0" * 4))[0]

wanted, taken = int(sys.argv[1]), 0
while taken < wanted:
    taken += len(os.read(0, wanted - taken))
before = -1
while waiting() != before or before < 32768:
    before = waiting()
    time.sleep(0.3)
print(taken + before)
sys.exit(1)
PYTHON
for size in 0 5000 1000003; do
  run 1 'seq 1000000' "exec python3 leave.py $size"
  passed 1 "$(cat out)"

  # The last data shown is the last that was sent.
  says "| $(seq 1000000 | head -c "$(cat out)" | tail -n 2 | head -n 1)"
done

# Nothing is passed to a reader that had already gone.
run 0 --always "$until_cut; echo late" true
passed 1 0

# A long pipeline.
set --
for stage in $(seq 200); do set -- "$@" cat; done
run 0 --always 'seq 100000' "$@"
passed 200 "$(wc -c < out)"
seq 100000 | cmp - out
