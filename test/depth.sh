#!/bin/sh
# Runs --depth and --why on the largest cluster that they accept, within the 10 seconds promised.
set -eu

# The most worlds and the longest chains come with the highest limit, no crash and one shared value.
{ echo "limit 4"; for name in Ada Bob Cy Dee Eve; do echo "$name starts with 1"; done; } > five.txt

timeout 10 "$PROGRAM" --depth five.txt > out
depths=$(tail -6 out | sed 's/.*  //' | paste -sd, -)
[ "$depths" = "1,4,23,276,without end,without end" ] || { echo "the depths are $depths"; exit 1; }

timeout 10 "$PROGRAM" --why 4 five.txt > out
grep -q "^After round 4, it is common knowledge" out || { head -1 out; exit 1; }

timeout 10 "$PROGRAM" --why 3 five.txt > out
steps=$(grep -c "^Step " out)
[ "$steps" -eq 277 ] || { echo "the chain has $steps steps"; exit 1; }

# Each of the chain's schedules can be run as it's printed, and keeps to the limit.
awk '/^Step / { close(file); file = "step" ++n } /^  / && file { print > file }' out
for step in $(seq "$steps"); do
  "$PROGRAM" "step$step" | grep -q "^Every survivor decides" || { cat "step$step"; exit 1; }
done

# A cluster that would take minutes to play is refused before it's played.
{ echo "limit 1999"; seq 2000 | sed 's/.*/n& starts with 1/'; } > large.txt
code=0
timeout 10 "$PROGRAM" --depth large.txt > out 2> err || code=$?
[ "$code" -eq 2 ] && [ ! -s out ] || { echo "2000 nodes gave exit code $code"; exit 1; }
