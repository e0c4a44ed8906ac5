#!/bin/sh
# Runs the built program, $PROGRAM, on clusters far larger than a lecture would use.
set -eu

# Prints a schedule of 100 nodes with a limit of 80, in which node i starts with i. The first $1
# nodes crash, $2 in each round, and each reaches only the node that's $2 places after it.
schedule() {
  echo "limit 80"
  for i in $(seq 100); do echo "n$i starts with $i"; done
  for i in $(seq "$1"); do
    echo "n$i crashes in round $(((i - 1) / $2 + 1)) reaching n$((i + $2))"
  done
}

# Takes the schedule's two numbers, and the decision that each survivor's row must show.
expect_decision() {
  schedule "$1" "$2" > schedule.txt
  "$PROGRAM" schedule.txt > out
  grep -q "^Every survivor decides $3 " out || { echo "expected $3"; tail -3 out; exit 1; }
  rows=$(grep -c "^  n.*  $3\$" out)
  [ "$rows" -eq $((100 - $1)) ] || { echo "$rows rows show $3"; exit 1; }
}

expect_decision 0 1 "n1's 1 in round 81"
expect_decision 80 1 "n1's 1 in round 81"
expect_decision 80 2 "n1's 1 in round 41"
expect_decision 50 50 "n1's 1 in round 32"

if [ -w /dev/full ]; then
  printf 'limit 0\nAda starts with 1\n' > small.txt
  for words in "" small.txt "--depth small.txt" "--why 0 small.txt" --help -h; do
    code=0
    "$PROGRAM" $words < schedule.txt > /dev/full 2> err || code=$?
    [ "$code" -eq 3 ] || { echo "lost output of '$words' gave exit code $code"; exit 1; }
    grep -q "^same-round: output was lost: " err || { cat err; exit 1; }
  done
fi

# A reader that stops early isn't a failure to complain of. This report is far larger than a pipe.
schedule 80 1 > schedule.txt
echo 0 > code
{ "$PROGRAM" schedule.txt 2> err || echo $? > code; } | head -1 > out
[ "$(cat code)" -eq 141 ] && [ ! -s err ] || { echo "a closed pipe gave $(cat code err)"; exit 1; }
