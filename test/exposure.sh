#!/bin/sh
# 1,000 witnesses, each a different way along one of two histories. A majority is cut off for good,
# so the fork is never found, and --exposure has a quorum to follow in every round.
set -eu

longest=72057594037927936
{
  echo "history main $longest"
  echo "history evil $longest forks main at 613"
  for n in $(seq 1000); do
    if [ "$n" -le 700 ]; then side=evil; else side=main; fi
    echo "witnesses w$n"
    echo "show $side@$((longest - n * 987654321987)) to w$n"
  done
  echo "isolate" $(seq -f 'w%g' 700)
} > story

"$PROGRAM" story > plain
times > first
"$PROGRAM" story --exposure > out
times > both

grep -qx 'Witnesses warned: 0 of 1000.' out
test "$(grep -cE '^w[0-9]+ +never +- +- +- +0$' out)" = 300

# Nobody's corroborated entries ever shrink here, so each trusted what it ends up with.
# Those who are behind take so long to hear their quorum that the run goes on three more times.
awk '$2 == "(isolated)" { print $1, $5, 28001 }' plain > expected
awk '$2 == "never" && $3 != "-" { print $1, $3, $4 + $6 - 1 }' out > trusted
test "$(wc -l < trusted)" = 700
cmp expected trusted
sed '/^The log had shown/,/^w1000 /d' out | cat -s | cmp - plain

# It may take about twice as long. Processor time varies less than the clock on a busy machine.
seconds() { awk -F '[ms ]' 'NR == 2 { print 60 * $1 + $2 }' "$1"; }
awk -v first="$(seconds first)" -v both="$(seconds both)" 'BEGIN {
  print first " s without --exposure, and " both - first " s with it"
  exit (both - first > 2.5 * first)
}'
