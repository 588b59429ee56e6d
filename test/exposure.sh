#!/bin/sh
# 1,000 witnesses, each a different way along one of two histories. A majority is cut off for good,
# so the fork is never found, and --exposure has a quorum to follow in every round.
set -eu
. "$(dirname "$0")/helpers.sh"

{
  two_long_histories 613 $(seq 700)
  echo isolate $(seq -f 'w%g' 700)
} > story

timed plain.seconds "$PROGRAM" story > plain
timed exposure.seconds "$PROGRAM" story --exposure > out

grep -qx 'Witnesses warned: 0 of 1000.' out
test "$(grep -cE '^w[0-9]+ +never +- +- +- +0$' out)" = 300

# Nobody's corroborated entries ever shrink here, so each trusted what it ends up with.
# Those who are behind take so long to hear their quorum that the run goes on three more times.
awk '$2 == "(isolated)" { print $1, $5, 28001 }' plain > expected
awk '$2 == "never" && $3 != "-" { print $1, $3, $4 + $6 - 1 }' out > trusted
test "$(wc -l < trusted)" = 700
cmp expected trusted
sed '/^The log had shown/,/^w1000 /d' out | cat -s | cmp - plain

# It may take about twice as long.
expect_slowdown_within 2.5 --exposure plain.seconds exposure.seconds
