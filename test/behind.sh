#!/bin/sh
# Of 501 witnesses to an honest log, a bare quorum stays, and 100 of those are ten entries behind.
# They can only count the replies to their own gossip, so they take longer to hear everyone.
set -eu

{
  echo witnesses $(seq -f 'w%g' 501)
  echo history main 100
  echo show main@90 to $(seq -f 'w%g' 100)
  echo show main to $(seq -f 'w%g' 101 251)
  echo leave $(seq -f 'w%g' 252 501)
} > story

for seed in 3 2 1; do
  "$PROGRAM" story --seed "$seed" > out
  corroborated=$(grep -cE '^w[0-9]+ +main@[0-9]+ +main@[0-9]+ +main@90 +none$' out)
  test "$corroborated" = 251 || { echo "seed $seed: only $corroborated have main@90"; exit 1; }
done

test "$(tail -n 1 out)" = \
  '9,017 rounds, with a quorum of 251. 3,168,780 messages sent, 633,824 lost, 904,614 missed by absent witnesses.'
