#!/bin/sh
# Of 1,001 witnesses to an honest log, only a bare quorum stays. So every one of their endorsements
# is needed, and the default number of rounds has to leave time for that.
set -eu

{
  echo "history main 100"
  for n in $(seq 1001); do
    echo "witnesses w$n"
    echo "show main to w$n"
    if [ "$n" -gt 501 ]; then echo "leave w$n"; fi
  done
} > story

"$PROGRAM" story > out
grep -qE '^main +100 +100$' out || { head -n 4 out; exit 1; }
