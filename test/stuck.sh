#!/bin/sh
# The log shows each victim a face of its own, and cuts it off in round 4. Everyone else is left with
# bisections that can't finish, which may make the run about five times as long at most.
set -eu
. "$(dirname "$0")/helpers.sh"

witnesses=${1:-500}
victims=${2:-50}
{
  echo witnesses $(seq -f 'w%g' "$witnesses")
  echo history main 1000000
  echo show main to $(seq -f 'w%g' $((victims + 1)) "$witnesses")
  for i in $(seq "$victims"); do
    echo history f$i 1000000 forks main at $((i * 19997))
    echo show f$i to w$i
  done
} > plain
{ cat plain; seq -f 'at 4 isolate w%g' "$victims"; } > attack
{ cat attack; echo at 1000 rejoin $(seq -f 'w%g' "$victims"); } > reunion

timed plain.seconds expect_fork plain
timed attack.seconds expect_fork attack
test "$(head -n 1 out)" = 'FORK somewhere in entries 1 to 1000000.'
test "$(grep -cE '^(main|f[0-9]+) +1000000 +0$' out)" = $((victims + 1))
expect_slowdown_within 5 'the isolation' plain.seconds attack.seconds

expect_fork reunion
test "$(grep -cE ' main@19996 +main@19996 +entry 19997$' out)" = "$witnesses"
