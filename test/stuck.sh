#!/bin/sh
# stuck.sh [WITNESSES VICTIMS FACTOR]
# The log shows each victim a face of its own, and cuts it off in round 4. Everyone else is left with
# bisections that can't finish, which may make the run take FACTOR times as long at most.
set -eu
. "$(dirname "$0")/helpers.sh"

witnesses=${1:-500}
victims=${2:-50}
factor=${3:-12}
{
  echo witnesses $(seq -f 'w%g' "$witnesses")
  echo history main 1000000
  echo show main to $(seq -f 'w%g' $((victims + 1)) "$witnesses")
  for i in $(seq "$victims"); do
    echo history f$i 1000000 forks main at $((i * 19997))
    echo show f$i to w$i
  done
} > plain
{ cat plain; seq -f 'at 4 isolate w%g' "$victims"; } > attack
{ cat attack; echo at 1000 rejoin $(seq -f 'w%g' "$victims"); } > reunion

messages_sent() { tail -n 1 out | tr -d , | sed 's/.* \([0-9]*\) messages sent.*/\1/'; }

timed plain.seconds expect_fork plain
plain_messages=$(messages_sent)
timed attack.seconds expect_fork attack
test "$(head -n 1 out)" = 'FORK somewhere in entries 1 to 1000000.'
test "$(grep -cE '^(main|f[0-9]+) +1000000 +0$' out)" = $((victims + 1))

# The count of messages is the same on every machine. With 50 victims it's under three times the plain
# run's, and would be 45 times if stuck bisections weren't asked about in rotation.
echo "$plain_messages messages without the isolation, and $(messages_sent) with it"
test "$(messages_sent)" -le $((5 * plain_messages))

# Times vary. With 50 victims the run takes 4 to 6 times as long, and would take about 29 times
# without the rotation, or 72 if needless reviews weren't skipped. The factor is well clear of both.
expect_slowdown_within "$factor" 'the isolation' plain.seconds attack.seconds

expect_fork reunion
test "$(grep -cE ' main@19996 +main@19996 +entry 19997$' out)" = "$witnesses"
