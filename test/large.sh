#!/bin/sh
# 1,000 witnesses, each a different way along one of two histories of 2^56 entries. A tenth of them
# are away while the fork is found.
set -eu

longest=72057594037927936
{
  echo "history main $longest"
  echo "history evil $longest forks main at 123456789012"
  for n in $(seq 1000); do
    if [ $((n % 2)) = 0 ]; then side=main; else side=evil; fi
    echo "witnesses w$n"
    echo "show $side@$((longest - n * 987654321987)) to w$n"
    if [ $((n % 10)) = 0 ]; then printf 'at 3 leave w%s\nat 400 return w%s\n' "$n" "$n"; fi
  done
} > story

code=0
"$PROGRAM" story > out || code=$?
test "$code" = 1
test "$(head -n 1 out)" = 'FORK at entry 123456789012.'
test "$(grep -cE "^(main|evil) +$longest +123456789011\$" out)" = 2
test "$(grep -cE ' main@123456789011 +main@123456789011 +entry 123456789012$' out)" = 1000
