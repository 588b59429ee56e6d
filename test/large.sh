#!/bin/sh
# 1,000 witnesses, each a different way along one of two histories of 2^56 entries. A tenth of them
# are away while the fork is found.
set -eu
. "$(dirname "$0")/helpers.sh"

{
  two_long_histories 123456789012 $(seq 1 2 1000)
  echo at 3 leave $(seq -f 'w%g' 10 10 1000)
  echo at 400 return $(seq -f 'w%g' 10 10 1000)
} > story

expect_fork story
test "$(head -n 1 out)" = 'FORK at entry 123456789012.'
test "$(grep -cE "^(main|evil) +$longest +123456789011\$" out)" = 2
test "$(grep -cE ' main@123456789011 +main@123456789011 +entry 123456789012$' out)" = 1000
