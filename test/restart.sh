#!/bin/sh
# 1,000 witnesses on two histories of 2^56 entries all restart while they bisect, and again once the
# fork is proved. They keep the proof, and the default rounds leave time to get their quorum back.
set -eu
. "$(dirname "$0")/helpers.sh"

{
  two_long_histories 123456789012 $(seq 1 2 1000)
  for round in 20 40 1500; do echo "at $round restart" $(seq -f 'w%g' 1000); done
} > story

# Takes what every witness should count as corroborated, and then any options.
expect_corroborated() {
  corroborated=$1
  shift
  expect_fork story "$@"
  test "$(grep -cE " main@123456789011 +$corroborated +entry 123456789012\$" out)" = 1000
}

expect_corroborated main@123456789011 --rounds 1499
expect_corroborated nothing --rounds 1500
expect_corroborated main@123456789011
