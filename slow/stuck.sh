#!/bin/sh
# test/stuck.sh with 1,000 witnesses, which takes a few minutes. Run it in an empty folder, with the
# built program's path in PROGRAM.
set -eu

stuck=$(dirname "$0")/../test/stuck.sh
"$stuck" 1000 10 5  # Ten victims take two to three times as long.
"$stuck" 1000 50 12
