#!/bin/sh
# test/stuck.sh with 1,000 witnesses, which takes a few minutes. Run it in an empty folder, with the
# built program's path in PROGRAM.
set -eu

for victims in 10 50; do "$(dirname "$0")/../test/stuck.sh" 1000 "$victims"; done
