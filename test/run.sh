#!/bin/sh
# Runs the built program, $PROGRAM, on a small scenario, and checks each exit code.
set -eu

expect_exit() {
  expected_code=$1
  shift
  code=0
  "$PROGRAM" "$@" > out 2>&1 || code=$?
  [ "$code" = "$expected_code" ] || { echo "$*: exited with $code: $(cat out)"; exit 1; }
}

expect_text() {
  grep -qF -- "$1" out || { echo "expected '$1', but got: $(cat out)"; exit 1; }
}

cat > story <<END
witnesses ann bob cat
history main 1000
history evil 1000 forks main at 613
show main to ann bob
END
expect_exit 0 story
expect_text 'No witness found a fork.'

echo 'show evil to cat' >> story
expect_exit 1 - < story
expect_text 'FORK at entry 613.'

expect_exit 2 missing
expect_text 'no such file or folder'
