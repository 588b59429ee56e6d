#!/bin/sh
# Runs the built program, $PROGRAM, on a small scenario, and checks each exit code.
set -eu

expect_exit() {
  expected_code=$1
  shift
  code=0
  "$PROGRAM" "$@" > out 2>&1 || code=$?
  [ "$code" = "$expected_code" ] || { echo "$*: exited with $code: $(cat out)"; exit 1; }
}

expect_text() {
  grep -qF -- "$1" out || { echo "expected '$1', but got: $(cat out)"; exit 1; }
}

cat > story <<END
witnesses ann bob cat
history main 1000
history evil 1000 forks main at 613
show main to ann bob
END
expect_exit 0 story
expect_text 'No witness found a fork.'

echo 'show evil to cat' >> story
expect_exit 1 - < story
expect_text 'FORK at entry 613.'

expect_exit 2 missing
expect_text 'no such file or folder'

# A report that can't be written is never taken for one that was, with a fork or without.
expect_lost() {
  [ "$1" = 101 ] && [ "$2" = "The program couldn't write its standard output." ] ||
    { echo "$3: exited with $1: $2"; exit 1; }
}

grep -v 'show evil' story > honest
for run in honest story 'story --trace' 'story --exposure'; do
  code=0
  said=$("$PROGRAM" $run 2>&1 > /dev/full) || code=$?
  expect_lost "$code" "$said" "$run, on a full disk"

  code=0
  said=$("$PROGRAM" $run 2>&1 >&-) || code=$?
  expect_lost "$code" "$said" "$run, with its output closed"

  code=0
  said=$(ulimit -f 0; "$PROGRAM" $run 2>&1 > out) || code=$?
  expect_lost "$code" "$said" "$run, at a file's size limit"
done
