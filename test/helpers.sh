# What the scripts in this folder share. It has no #! line, so it isn't run as a test itself.

longest=72057594037927936  # 2^56, the most entries that a history can have

# two_long_histories ENTRY WITNESS...
# Prints a scenario of 1,000 witnesses, each a different way along one of two histories that fork at
# ENTRY. The witnesses with the given numbers are on the evil one, and the rest are on main.
two_long_histories() {
  echo "history main $longest"
  echo "history evil $longest forks main at $1"
  shift
  on_evil=" $* "
  for n in $(seq 1000); do
    case $on_evil in *" $n "*) side=evil ;; *) side=main ;; esac
    echo "witnesses w$n"
    echo "show $side@$((longest - n * 987654321987)) to w$n"
  done
}

# Runs the program with these arguments, and fails unless it finds a fork. The report goes in `out`.
expect_fork() {
  code=0
  "$PROGRAM" "$@" > out || code=$?
  test "$code" = 1
}

# timed FILE COMMAND...
# Runs the command, and writes the seconds of processor time that it took to FILE. That varies less
# than the clock on a busy machine.
timed() {
  seconds_file=$1
  shift
  times > times.before
  "$@"
  times > times.after

  # The second line of `times` is about the shell's children, and begins as in 1m2.5s.
  awk -F '[ms ]' 'FNR == 2 { before = after; after = 60 * $1 + $2 } END { print after - before }' \
    times.before times.after > "$seconds_file"
}

# expect_slowdown_within FACTOR CAUSE WITHOUT WITH
# Compares two files that `timed` wrote, for a run without CAUSE and a run with it.
expect_slowdown_within() {
  awk -v factor="$1" -v cause="$2" -v without="$(cat "$3")" -v with="$(cat "$4")" 'BEGIN {
    print without " s without " cause ", and " with " s with it"
    exit (with > factor * without)
  }'
}
