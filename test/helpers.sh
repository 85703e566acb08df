# What the shell scripts share. Each starts in an empty folder, with the built program in $PROGRAM.
# A script keeps the id of its background run in $pid, and that run's standard error in ./err.
set -eu
pid=
trap '[ -z "$pid" ] || kill -KILL $pid 2> /dev/null || true' EXIT

fail() {
  echo "$*"
  exit 1
}

# Runs the command until it succeeds, for at least 20 seconds.
eventually() {
  for _ in $(seq 200); do
    if "$@"; then return; fi
    sleep 0.1
  done
  fail "this never came true: $*; standard error ends with: $(tail -c 1000 err)"
}

# Waits for the background run to end with this exit code.
expect_exit() {
  code=0
  wait $pid || code=$?
  pid=
  [ $code = "$1" ] || fail "expected the exit code $1, but got $code"
}

# Prints the last report in ./err, from its first line on.
latest_report() {
  tac err | sed -E '/^(no batches were posted|[0-9,]+ messages? in )/q' | tac
}

# Asks for a report, and succeeds if each pattern matches one of its lines in full.
report_has() {
  kill -USR1 $pid
  sleep 0.1
  report=$(latest_report)
  for pattern in "$@"; do
    echo "$report" | grep -qx -- "$pattern" || return 1
  done
}

# Replaces tune.conf with these lines, and has the background run read it.
retune() {
  printf '%s\n' "$@" > tune.new
  mv tune.new tune.conf
  kill -USR2 $pid
}

# Prints a line of this many bytes. A pipe may grow to 1 MiB, so the consumer can't finish writing a
# longer line than that until somebody reads.
wide_line() {
  head -c "$1" /dev/zero | tr '\0' x
  echo
}
