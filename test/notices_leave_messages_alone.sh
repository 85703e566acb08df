#!/bin/sh
# A notice on standard error never lands inside a message, and a stalled one holds no message up.
. "$(dirname "$0")/helpers.sh"

# The consumer is nearly always in the middle of one of these lines.
wide_line 1100000 > line
for _ in $(seq 40); do cat line; done > wide
mkfifo both

# Sends the output and the errors down one pipe, and runs a command once the consumer has stalled.
# Every message has to be whole. The other arguments are the exit code, a notice and its count.
expect_whole_messages() {
  cp wide input
  "$PROGRAM" --threshold 1 --slots 4 input > both 2>&1 &
  pid=$!
  exec 3< both
  dd bs=1 count=1 <&3 > out 2> /dev/null
  eval "$1"
  sleep 0.3
  cat <&3 >> out
  expect_exit "$2"
  grep xx out | uniq | cmp - line || fail "a message was torn after '$1'"
  [ "$(grep -c -- "$3" out)" = "$4" ]
}

expect_whole_messages 'kill -USR1 $pid' 0 '^timed flushes: ' 2
expect_whole_messages 'kill -TERM $pid; sleep 0.3; kill -USR1 $pid' 143 '^timed flushes: ' 2
expect_whole_messages 'kill -USR2 $pid' 0 '^no settings file$' 1
expect_whole_messages ': > input' 1 '^credit-ring: "input": ' 1

output_ends_with() { [ "$(tail -n 1 out)" = "$1" ]; }

# Starts a run whose standard error is full, and runs a command once a message has come through.
# Messages have to flow while nobody reads the notices, and those have to come once somebody does.
# The next arguments are as above, and the last may be another input.
expect_flow() {
  cat wide > errors &
  exec 3< errors
  sleep 0.3
  "$PROGRAM" live ${5-} > out 2> errors &
  pid=$!
  exec 4> live
  echo before >&4
  eventually output_ends_with before
  eval "$1"
  sleep 0.3
  echo after >&4
  eventually output_ends_with after
  exec 4>&-
  cat <&3 > err
  expect_exit "$2"
  [ "$(grep -c -- "$3" err)" = "$4" ]
}

mkfifo live errors
expect_flow : 1 'credit-ring: "missing": ' 1 missing
expect_flow 'kill -USR1 $pid' 0 'timed flushes: ' 2
expect_flow 'kill -USR2 $pid' 0 'no settings file' 1

# Changes apply at once behind a stalled report too, and their own reports follow in order.
echo 'threshold 1' > tune.conf
cat wide > errors &
exec 3< errors
sleep 0.3
"$PROGRAM" --max-wait 1h --settings tune.conf live > out 2> errors &
pid=$!
exec 4> live
kill -USR1 $pid
sleep 0.3
for threshold in 4 3 2; do
  retune "threshold $threshold"
  sleep 0.3
  seq -f "$threshold.%.0f" $threshold >&4
  eventually output_ends_with $threshold.$threshold
done
exec 4>&-
cat <&3 > err
expect_exit 0

# Period 1 is reported twice, for SIGUSR1 and at its end, which uniq makes one.
grep -o '^period .: threshold .' err | uniq > periods
cmp - periods <<END
period 1: threshold 1
period 2: threshold 4
period 3: threshold 3
period 4: threshold 2
END
