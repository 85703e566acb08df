#!/bin/sh
# Stalls the consumer of the built program, $PROGRAM, which a simulated standard output can't do.
# No more than --slots messages may be posted then, and the report has to blame the credit.
set -eu

# Asks for the report until its latest copy begins with these two lines, for up to 20 seconds.
wait_for_report() {
  for _ in $(seq 200); do
    kill -USR1 $pid
    sleep 0.1
    if [ "$(tail -n 15 err | head -n 2)" = "$(printf '%s\n%s' "$1" "$2")" ]; then return; fi
  done
  echo "expected '$1' and '$2', but got: $(tail -n 15 err)"
  exit 1
}

# This line is larger than a pipe, so the consumer can't finish writing it until we read.
{ head -c 2000000 /dev/zero | tr '\0' x; echo; } > wide
seq 30 > narrow

mkfifo live stalled
"$PROGRAM" --threshold 6 --slots 6 --max-wait 1s live > stalled 2> err &
pid=$!
trap 'kill -KILL $pid 2> /dev/null || true' EXIT
exec 3< stalled 4> live

cat wide >&4
wait_for_report '1 message in 1 batch, 1.0 on average' \
  'timed flushes: 1 short of messages, 0 short of credit'

# Five slots are left. The other lines are held back, even once they're overdue.
cat narrow >&4
sleep 2.5
wait_for_report '6 messages in 2 batches, 3.0 on average' \
  'timed flushes: 1 short of messages, 1 short of credit'

# All but a moment of that stall was for credit, and it's still going on.
held=$(sed -n 's/^held for credit: \([0-9]*\)\.[0-9] ms$/\1/p' err | tail -n 1)
[ "$held" -ge 2000 ]

# The producer read more lines than its share of the queue. A stop mustn't lose those.
kill -TERM $pid
sleep 0.5
cat <&3 > out
code=0
wait $pid || code=$?
trap - EXIT
[ $code = 143 ]
cat wide narrow | cmp - out
