#!/bin/sh
# Changes the slots of the built program, $PROGRAM, while its consumer is stalled.
set -eu

# Asks for the report until it gives these slots, queued messages and posted messages, for up to 20
# seconds.
wait_for_report() {
  for _ in $(seq 200); do
    kill -USR1 $pid
    sleep 0.1
    latest=$(tr -d , < err | awk '
      /^slots: / { slots = $2 }
      /^queued now: / { queued = $3 }
      /^whole run: / { posted = $3 }
      END { print slots, queued, posted }')
    if [ "$latest" = "$*" ]; then return; fi
  done
  echo "expected '$*', but got: $(tail -n 15 err)"
  exit 1
}

set_slots() {
  echo "slots $1" > new
  mv new tune.conf
  kill -USR2 $pid
}

# The first line is larger than a pipe, so the consumer can't finish writing it until we read.
{ head -c 2000000 /dev/zero | tr '\0' x; echo; seq 1000000; } > lines

mkfifo live stalled
: > tune.conf
"$PROGRAM" --threshold 1 --max-wait 1h --settings tune.conf live > stalled 2> err &
pid=$!
trap 'kill -KILL $pid 2> /dev/null || true' EXIT
exec 3< stalled 4> live
cat lines >&4 &
exec 4>&-
wait_for_report 256 256 256

# 768 more are posted, and the producer reads on until it has its new share queued.
set_slots 1024
wait_for_report 1024 1024 1024

# Fewer slots drop nothing, and a rise to what the ring holds already gives no credit.
set_slots 4
wait_for_report 4 1024 1024
set_slots 1024
wait_for_report 1024 1024 1024

# With the most that there can be, the whole input fits.
set_slots 72057594037927936
wait_for_report 72057594037927936 0 1000001

cat <&3 > out
wait $pid
trap - EXIT
cmp lines out
