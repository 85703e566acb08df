#!/bin/sh
# A stop signal ends the reading of any kind of input, and what has been read still goes out.
. "$(dirname "$0")/helpers.sh"

seq -f 'a%.0f' 1000000 > a

# Stops the background run while its consumer is stalled. What it had read of ./a must come out,
# with no gap and no part of a line.
expect_clean_stop() {
  exec 3< stalled
  read -r first <&3
  kill -TERM $pid
  sleep 0.5
  { echo "$first"; cat <&3; } > out
  expect_exit 143
  count=$(wc -l < out)
  [ "$count" -lt 1000000 ]
  head -n "$count" a | cmp - out
  tr -d , < err | grep -q "^$count messages in "
}

mkfifo stalled live
"$PROGRAM" a > stalled 2> err &
pid=$!
expect_clean_stop

cat a > live &
"$PROGRAM" live > stalled 2> err &
pid=$!
expect_clean_stop

# The shell has read the header of this file on standard input.
{ echo header; cat a; } > headed
{ read -r header; exec "$PROGRAM"; } < headed > stalled 2> err &
pid=$!
expect_clean_stop
wait
