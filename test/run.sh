#!/bin/sh
# Runs the built program, $PROGRAM, on large inputs and real pipes. It starts in an empty folder.
. "$(dirname "$0")/helpers.sh"

# Three million messages arrive once each and in order, though the consumer stalls at first.
for name in a b c; do seq -f "$name%.0f" 1000000 > "$name"; done
cat c | { "$PROGRAM" a b - 2> err; echo $? > code; } | { sleep 1; cat > out; }
[ "$(cat code)" = 0 ]
[ "$(wc -l < out)" -eq 3000000 ]
grep -q '^3,000,000 messages in ' err
for name in a b c; do grep "^$name" out | cmp - "$name"; done

# A consumer that keeps up with a flood isn't blamed for it.
"$PROGRAM" a > out 2> err
awk '/^period / { lasted = $9 } /^held / { held = $4 } END { exit !(held < lasted / 4) }' err

# Hundreds of producers can share a tiny ring.
seq 1000 > few
"$PROGRAM" --threshold 4 --slots 4 $(yes few | head -n 200) > out 2> err
[ "$(sort out | uniq -c | grep -c '^ *200 ')" -eq 1000 ]

# An input that never has to wait for room doesn't keep the sender from its timed flushes.
"$PROGRAM" --threshold 2000000 --slots 2000000 --max-wait 1ms a > out 2> err
cmp a out
[ "$(head -n 1 err | cut -d ' ' -f 4 | tr -d ,)" -gt 1 ]

# A message may be of any length and hold any bytes.
{ head -c 20000000 /dev/zero; printf '\377\r\n'; } > long
"$PROGRAM" long > out 2> err
cmp long out

# A full disk is a failed output too.
if [ -c /dev/full ]; then
  code=0
  "$PROGRAM" a > /dev/full 2> err || code=$?
  [ $code = 3 ]
  grep -q '^credit-ring: messages were lost: ' err
fi

# Named pipes that nobody has opened yet don't hold up another one, or its flush.
idle=$(seq -f 'idle%.0f' 100)
mkfifo $idle silent live
"$PROGRAM" $idle silent live > out 2> err &
pid=$!
exec 3<> live  # This doesn't block if the program never opens the pipe.
echo first >&3
eventually grep -qx first out
kill -USR1 $pid
eventually grep -qx '1 message in 1 batch, 1.0 on average' err
echo second > silent
for name in $idle; do : > "$name"; done
exec 3>&-
expect_exit 0
printf 'first\nsecond\n' | cmp - out

# Stops the background run while its consumer is stalled. What it had read of ./a must come out,
# with no gap and no part of a line.
expect_clean_stop() {
  exec 3< stalled
  read -r first <&3
  kill -TERM $pid
  sleep 0.5
  { echo "$first"; cat <&3; } > out
  expect_exit 143
  count=$(wc -l < out)
  [ "$count" -lt 1000000 ]
  head -n "$count" a | cmp - out
  tr -d , < err | grep -q "^$count messages in "
}

mkfifo stalled
"$PROGRAM" a > stalled 2> err &
pid=$!
expect_clean_stop

cat a > live &
"$PROGRAM" live > stalled 2> err &
pid=$!
expect_clean_stop

# The shell has read the header of this file on standard input.
{ echo header; cat a; } > headed
{ read -r header; exec "$PROGRAM"; } < headed > stalled 2> err &
pid=$!
expect_clean_stop
wait
