#!/bin/sh
# Neither a busy input nor an idle one keeps a message from being flushed.
. "$(dirname "$0")/helpers.sh"

# An input that never has to wait for room doesn't keep the sender from its timed flushes.
seq -f 'a%.0f' 1000000 > a
"$PROGRAM" --threshold 2000000 --slots 2000000 --max-wait 1ms a > out 2> err
cmp a out
batches=$(tr -d , < err | sed -n 's/^whole run: .* in \([0-9]*\) batch.*/\1/p')
[ "$batches" -gt 1 ]

# Named pipes that nobody has opened yet don't hold up another one, or its flush.
idle=$(seq -f 'idle%.0f' 100)
mkfifo $idle silent live
"$PROGRAM" $idle silent live > out 2> err &
pid=$!
exec 3<> live  # This doesn't block if the program never opens the pipe.
echo first >&3
eventually grep -qx first out
kill -USR1 $pid
eventually grep -qx '1 message in 1 batch, 1.0 on average' err
echo second > silent
for name in $idle; do : > "$name"; done
exec 3>&-
expect_exit 0
printf 'first\nsecond\n' | cmp - out
