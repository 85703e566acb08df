#!/bin/sh
# Changes of the settings during a flood lose no message, and the periods add up to the whole run.
. "$(dirname "$0")/helpers.sh"

mkfifo live
: > tune.conf
seq 20000 > lines
"$PROGRAM" -c tune.conf live > out 2> err &
pid=$!
exec 3> live
for threshold in $(seq 100); do
  retune "threshold $threshold" "slots $((threshold + threshold % 3 * 500))"
  cat lines >&3
done
exec 3>&-
expect_exit 0
for _ in $(seq 100); do cat lines; done | cmp - out
[ "$(grep -c '^period ' err)" -gt 10 ]

# The fields are those of "7 messages in 3 batches" and "whole run: 7 messages in 3 batches".
tr -d , < err | awk '
  /^[0-9]+ messages? in / { messages += $1; batches += $4 }
  /^whole run: / && ($3 != messages || $6 != batches) { is_wrong = 1 }
  END { exit is_wrong || messages != 2000000 }'
