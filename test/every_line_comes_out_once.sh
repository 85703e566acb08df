#!/bin/sh
# Every line of every input comes out once and in order, however many and however long they are.
. "$(dirname "$0")/helpers.sh"

# Three million messages arrive once each and in order, though the consumer stalls at first.
for name in a b c; do seq -f "$name%.0f" 1000000 > "$name"; done
cat c | { "$PROGRAM" a b - 2> err; echo $? > code; } | { sleep 1; cat > out; }
[ "$(cat code)" = 0 ]
[ "$(wc -l < out)" -eq 3000000 ]
grep -q '^3,000,000 messages in ' err
for name in a b c; do grep "^$name" out | cmp - "$name"; done

# Hundreds of producers can share a tiny ring.
seq 1000 > few
"$PROGRAM" --threshold 4 --slots 4 $(yes few | head -n 200) > out 2> err
[ "$(sort out | uniq -c | grep -c '^ *200 ')" -eq 1000 ]

# A message may be of any length and hold any bytes.
{ head -c 20000000 /dev/zero; printf '\377\r\n'; } > long
"$PROGRAM" long > out 2> err
cmp long out
