#!/bin/sh
# While the consumer is stalled, no more than --slots messages may be posted, and the report has to
# blame the credit. A simulated standard output can't stall.
. "$(dirname "$0")/helpers.sh"

# The consumer stalls on the wide line.
wide_line 2000000 > wide
seq 30 > narrow

mkfifo live stalled
"$PROGRAM" --threshold 6 --slots 6 --max-wait 1s live > stalled 2> err &
pid=$!
exec 3< stalled 4> live

cat wide >&4
eventually report_has '1 message in 1 batch, 1.0 on average' \
  'timed flushes: 1 short of messages, 0 short of credit'

# Five slots are left. The other lines are held back, even once they're overdue.
cat narrow >&4
sleep 2.5
eventually report_has '6 messages in 2 batches, 3.0 on average' \
  'timed flushes: 1 short of messages, 1 short of credit'

# All but a moment of that stall was for credit, and it's still going on.
held=$(latest_report | sed -n 's/^held for credit: \([0-9]*\)\.[0-9] ms$/\1/p')
[ "$held" -ge 2000 ]

# The producer read more lines than its share of the queue. A stop mustn't lose those.
kill -TERM $pid
sleep 0.5
cat <&3 > out
expect_exit 143
cat wide narrow | cmp - out

# A consumer that keeps up with a flood isn't blamed for it.
seq -f 'a%.0f' 1000000 > a
"$PROGRAM" a > out 2> err
awk '
  /^period / { lasted = $(NF - 1) }
  /^held for credit: / { held = $(NF - 1) }
  END { exit !(held < lasted / 4) }' err
