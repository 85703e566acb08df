#!/bin/sh
# A change of the slots applies at once and drops nothing, even while the consumer is stalled.
. "$(dirname "$0")/helpers.sh"

# Waits for a report with these slots, queued messages and posted messages.
expect_counts() {
  eventually report_has "slots: $1" "queued now: $2" "whole run: $3 messages in .*"
}

# The consumer stalls on the first line.
{ wide_line 2000000; seq 1000000; } > lines

mkfifo live stalled
: > tune.conf
"$PROGRAM" --threshold 1 --max-wait 1h --settings tune.conf live > stalled 2> err &
pid=$!
exec 3< stalled 4> live
cat lines >&4 &
exec 4>&-
expect_counts 256 256 256

# 768 more are posted, and the producer reads on until it has its new share queued.
retune 'slots 1024'
expect_counts 1024 1024 1,024

# Fewer slots drop nothing, and a rise to what the ring holds already gives no credit.
retune 'slots 4'
expect_counts 4 1024 1,024
retune 'slots 1024'
expect_counts 1024 1024 1,024

# With the most that there can be, the whole input fits.
retune 'slots 72057594037927936'
expect_counts 72057594037927936 0 1,000,001

cat <&3 > out
expect_exit 0
cmp lines out
