# Notes

## Open questions
- **Where does the consumer live?** The spec doesn't say. Here it's a task of the same command, which writes each message to standard output. Each input is a producer, and each line is a message.
- **Should the last partial batch go out as soon as the inputs end?** The spec allows a small batch only as a timed flush, so it waits like any other. A run can therefore end up to `--max-wait` after its inputs do. That goes for a stop signal too, so a supervisor that kills the command sooner than that loses the batch. Flushing at once would prevent it.
- **What if a message is overdue and there's no credit?** Credit wins. The message goes out with the first credit that's granted, however little.
- **Is a last line without a line feed a message?** Here it is, and it gets one. So if a log is still being written, or a pipe's writer dies, half of a line goes out as if it were whole: `temp=1` for `temp=105`. Dropping it would lose the last line of a finished file that has no line feed.
- **Should a file that's rewritten during a run be an error?** It's one only if a read finds the file shorter. If it's emptied and has grown again by then, old and new bytes are joined into one line, with no warning. Failing at any change would also fail a log that has only grown.
- **Should a named pipe outlive its writers?** Here its input ends when the last writer closes it, as with `cat`, and a later writer blocks. Keeping it open would suit producers that come and go, but only a signal could then end the run.

## Rules that must always hold
1. Every message is posted exactly once.
2. Messages are posted in the order that they were queued.
3. Each post follows its own fresh credit read, and is never larger than the credit that the read returned.
4. The ring never overflows: the total posted never exceeds the total credit granted.
5. A batch is at least the threshold, unless its oldest message has waited too long.
6. A message that has waited too long isn't held back while there's credit for it.

## Other rules that a user would notice
- A batch is as large as the queue and the credit allow, so it may be well above the threshold.
- A producer stops reading while it has `--slots` messages queued. A message's wait starts when it's queued, and not while it's still in a pipe.
- Lines from different inputs are interleaved in the order that they were queued. Nothing marks which input a line came from.
- A message is any bytes up to a line feed, of any length. Blank lines and repeats count.
- At a stop signal, whole lines that were already read are queued and go out, even beyond `--slots`.
- At a stop signal or a read error, a line that has only partly been read isn't a message, and is dropped.
- An input that can't be read is reported at once, and the others go on. All inputs are opened at the start, so that includes any beyond the system's limit on open files.
- A pipe or a device is read once, however many of its names are given. A file is read once for each.
- An input that's also the output's file or pipe is refused before anything is read. If it's an empty file, as in `*.log > merged.log`, it's just skipped.
- A file is read up to the size that it had when it was opened. To follow one, pipe in `tail -f`.
- If the output fails, the run ends at once, and what's queued or in the ring is lost. The report counts what was posted to the ring.
- The report counts from the start of the run. A flush is "short of credit" if the credit was below the threshold, even if the messages were too.
- If standard error leads to the same place as the output, as after `2>&1`, a report or an error comes between messages, and so waits while the consumer is stalled.
- Otherwise messages keep flowing while nobody reads standard error, but the command doesn't end until its report has been written.
- Nothing is saved, so killing the command loses what's queued.
