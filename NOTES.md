# Notes

## Open questions
- **Where does the consumer live?** The spec doesn't say. Here it's a task of the same command, which writes each message to standard output. Each input is a producer, and each line is a message.
- **Should the last partial batch go out as soon as the inputs end?** The spec allows a small batch only as a timed flush, so it waits like any other. A run can therefore end up to `--max-wait` after its inputs do.
- **What if a message is overdue and there's no credit?** Credit wins. The message goes out with the first credit that's granted, however little.

## Rules that must always hold
1. Every message is posted exactly once.
2. Messages are posted in the order that they were queued.
3. Each post follows its own fresh credit read, and is never larger than the credit that the read returned.
4. The ring never overflows: the total posted never exceeds the total credit granted.
5. A batch is at least the threshold, unless its oldest message has waited too long.
6. A message that has waited too long isn't held back while there's credit for it.
