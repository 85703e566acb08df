# Notes

## Open questions
- **Should an empty packet on standard input be skipped?** It used to end the input silently, as it does for `cat`. The ticket rules out a silent loss, so it's now an error. Skipping it would keep a stray one from ending a run, but a sender could then never end a UDP input.

## Rules that must always hold
1. Every message is posted exactly once.
2. Messages are posted in the order that they were queued.
3. Each post follows its own fresh credit read, and is never larger than the credit that the read returned.
4. The ring never overflows: the total posted never exceeds the total credit granted, and no post takes the ring above the slots then in force.
5. Each batch is planned by one valid set of settings, the set then in force. It reaches that threshold unless its oldest message has waited that max-wait.
6. A message that has waited too long isn't held back while there's credit for it.
7. Every posted message and batch is counted in exactly one period, so the periods add up to the whole run.
8. Memory doesn't grow with messages or periods.
9. Each period goes by the three values of one reading, and its threshold is never above its slots.
10. A bad settings file changes none of the three.
11. No line is cut short, joined to another or lost because of how standard input is connected, unless an error says so.
12. The command never reads its own output or reports back in as messages from the file or pipe that it writes them to.
13. While standard error stays open, every period's report reaches it whole and once, unless the command is killed, or a Ctrl-C ends it 200 ms or more after a stop signal.

## Other rules that a user would notice
- The consumer is a task of the same command, which writes each message to standard output. Each input is a producer, and each line is a message.
- The last partial batch waits for its timed flush like any other, even after a stop signal. So a run can end up to max-wait after its inputs do, and a supervisor that kills it sooner loses that batch.
- An overdue message still needs credit. It goes out with the first that's granted, however little.
- A last line without a line feed is a message, and gets one, even if its writer hadn't finished it.
- A file that's rewritten during a run is an error only if a read finds it shorter, and the error says so. If it has grown again by then, old and new bytes are joined with no warning.
- A named pipe's input ends when its last writer closes it, as with `cat`, and a later writer blocks.
- A batch is as large as the queue and the credit allow, so it may be well above the threshold.
- A producer stops reading while it has its share queued, which is as many messages as the slots in force. A message's wait starts when it's queued, and not while it's still in a pipe.
- Raising the slots grants the difference as credit. Lowering them takes it back, first from unused credit and then from the consumer's next grants.
- Slots that are lowered below what the ring holds are accepted. Nothing is dropped, and nothing is posted until there's room.
- A producer that's above its share after the slots are lowered keeps what it has queued, and queues no more until it's below. That includes a line that it was already reading.
- Lines from different inputs are interleaved in the order that they were queued. Nothing marks which input a line came from.
- A message is any bytes up to a line feed, of any length. Blank lines and repeats count.
- At a stop signal, whole lines that were already read are queued and go out, even beyond the producer's share.
- At a stop signal or a read error, a line that has only partly been read isn't a message, and is dropped.
- An input that can't be read is reported at once, and the others go on. All inputs are opened at the start, so that includes any beyond the system's limit on open files.
- A pipe or a device is read once, however many of its names are given. A file is read once for each.
- An input that's also the file or pipe of the output or of standard error is refused before anything is read. If it's an empty file, as in `*.log > merged.log`, it's just skipped. A terminal or a socket may be both.
- A file is read up to the size that it had when it was opened. To follow one, pipe in `tail -f`.
- A file on standard input is read from where it stands. The rules for files hold for it even if it's been partly read, or is open for writing too.
- Packets on standard input are joined in order, so a line may span several. A packet's end doesn't end a line.
- If the output fails, the run ends at once, and what's queued or in the ring is lost. The report counts what was posted to the ring.
- The report counts from the start of the current period, apart from "queued now" and "whole run". A flush is "short of credit" if the credit was below the threshold, even if the messages were too.
- The report's times are rounded to the nearest tenth of a millisecond, and a tie goes up.
- A value in the settings file is the rest of its line, so `max-wait 1min 30s` works, and a comment can't follow a value.
- The settings file's lines end with a line feed alone. A carriage return or a byte-order mark makes a line wrong, but a comment may hold any bytes.
- The settings file is opened by its name at each reading, so it may be replaced, or be a link to a regular file.
- Settings are compared by value, so going from `1s` to `1000ms` changes nothing.
- If standard error leads to the same place as the output, as after `2>&1`, a report or an error comes between messages, and so waits while the consumer is stalled.
- Otherwise messages keep flowing while nobody reads standard error, but the command doesn't end until its report has been written. A first stop signal in that wait only decides how it then ends.
- What the signals print comes in the order that they were handled. A SIGUSR1 report that's still waiting to be printed is replaced if the next signal asks for another.
- Once 1,000 notices are unprinted, the next reading of the settings waits for room. No period's report is dropped.
- Nothing is saved, so killing the command loses what's queued.
