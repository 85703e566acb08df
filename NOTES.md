# Notes

## Rules that must always hold
1. Every message is posted exactly once, in the order that the messages were queued.
2. Each post follows its own fresh credit read, and is never larger than the credit that the read returned. The total posted never exceeds the total credit granted, and no post takes the ring above the slots then in force.
3. Each period goes by the three settings of one good reading, and its threshold is never above its slots. A bad settings file changes none of the three. Each batch is planned by the settings then in force, and reaches that threshold unless its oldest message has waited that max-wait.
4. A message that has waited too long still needs credit, but isn't held back while there's any, however little.
5. Every posted message and batch is counted in exactly one period, so the periods add up to the whole run.
6. Memory doesn't grow with messages or periods.
7. No line is cut short, joined to another or lost because of how standard input is connected, unless an error says so.
8. The command never reads its own output or reports back in as messages from the file or pipe that it writes them to.
9. While standard error stays open, every period's report reaches it whole and once, unless the command is killed, or a Ctrl-C ends it 200 ms or more after a stop signal.

## Other rules that a user would notice

### Inputs
- A message is any bytes up to a line feed, of any length. Blank lines and repeats count, and a last line without a line feed gets one.
- Lines from different inputs are interleaved in the order that they were queued. Nothing marks which input a line came from.
- An input that can't be read is reported at once, and the others go on. All inputs are opened at the start, so that includes any beyond the system's limit on open files.
- A named pipe's input ends when its last writer closes it, as with `cat`, and a later writer blocks.
- A pipe or a device is read once, however many of its names are given. A file is read once for each.
- The refusal of an input that's also the output or standard error comes before anything is read. An empty file, as in `*.log > merged.log`, is just skipped, and a terminal or a socket may be both.
- Packets on standard input are joined in order, so a line may span several. A packet's end doesn't end a line.

### Settings
- A value in the settings file is the rest of its line, so `max-wait 1min 30s` works, and a comment can't follow a value.
- The settings file's lines end with a line feed alone. A carriage return or a byte-order mark makes a line wrong, but a comment may hold any bytes.
- The settings file may be a link to a regular file.
- Settings are compared by value, so going from `1s` to `1000ms` changes nothing.
- Lowering the slots takes the difference back, first from unused credit and then from the consumer's next grants. A producer that's then above its share keeps what it has queued, and queues no more until it's below, not even a line that it was already reading.

### Notices
A notice is any text for standard error, such as a report or an error.
- The report's times are rounded to the nearest tenth of a millisecond, and a tie goes up.
- If standard error leads to the same place as the output, as after `2>&1`, a notice comes between messages, and so waits while the consumer is stalled. Otherwise messages keep flowing while nobody reads standard error, but the command doesn't end until its report has been written. A first stop signal in that wait only decides how it then ends.
- The signals' notices come in the order that the signals were handled. A SIGUSR1 report that's still waiting to be printed is replaced if the next signal asks for another. Once 1,000 notices are unprinted, the next reading of the settings waits for room.

### The end of a run
- At a stop signal, whole lines that were already read are queued and go out, even beyond the producer's share. A line that has only partly been read is dropped, as it is at a read error.
- The last partial batch waits for its timed flush like any other, even after a stop signal. So a run can end up to max-wait after its inputs do.
- Nothing is saved. What's queued or in the ring is lost if the command is killed, or if the output fails, which ends the run at once. The report then counts what was posted to the ring.
