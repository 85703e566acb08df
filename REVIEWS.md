# Reviews

## 2027-01-07, at 60260e2
Two small bugs, both of which lose reports while standard error is stalled. I found no new way to lose, repeat or reorder a message.

### Bugs
**1. Reports are dropped if standard error is a TCP connection that stalls for 30 seconds.**
- Input: give `credit-ring -c tune.conf` a loopback TCP socket as standard error, with its buffers already full. Change `slots` three times, each with a SIGUSR2. After 40 seconds, close the input and read the socket.
- Right answer: the reports of periods 1 to 4. NOTES.md says "No period's report is dropped", and that the command "doesn't end until its report has been written".
- What it did: printed periods 2, 3 and 4, gave no warning, and exited with 0. After 70 seconds it printed only 3 and 4. If the input ends during the stall, it exits with 0 after 30 seconds, having printed no report.
- Nothing was lost after 25 seconds, or with a Unix socket (70 seconds) or a pipe (330 seconds). The buffers do have to be full: 25,000 reports alone didn't bring it on.

**2. Once the messages are out, a first stop signal discards the unprinted reports and the exit code.**
- Input: run `credit-ring -c tune.conf - missing`, with a pipe as standard error. After the error about `missing`, fill that pipe. Change `slots`, send SIGUSR2, write a line and close the input. Half a second later send one SIGTERM or SIGHUP, and then read the pipe.
- Right answer: both periods' reports, and exit code 1. The same two rules apply, and README.md says "With or without a signal, it exits with 1 if an input couldn't be read". It does just that if the signal comes before the input is closed.
- What it did: ended at once by the signal, with neither report. The message had been delivered.

### For the owner to decide
I saw each of these. README.md or NOTES.md allows or leaves open each one, but it could hurt a user.
- **Should a file that changes during a run be an error?** One that was rewritten with more bytes gave the made-up message `old1079712`, and lost the rest of the old lines. One whose last line was `temp=1` at the start gave that, though it had become `temp=105` before it was read. Both runs exited with 0.
- **Should a stop signal flush the last batch at once?** With `-w 40s`, a queued line stayed in for the whole wait after SIGTERM. With `-w 1h`, a Ctrl-C after the SIGTERM lost it, as a supervisor's kill would.
- **Should a named pipe outlive its first writer?** After `echo a > pipe`, the run ended with 0, and `echo b > pipe` blocked. So a producer can't be restarted.
- **Should a settings file that's caught empty count as good?** A SIGUSR2 just after it was emptied, as in the middle of a save, took 1024 slots and a threshold of 500 back to 256 and 32. README.md could advise replacing the file by a rename.
- **Should inputs beyond the limit on open files wait for their turn?** With a limit of 64, 44 of 100 files weren't read. Each was reported, and the run exited with 1.
- **Should an input that's also standard error be refused, as the output is?** `credit-ring missing e 2> e` passed on its own error as a message. `*.log 2> err.log` could do that by accident.
- **Should a stop leave standard input where the reading stopped?** After `< file` and a SIGTERM, 86 KB of 3.4 MB had gone out, but the file's offset was at its end. So the next command that shares it would get none of the rest.

Also, a file that's cut short during a run is reported as `"big": it's busy`, which doesn't say what happened.

### What I tried that worked
- **Settings:** 2,500 generated files against a model of the ticket, including which line is named. Fifty odd values, each as a line and as an option. Links and folders that were replaced between readings.
- **Changes under load:** 25 runs with four inputs, a slow reader and about 80 changes each. Every line came out once and in order, and the periods added up. Also 1,300 changes behind a stalled standard error.
- **Stalls and failures:** pipes, terminals and Unix sockets as a stalled output or standard error, and TCP as a stalled output. Closed and full ones, and an input that's reset in mid-line.
- **Signals:** 60 stops in mid-flood, accounting for every byte taken from the pipe. Storms of SIGUSR1 up to the exit, and `nohup`.
- **Inputs:** odd bytes and names, /proc files, a file replaced in use, and the command piped into itself. A 1 GB line, 8,000 files and 10,000 idle pipes each took under 2 seconds.

## 2027-01-07, again, at 212c58e
I looked where the review above didn't, in the same code. There are four more bugs, each of which needs an uncommon setup. The first two lose messages and make one up, with no warning.

### Bugs
**1. A file on standard input that's been partly read gets neither of the rules for files.**
- Input: `seq 1000000 > f`, and then `{ read -r header; credit-ring; } < f | { sleep 1; cat; }`. After half a second, empty the file with `: > f`, as a log rotation would.
- Right answer: whole lines, an error and exit code 1, which is what it gives without the `read`. NOTES.md makes it an error if a read finds the file shorter, and a partly read line is then dropped.
- What it did: ended with the messages `16187` and `16`, which is the start of `16188`. It gave no error, and exited with 0.
- It also reads past the file's first size, though NOTES.md says "A file is read up to the size that it had when it was opened". With a 589 KB file, `{ read -r header; credit-ring; } < f | cat >> f` wrote until my limit of 200 MB stopped it. Without the `read`, it adds one copy and ends.
- Both rules are missed too if the file is open for writing as well, as after `<> f`.

**2. If standard input is a socket that carries packets, one of more than 4,096 bytes can be cut off.**
- Input: give it a loopback UDP socket or a Unix SOCK_SEQPACKET socket as standard input. Send the 500 lines `temp=1000` to `temp=1499` as one packet of 5,000 bytes, and then `load=7` and a line feed as another.
- Right answer: those 501 lines, as `cat` gives from the same socket, or else an error. README.md allows standard input, and says that every line of every input comes out exactly once.
- What it did: gave 409 lines and then the made-up message `temp=1load=7`. The other 90 were lost. It gave no warning, and exited with 0 when the Unix socket was closed.
- Packets of 4,096 bytes or fewer all came through.

**3. With `2> /dev/tty`, a report lands inside a message.**
- Input: in a terminal, run `credit-ring wide 2> /dev/tty`, where `wide` has 3,000 lines of 999 bytes. Send SIGUSR1 every so often while the terminal is behind.
- Right answer: whole messages. NOTES.md says that if standard error "leads to the same place as the output", a report "comes between messages".
- What it did: showed 24 lines that were parts of messages. Without the redirection, it showed none.

**4. An unreadable name for standard input keeps `-` from being read.**
- Input: `credit-ring /dev/stdin -`, with a Unix socket as standard input that holds the line `a`.
- Right answer: the message `a`, as `credit-ring - /dev/stdin` gives. NOTES.md says that when an input can't be read, "the others go on".
- What it did: reported that `/dev/stdin` can't be used, passed on nothing, and exited with 1.

### For the owner to decide
- **Should the tuning table say to raise the slots when several inputs flood a small ring?** With three files, `-t 1 -s 1` and /dev/null as the output, 1.4 of 2.2 seconds were held for credit. For that, the table says "Speed up the reader, since no setting can", but `-s 256` was ten times as fast. README.md warns only of "some time held". At the default slots, it stayed under half.
- **Should a descriptor be kept free for the settings file?** With 70 named pipes and a limit of 64 open files, a SIGUSR2 gave "too many files are open" for a good file. So the run that's at its limit can't be tuned.
- **Should a line have a greatest length?** A log with a 3 GB hole at its start, as one gets if it's emptied under a writer that doesn't append, is one message, and took 6 GB of memory. Another input and a stop signal weren't held up while it was being read.

### What I tried that worked
- **The report:** three periods behind a stalled reader, with the slots lowered and then raised. The counts were as worked out by hand, and so were the waits and the time held, to within 2 ms.
- **Memory:** it stayed under 3 MB through 600,000 single writes at each of three waits, and through 40,000 readings of the settings, which leaked no descriptor.
- **Mixed inputs:** 300 random runs of files and pipes, with 1 to 9 slots, lines of up to 64 KB and writes split anywhere. Every line came out once and in order.
- **Sizes:** one batch of 4.3 GB, five million short lines after one of 300 MB, 500 flooding files, and waits from 1 microsecond to 292 years.
- **Other inputs:** /sys files, here-strings, `<(…)`, non-blocking pipes, a named pipe whose writer had already gone, 80 terminals at once, a hangup, Ctrl-D, and one socket as all three streams.
- **Long pauses:** TCP and named pipes that were idle in mid-line for 130 seconds, a drain that stalled as long, SIGSTOP, and a terminal that was paused for 70 seconds as standard error.
- **Standard error and failures:** 3,000 errors at once behind a stall, a reader that restarts, an output that reaches its size limit, and signals that were blocked at the start.
