# Reviews

## 2027-01-07, at 60260e2
Two small bugs, both of which lose reports while standard error is stalled. I found no new way to lose, repeat or reorder a message.

### Bugs
**1. Reports are dropped if standard error is a TCP connection that stalls for 30 seconds.**
- Input: give `credit-ring -c tune.conf` a loopback TCP socket as standard error, with its buffers already full. Change `slots` three times, each with a SIGUSR2. After 40 seconds, close the input and read the socket.
- Right answer: the reports of periods 1 to 4. NOTES.md says "No period's report is dropped", and that the command "doesn't end until its report has been written".
- What it did: printed periods 2, 3 and 4, gave no warning, and exited with 0. After 70 seconds it printed only 3 and 4. If the input ends during the stall, it exits with 0 after 30 seconds, having printed no report.
- Nothing was lost after 25 seconds, or with a Unix socket (70 seconds) or a pipe (330 seconds). The buffers do have to be full: 25,000 reports alone didn't bring it on.

**2. Once the messages are out, a first stop signal discards the unprinted reports and the exit code.**
- Input: run `credit-ring -c tune.conf - missing`, with a pipe as standard error. After the error about `missing`, fill that pipe. Change `slots`, send SIGUSR2, write a line and close the input. Half a second later send one SIGTERM or SIGHUP, and then read the pipe.
- Right answer: both periods' reports, and exit code 1. The same two rules apply, and README.md says "With or without a signal, it exits with 1 if an input couldn't be read". It does just that if the signal comes before the input is closed.
- What it did: ended at once by the signal, with neither report. The message had been delivered.

### For the owner to decide
I saw each of these. README.md or NOTES.md allows or leaves open each one, but it could hurt a user.
- **Should a file that changes during a run be an error?** One that was rewritten with more bytes gave the made-up message `old1079712`, and lost the rest of the old lines. One whose last line was `temp=1` at the start gave that, though it had become `temp=105` before it was read. Both runs exited with 0.
- **Should a stop signal flush the last batch at once?** With `-w 40s`, a queued line stayed in for the whole wait after SIGTERM. With `-w 1h`, a Ctrl-C after the SIGTERM lost it, as a supervisor's kill would.
- **Should a named pipe outlive its first writer?** After `echo a > pipe`, the run ended with 0, and `echo b > pipe` blocked. So a producer can't be restarted.
- **Should a settings file that's caught empty count as good?** A SIGUSR2 just after it was emptied, as in the middle of a save, took 1024 slots and a threshold of 500 back to 256 and 32. README.md could advise replacing the file by a rename.
- **Should inputs beyond the limit on open files wait for their turn?** With a limit of 64, 44 of 100 files weren't read. Each was reported, and the run exited with 1.
- **Should an input that's also standard error be refused, as the output is?** `credit-ring missing e 2> e` passed on its own error as a message. `*.log 2> err.log` could do that by accident.
- **Should a stop leave standard input where the reading stopped?** After `< file` and a SIGTERM, 86 KB of 3.4 MB had gone out, but the file's offset was at its end. So the next command that shares it would get none of the rest.

Also, a file that's cut short during a run is reported as `"big": it's busy`, which doesn't say what happened.

### What I tried that worked
- **Settings:** 2,500 generated files against a model of the ticket, including which line is named. Fifty odd values, each as a line and as an option. Links and folders that were replaced between readings.
- **Changes under load:** 25 runs with four inputs, a slow reader and about 80 changes each. Every line came out once and in order, and the periods added up. Also 1,300 changes behind a stalled standard error.
- **Stalls and failures:** pipes, terminals and Unix sockets as a stalled output or standard error, and TCP as a stalled output. Closed and full ones, and an input that's reset in mid-line.
- **Signals:** 60 stops in mid-flood, accounting for every byte taken from the pipe. Storms of SIGUSR1 up to the exit, and `nohup`.
- **Inputs:** odd bytes and names, /proc files, a file replaced in use, and the command piped into itself. A 1 GB line, 8,000 files and 10,000 idle pipes each took under 2 seconds.
