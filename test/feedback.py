#!/usr/bin/env python3
"""The built program, $PROGRAM, reads no file or pipe that it writes to, whichever stream leads
there and however the input is named."""
import itertools
import os
import pty
import socket
import subprocess

PROGRAM = os.environ["PROGRAM"]
OLD = b"from an earlier run\n"

with open("other", "wb") as file:
    file.write(b"a\n")


def run(inputs, place, streams, stdin):
    """Runs the program with these streams leading to the descriptor `place`."""
    leads = {name: place if name in streams else subprocess.PIPE for name in ["stdout", "stderr"]}
    return subprocess.run([PROGRAM, "-w", "1ms", *inputs], stdin=stdin, pass_fds=[place],
                          timeout=20, **leads)


def check(kind, streams, name, is_first):
    if kind == "pipe":
        os.mkfifo("place")
    place = os.open("place", os.O_RDWR | os.O_CREAT | os.O_APPEND)
    os.symlink("place", "link")
    os.link("place", "hard")
    old = b"" if kind == "empty file" else OLD
    os.write(place, old)
    stdin = os.open("place", os.O_RDONLY)
    name = name.format(descriptor=place, stream=streams[-1])
    outcome = run([name, "other"] if is_first else ["other", name], place, streams, stdin)

    os.set_blocking(stdin, False)
    written = os.read(stdin, 65536)
    case = f"{kind} as {streams} and {name}: {outcome}, {written}"
    assert written.startswith(old), case
    everything = written[len(old):] + (outcome.stdout or b"") + (outcome.stderr or b"")
    if kind == "empty file":
        assert outcome.returncode == 0 and everything.count(b"whole run: 1 message in") == 1, case
    else:
        role = "the output" if "stdout" in streams else "standard error"
        refusals = [f"credit-ring: the input {shown} is also {role}\n".encode()
                    for shown in [name, f'"{name}"']]
        assert outcome.returncode == 2 and everything in refusals, case

    for descriptor in [place, stdin]:
        os.close(descriptor)
    for path in ["place", "link", "hard"]:
        os.remove(path)


for case in itertools.product(
    ["file", "empty file", "pipe"],
    [["stdout"], ["stderr"], ["stdout", "stderr"]],
    ["place", "./place", "link", "hard", "-", "/dev/stdin", "/dev/fd/{descriptor}", "/dev/{stream}"],
    [True, False],
):
    check(*case)

# A socket or a terminal doesn't read back what's written to it, so it may be both.
ours, theirs = socket.socketpair()
ours.sendall(b"a\n")
ours.shutdown(socket.SHUT_WR)
keyboard, terminal = pty.openpty()
os.write(keyboard, b"a\n\x04")
for both in [theirs.fileno(), terminal]:
    outcome = run([], both, ["stderr"], stdin=both)
    assert (outcome.returncode, outcome.stdout) == (0, b"a\n"), outcome
