#!/usr/bin/env python3
"""The built program, $PROGRAM, reads no file or pipe that it writes to, whichever stream leads
there and however the input is named."""
import itertools
import os
import pty
import socket
import subprocess

PROGRAM = os.environ["PROGRAM"]
OLD = b"from an earlier run\n"

with open("other", "wb") as file:
    file.write(b"a\n")


def run(inputs, place, streams, stdin):
    """Runs the program with these streams leading to the descriptor `place`."""
    leads = {name: place if name in streams else subprocess.PIPE for name in ["stdout", "stderr"]}
    return subprocess.run([PROGRAM, "-w", "1ms", *inputs], stdin=stdin, pass_fds=[place, stdin],
                          timeout=20, **leads)


def check(kind, flags, streams, name, is_first, already_read=0):
    """The streams lead to a file or a pipe that's opened with these flags. It's standard input too,
    and `name` gives it as an input."""
    if kind == "pipe":
        os.mkfifo("place")
    keeper = os.open("place", os.O_RDWR | os.O_CREAT)
    old = b"" if kind == "empty file" else OLD
    os.write(keeper, old)
    os.symlink("place", "link")
    os.link("place", "hard")
    place, stdin = os.open("place", flags), os.open("place", os.O_RDONLY)
    skipped = os.read(stdin, already_read)
    name = name.format(place=place, stdin=stdin, stream=streams[-1])
    outcome = run([name, "other"] if is_first else ["other", name], place, streams, stdin)

    os.set_blocking(stdin, False)
    contents = skipped + os.read(stdin, 65536)
    case = f"{kind} with flags {flags} as {streams} and {name}: {outcome}, {contents}"
    assert contents.startswith(old), case

    # Wherever they went, this is the messages and then the notices.
    everything = (outcome.stdout or b"") + contents[len(old):] + (outcome.stderr or b"")
    if kind == "empty file":
        assert outcome.returncode == 0 and everything.startswith(b"a\n1 message in"), case
        assert everything.count(b"whole run: 1 message in") == 1, case
    else:
        role = "the output" if "stdout" in streams else "standard error"
        refusals = [f"credit-ring: the input {shown} is also {role}\n".encode()
                    for shown in [name, f'"{name}"']]
        assert outcome.returncode == 2 and everything in refusals, case

    for descriptor in [keeper, place, stdin]:
        os.close(descriptor)
    for path in ["place", "link", "hard"]:
        os.remove(path)


for kind, flags, streams, name, is_first in itertools.product(
    ["file", "empty file", "pipe"],
    [os.O_RDWR | os.O_APPEND, os.O_WRONLY | os.O_APPEND, os.O_RDWR, os.O_WRONLY],
    [["stdout"], ["stderr"], ["stdout", "stderr"]],
    ["place", "./place", "link", "hard", "-", "/dev/stdin", "/dev/fd/{stdin}", "/dev/fd/{place}",
     "/dev/{stream}"],
    [True, False],
):
    # The refusal itself would overwrite the old bytes there.
    if kind == "file" and "stderr" in streams and not flags & os.O_APPEND:
        continue
    check(kind, flags, streams, name, is_first)

check("file", os.O_WRONLY | os.O_APPEND, ["stdout"], "-", is_first=True, already_read=5)

# The second of two such runs would pass on the report of the first.
os.mkdir("logs")
os.link("other", "logs/a.log")
for expected in [(0, b"a\n"), (2, b"")]:
    outcome = subprocess.run('"$PROGRAM" logs/*.log 2>> logs/err.log', shell=True,
                             stdout=subprocess.PIPE, timeout=20)
    assert (outcome.returncode, outcome.stdout) == expected, outcome
with open("logs/err.log", "rb") as file:
    assert file.readlines()[-1] == b"credit-ring: the input logs/err.log is also standard error\n"

# A socket, a terminal or another device doesn't read back what's written to it, so it may be both.
ours, theirs = socket.socketpair()
ours.sendall(b"a\n")
ours.shutdown(socket.SHUT_WR)
keyboard, terminal = pty.openpty()
os.write(keyboard, b"a\n\x04")
for both in [theirs.fileno(), terminal]:
    outcome = run([], both, ["stderr"], stdin=both)
    assert (outcome.returncode, outcome.stdout) == (0, b"a\n"), outcome

null = os.open("/dev/null", os.O_RDWR)
outcome = run(["other", "-"], null, ["stdout"], stdin=null)
assert outcome.returncode == 0, outcome
