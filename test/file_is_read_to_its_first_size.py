#!/usr/bin/env python3
"""However a file reaches the built program, $PROGRAM, and however it changes in mid-run, the
messages are its lines from where it stood to where it ended, or some of them and an error."""
import itertools
import os
import re
import subprocess

PROGRAM = os.environ["PROGRAM"]

# This is far more than the program and a pipe can hold, and its last line is unfinished.
CONTENTS = b"".join(b"%d=%s\n" % (n, b"x" * (n % 90)) for n in range(60000)) + b"last"

# Each gives the file's new size, and the bytes that are then added to it.
CHANGES = {
    "none": (len(CONTENTS), b""),
    "grows": (len(CONTENTS), b" line\nand more\n"),
    "is emptied": (0, b""),
    "is emptied and gets a line": (0, b"new\n"),
    "is cut after a line": (CONTENTS.index(b"\n", 3000000) + 1, b""),
    "loses a byte": (len(CONTENTS) - 1, b""),
}


def as_messages(text):
    return text if text.endswith(b"\n") or not text else text + b"\n"


def check(name, flags, offset, change):
    with open("f", "wb") as file:
        file.write(CONTENTS)
    stdin = os.open("f", flags)
    os.lseek(stdin, offset, os.SEEK_SET)
    run = subprocess.Popen([PROGRAM, "-w", "1ms", name], stdin=stdin, bufsize=0,
                           stdout=subprocess.PIPE, stderr=subprocess.PIPE)
    first = run.stdout.read(1)
    size, added = CHANGES[change]
    os.truncate("f", size)
    with open("f", "ab") as file:
        file.write(added)
    rest, errors = run.communicate(timeout=30)

    output, expected = first + rest, as_messages(CONTENTS[offset:])
    case = f"{name}, flags {flags}, offset {offset}, change '{change}': {errors[:80]}"
    if size < len(CONTENTS):
        assert run.returncode == 1, case
        assert re.match(rb"credit-ring: .*: the file got shorter", errors), case
        assert expected.startswith(output) and output.endswith(b"\n"), case
    else:
        assert run.returncode == 0 and output == expected, case
        # The next command that shares standard input starts where the messages ended.
        assert name != "-" or os.lseek(stdin, 0, os.SEEK_CUR) == len(CONTENTS), case
    os.close(stdin)


for change in CHANGES:
    for name in ["f", "/dev/stdin"]:
        check(name, os.O_RDONLY, 0, change)
    for flags, offset in itertools.product(
        [os.O_RDONLY, os.O_RDWR, os.O_RDWR | os.O_APPEND], [0, 1, 3, 4096, 100001]
    ):
        check("-", flags, offset, change)

# Piping the messages back into the file adds one copy of them. The limit ends a run that doesn't.
with open("f", "wb") as file:
    file.write(CONTENTS)
subprocess.run('ulimit -f 40000; { read -r header; "$PROGRAM" 2> err; } < f | cat >> f',
               shell=True, check=True, timeout=30)
with open("f", "rb") as file:
    assert file.read() == CONTENTS + as_messages(CONTENTS.partition(b"\n")[2])


def expect_rest(path, flags, offset):
    with open(path, "rb") as file:
        expected = as_messages(file.read()[offset:])
    stdin = os.open(path, flags)
    os.lseek(stdin, offset, os.SEEK_SET)
    run = subprocess.run([PROGRAM, "-w", "1ms"], stdin=stdin, capture_output=True, timeout=30)
    assert (run.returncode, run.stdout) == (0, expected), f"{path} at {offset}: {run}"


# There may be little or nothing left to read.
for contents, offset in itertools.product([b"", b"a\nb"], range(5)):
    with open("f", "wb") as file:
        file.write(contents)
    expect_rest("f", os.O_RDWR, offset)

# The system's own files report a size of 0, or one that's too large.
for path, offset in itertools.product(["/proc/filesystems", "/sys/class/net/lo/mtu"], [0, 2]):
    if os.path.exists(path):
        expect_rest(path, os.O_RDONLY, offset)
