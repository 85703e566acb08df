#!/usr/bin/env python3
"""Fills the standard error of the built program, $PROGRAM, and reads it only after the run. Every
period's report has to come whole and once, whenever a stop signal does and however long the
stall."""
import itertools
import os
import re
import socket
import subprocess
import tempfile
import time
from concurrent.futures import ThreadPoolExecutor
from signal import SIG_DFL, SIGHUP, SIGINT, SIGTERM, SIGUSR2, signal

PROGRAM = os.environ["PROGRAM"]
STOPS = [SIGHUP, SIGINT, SIGTERM]
REPORT = re.compile(
    rb"(?:no batches were posted\n|1 message in 1 batch, .*\ntimed .*\nbatches .*\n(?:  .*\n){6})"
    rb"period (\d+): .*\nslots: \d+\n(?:waits: .*\n)?held for credit: .*\nqueued now: \d\n"
    rb"whole run: .*\n"
)

# The program leaves a signal alone if it starts out ignored, as it may under a test runner.
for stop in STOPS:
    signal(stop, SIG_DFL)


def connect(kind):
    """Returns the reader's descriptor and the program's."""
    if kind == "pipe":
        return os.pipe()
    if kind == "tcp":
        # Buffers of a fixed size don't grow once they're full.
        with socket.socket() as server, socket.socket() as client:
            server.setsockopt(socket.SOL_SOCKET, socket.SO_RCVBUF, 4096)
            client.setsockopt(socket.SOL_SOCKET, socket.SO_SNDBUF, 4096)
            server.bind(("127.0.0.1", 0))
            server.listen()
            client.connect(server.getsockname())
            return server.accept()[0].detach(), client.detach()
    ends = socket.socketpair()
    return [end.detach() for end in ends]


def fill(descriptor):
    os.set_blocking(descriptor, False)
    for size in [4096, 4096, 1, 1]:
        try:
            while True:
                os.write(descriptor, b"\n" * size)
        except BlockingIOError:
            time.sleep(0.1)  # TCP makes room as the first bytes are acknowledged.
    os.set_blocking(descriptor, True)


class Run:
    """A run that has delivered a message, and whose standard error is full."""

    def __init__(self, kind, has_bad_input=False):
        self.folder, self.slots = tempfile.mkdtemp(dir="."), 100
        self.write_settings()
        self.errors, stderr = connect(kind)
        arguments = ["-c", "tune.conf", "-"] + ["missing"] * has_bad_input
        self.process = subprocess.Popen([PROGRAM, *arguments], cwd=self.folder, bufsize=0,
                                        stdin=subprocess.PIPE, stdout=subprocess.PIPE,
                                        stderr=stderr)
        if has_bad_input:
            assert b'"missing"' in os.read(self.errors, 4096)
        fill(stderr)
        os.close(stderr)
        self.process.stdin.write(b"a\n")
        assert self.process.stdout.readline() == b"a\n"

    def write_settings(self):
        with open(f"{self.folder}/new", "w") as file:
            file.write(f"slots {self.slots}\n")
        os.rename(f"{self.folder}/new", f"{self.folder}/tune.conf")

    def take(self, step):
        """Takes a step, which is a word or a signal, and gives it time to be handled."""
        if step == "change":
            self.slots += 1
            self.write_settings()
            self.process.send_signal(SIGUSR2)
        elif step == "close":
            self.process.stdin.close()
        elif step == "wait":
            time.sleep(39)  # An ordinary write to a TCP connection gives up after 30 seconds.
        else:
            self.process.send_signal(step)
        time.sleep(1)

    def outcome(self):
        """Returns the exit code, the periods that were reported whole, and any other text."""
        with open(self.errors, "rb") as errors:
            text = errors.read().lstrip(b"\n")
        return self.process.wait(20), list(map(int, REPORT.findall(text))), REPORT.sub(b"", text)


def expect_reports(kind, has_bad_input, steps):
    run = Run(kind, has_bad_input)
    for step in steps:
        run.take(step)
    stops = [step for step in steps if step in STOPS]
    code = 1 if has_bad_input else -stops[0] if stops else 0
    outcome = run.outcome()
    periods = list(range(1, steps.count("change") + 2))
    assert outcome == (code, periods, b""), (kind, has_bad_input, steps, outcome)


def expect_cut_short(first):
    run = Run("pipe")
    for step in ["change", "close", first, SIGINT]:
        run.take(step)
    assert run.process.wait(20) == -SIGINT, first


endings = [["close"], ["close", SIGTERM, SIGHUP, SIGTERM]]
for stop in STOPS:
    endings += [[stop], [stop, "close"], ["close", stop]]

with ThreadPoolExecutor(32) as pool:
    checks = [pool.submit(expect_cut_short, first) for first in STOPS]
    for kind, steps in itertools.product(
        ["tcp", "pipe", "socket"], [["change"] * 3 + ["wait", "close"], ["close", "wait"]]
    ):
        checks.append(pool.submit(expect_reports, kind, False, steps))
    for kind, has_bad_input, changes, ending in itertools.product(
        ["tcp", "pipe", "socket"], [False, True], [[], ["change"]], endings
    ):
        checks.append(pool.submit(expect_reports, kind, has_bad_input, changes + ending))
    for check in checks:
        check.result()
