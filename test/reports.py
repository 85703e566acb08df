#!/usr/bin/env python3
"""Fills the standard error of the built program, $PROGRAM, and reads it only after the run."""
import os
import re
import signal
import subprocess
import time

PROGRAM = os.environ["PROGRAM"]


def fill(descriptor):
    os.set_blocking(descriptor, False)
    try:
        while True:
            os.write(descriptor, b"\n" * 4096)
    except BlockingIOError:
        os.set_blocking(descriptor, True)


with open("tune.conf", "w") as file:
    file.write("slots 100\n")
errors, stderr = os.pipe()
run = subprocess.Popen([PROGRAM, "-c", "tune.conf", "-", "missing"], bufsize=0,
                       stdin=subprocess.PIPE, stdout=subprocess.PIPE, stderr=stderr)
assert b'"missing"' in os.read(errors, 4096)
fill(stderr)
os.close(stderr)

with open("tune.conf", "w") as file:
    file.write("slots 101\n")
run.send_signal(signal.SIGUSR2)
run.stdin.write(b"a\n")
run.stdin.close()
assert run.stdout.readline() == b"a\n"
time.sleep(0.5)
run.terminate()

periods = re.findall(rb"^period (\d+):", open(errors, "rb").read(), re.MULTILINE)
assert (run.wait(20), periods) == (1, [b"1", b"2"]), (run.returncode, periods)
