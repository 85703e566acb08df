#!/usr/bin/env python3
"""Gives the built program, $PROGRAM, a socket as its standard input."""
import os
import signal
import socket
import subprocess
import time

PROGRAM = os.environ["PROGRAM"]


def connect(kind):
    """Returns the program's end and the sender's."""
    if kind == "udp":
        ends = [socket.socket(type=socket.SOCK_DGRAM) for _ in range(2)]
        ends[0].bind(("127.0.0.1", 0))
        ends[1].connect(ends[0].getsockname())
        return ends
    return socket.socketpair(type=socket.SOCK_SEQPACKET)


def contents(name):
    with open(name, "rb") as file:
        return file.read()


def relay(kind, packets):
    """Returns the exit code, the messages and the errors. A stop signal counts as exit code 0."""
    stdin, sender = connect(kind)
    with stdin, sender, open("out", "wb") as out, open("err", "wb") as err:
        run = subprocess.Popen([PROGRAM, "-w", "1ms"], stdin=stdin, stdout=out, stderr=err)
        try:
            for packet in packets:
                sender.send(packet)
            sender.close()
            if kind == "udp":
                # This has no end, so stop it once the messages are out.
                deadline, size = time.monotonic() + 10, sum(map(len, packets))
                while os.path.getsize("out") < size and time.monotonic() < deadline:
                    time.sleep(0.01)
                run.terminate()
            code = run.wait(20)
        finally:
            run.kill()
    return 0 if code == -signal.SIGTERM else code, contents("out"), contents("err")


def expect_whole(kind, packets):
    code, output, errors = relay(kind, packets)
    case = f"{kind}, packets of {list(map(len, packets))[:20]}: {errors[:80]}"
    assert code == 0 and output == b"".join(packets), case


temperatures = b"".join(b"temp=%d\n" % n for n in range(1000, 1500))
for kind in ["seqpacket", "udp"]:
    expect_whole(kind, [temperatures, b"load=7\n"])
