#!/usr/bin/env python3
"""Gives the built program, $PROGRAM, each kind of socket as its standard input. However the bytes
are split into packets, the messages are the lines that were sent, unless an error says so."""
import os
import random
import signal
import socket
import subprocess
import time

PROGRAM = os.environ["PROGRAM"]
MIB = 1 << 20
SO_SNDBUFFORCE = 32

# The largest packet that each kind can carry with the usual buffers.
LARGEST = {"seqpacket": 200000, "datagram": 200000, "udp": 65507, "stream": 3 * MIB, "tcp": 3 * MIB}
ENDLESS = ["datagram", "udp"]


def connect(kind, host="127.0.0.1", family=socket.AF_INET):
    """Returns the program's end and the sender's."""
    if kind == "udp":
        ends = [socket.socket(family, socket.SOCK_DGRAM) for _ in range(2)]
        ends[0].bind((host, 0))
        ends[1].connect(ends[0].getsockname())
        return ends
    if kind == "tcp":
        with socket.create_server((host, 0)) as server:
            sender = socket.create_connection(server.getsockname())
            return server.accept()[0], sender
    types = {"seqpacket": socket.SOCK_SEQPACKET, "datagram": socket.SOCK_DGRAM}
    stdin, sender = socket.socketpair(type=types.get(kind, socket.SOCK_STREAM))
    try:
        sender.setsockopt(socket.SOL_SOCKET, SO_SNDBUFFORCE, 4 * MIB)
    except PermissionError:
        sender.setsockopt(socket.SOL_SOCKET, socket.SO_SNDBUF, 4 * MIB)
    return stdin, sender


def contents(name):
    with open(name, "rb") as file:
        return file.read()


def relay(kind, packets, pause=0):
    """Returns the exit code, the messages and the errors. A stop signal counts as exit code 0."""
    stdin, sender = connect(kind)
    with stdin, sender, open("out", "wb") as out, open("err", "wb") as err:
        run = subprocess.Popen([PROGRAM, "-w", "1ms"], stdin=stdin, stdout=out, stderr=err)
        try:
            for packet in packets:
                sender.sendall(packet) if packet else sender.send(packet)
                time.sleep(pause)
            sender.close()
            if kind in ENDLESS:
                deadline, size = time.monotonic() + 10, sum(map(len, packets))
                while os.path.getsize("out") < size and time.monotonic() < deadline:
                    if run.poll() is not None:
                        break
                    time.sleep(0.01)
                run.terminate()
            code = run.wait(20)
        finally:
            run.kill()
    return 0 if code == -signal.SIGTERM else code, contents("out"), contents("err")


def describe(kind, packets, errors):
    return f"{kind}, packets of {list(map(len, packets))[:20]}: {errors[:80]}"


def expect_whole(kind, packets):
    code, output, errors = relay(kind, packets)
    assert code == 0 and output == b"".join(packets), describe(kind, packets, errors)


def expect_error(kind, bad_packets, complaint, pause=0):
    """The run has to end after the last whole line before the bad packets."""
    packets = [b"a\nb", *bad_packets, b"c\n"]
    code, output, errors = relay(kind, packets, pause)
    assert (code, output) == (1, b"a\n") and complaint in errors, describe(kind, packets, errors)


def cut_lines(sizes):
    """Returns packets of these sizes, which split numbered lines anywhere, and one to end them."""
    rest = b"".join(b"temp=%d\n" % n for n in range(sum(sizes) // 7 + 1))
    packets = []
    for size in sizes:
        packets.append(rest[:size])
        rest = rest[size:]
    return packets + [b"\n"]


temperatures = b"".join(b"temp=%d\n" % n for n in range(1000, 1500))
draw = random.Random(1)
for kind, largest in LARGEST.items():
    expect_whole(kind, [temperatures, b"load=7\n"])
    for size in [1, 4095, 4096, 4097, 16385, 65507, 65536, 65537, largest]:
        if size <= largest:
            expect_whole(kind, cut_lines([size, 1, size]))
    for _ in range(10):
        # A UDP socket's buffer holds this many, even if none has been read yet.
        count = 2 if kind == "udp" else 6
        expect_whole(kind, cut_lines([int(largest ** draw.random()) for _ in range(count)]))

for kind in ["seqpacket", "datagram"]:
    if connect(kind)[1].getsockopt(socket.SOL_SOCKET, socket.SO_SNDBUF) > 4 * MIB:
        expect_whole(kind, cut_lines([MIB - 1, MIB - 1]))
        for size in [MIB, MIB + 1, 2 * MIB]:
            expect_error(kind, cut_lines([size])[:1], b"a packet of 1 MiB or more")

# A read can't tell an empty packet from the end, which mustn't hide the lines after it.
for kind in ["seqpacket", "datagram", "udp"]:
    for count, pause in [(1, 0), (100, 0), (1, 1.5)]:
        expect_error(kind, [b""] * count, b"an empty packet", pause)

assert relay("seqpacket", [])[:2] == (0, b"")
assert relay("seqpacket", [b"a\nb"])[:2] == (0, b"a\nb\n")


def expect_drops_reported(stdin, sender):
    """UDP doesn't hold its sender back while the consumer is stalled."""
    run = subprocess.Popen([PROGRAM, "-t", "1", "-s", "1"], stdin=stdin, bufsize=0,
                           stdout=subprocess.PIPE, stderr=subprocess.PIPE)
    sender.send(b"first\n")
    run.stdout.read(1)
    for _ in range(1000):
        sender.send(b"x" * 30000 + b"\n")
    run.terminate()
    errors = run.communicate(timeout=20)[1]
    assert run.returncode == 1 and b"the system dropped packets" in errors, errors[:80]


expect_drops_reported(*connect("udp"))
try:
    over_ipv6 = connect("udp", "::1", socket.AF_INET6)
except OSError:
    pass  # This machine has no IPv6.
else:
    expect_drops_reported(*over_ipv6)
