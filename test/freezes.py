#!/usr/bin/env python3
"""Freezes the built program, $PROGRAM, while a busy feed answers each heartbeat in time.

A simulated freeze only comes while the program waits, and a simulated socket only holds 64 KB.
"""
import os
import signal
import socket
import time
from pathlib import Path

from peers import Relay
from watchdog import command, feed_port, relay_port, start

interval = 1

listener, relay = socket.create_server(("127.0.0.1", feed_port)), Relay(relay_port)
listener.settimeout(30)
Path("on-call").write_text("ann@ops.test\n")
watchdog = start(command(f"--interval {interval}s --down-after 1"))

feed = listener.accept()[0]
feed.settimeout(30)
feed.setsockopt(socket.IPPROTO_TCP, socket.TCP_NODELAY, 1)
requests = feed.makefile("rb")
feed.sendall(b"WELCOME %s\n" % requests.readline().split()[-1])


def next_heartbeat(after):
    # With --down-after 1, a missed heartbeat ends the session.
    try:
        line = requests.readline()
    except ConnectionResetError:
        line = b""
    assert line.startswith(b"HEARTBEAT "), f"an answer counted as missed, after {after}"
    return line


def quotes(size):
    return b"QUOTE ACME 12.5\n" * (size // 16)


heartbeat = next_heartbeat("the login")

# The freeze comes as the watchdog waits, or a little way into a burst of other lines, and the
# answer then arrives behind a backlog. Together they fit in a new socket's 128 KB.
for burst_microseconds in [None, 40, 80, 160, 320]:
    for backlog in [0, 80_000]:
        if burst_microseconds:
            feed.sendall(b"Q\n" * 15_000)
            until = time.perf_counter() + burst_microseconds / 1e6
            while time.perf_counter() < until:
                pass
        watchdog.send_signal(signal.SIGSTOP)
        os.waitpid(watchdog.pid, os.WUNTRACED)
        feed.sendall(quotes(backlog) + heartbeat)
        time.sleep(interval * 1.1)
        watchdog.send_signal(signal.SIGCONT)
        heartbeat = next_heartbeat(f"a freeze with {burst_microseconds=} and {backlog=}")

assert relay.mails == []
