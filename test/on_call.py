#!/usr/bin/env python3
"""Runs the built program, $PROGRAM, with the costliest things in the on-call file's place.

Whatever is there, the heartbeats stay on time and an outage is announced.
"""
import atexit
import os
import subprocess
import time
from pathlib import Path

from peers import Feed, Relay

port, limit = int(os.environ["PORT"]), 1_000_000
options = f"""--feed 127.0.0.1:{port} --user ops --state state --on-call on-call
    --from watchdog@ops.test --relay 127.0.0.1:{port + 1} --relay-tls off
    --interval 200ms --down-after 3 --up-after 2 --max-backoff 100ms""".split()
command = [os.environ["PROGRAM"], *options]


def wait_for(what, test):
    deadline = time.monotonic() + 60
    while not test():
        assert watchdog.poll() is None, f"it exited with {watchdog.returncode} before {what}"
        assert time.monotonic() < deadline, f"still waiting for {what}"
        time.sleep(0.02)


def expect_outage(name):
    """Returns the log of an outage, whose mails both have to go."""
    logged, sent, heard = len(Path("log").read_text()), len(relay.mails), len(feed.heard_at)
    feed.mood = "deaf"
    wait_for(f"the alert, with {name}", lambda: len(relay.mails) == sent + 1)
    feed.mood = "healthy"
    wait_for(f"the recovery mail, with {name}", lambda: len(relay.mails) == sent + 2)
    times = feed.heard_at[heard - 1 :]
    gap = max(later - earlier for earlier, later in zip(times, times[1:]))
    assert gap < 2, f"the heartbeats stopped for {gap:.1f}s, with {name}"
    return Path("log").read_text()[logged:]


def make_sparse(size):
    with open("next", "w") as file:
        file.truncate(size)


feed, relay = Feed(port), Relay(port + 1)
Path("on-call").write_text("ann@ops.test\n")
atexit.register(os.remove, "on-call")
watchdog = subprocess.Popen(command, stderr=open("log", "w"))
atexit.register(watchdog.kill)
wait_for("a heartbeat", lambda: feed.heartbeats > 0)

for name, make in [
    ("100 GB", lambda: make_sparse(100 * 10**9)),
    ("1 GB", lambda: make_sparse(10**9)),
    ("a file that never ends", lambda: os.symlink("/dev/zero", "next")),
]:
    make()
    os.replace("next", "on-call")
    assert "the on-call file is too large" in expect_outage(name)
    assert relay.mails[-2]["to"] == "ann@ops.test"
    restart = subprocess.run(command, capture_output=True, text=True, timeout=30)
    assert restart.returncode == 1 and "the on-call file is too large" in restart.stderr, restart

# Each of these is as large as it may be.
for name, filling in [
    ("blank lines", "\n" * limit),
    ("bad lines", "x\n" * limit),
    ("words", "x " * limit),
    ("addresses", "".join(f"{number:x}@o.test\n" for number in range(limit))),
]:
    Path("next").write_text(f"bo@ops.test\n{filling}"[:limit])
    os.replace("next", "on-call")
    assert 'sent the alert to "bo@ops.test"' in expect_outage(name)
