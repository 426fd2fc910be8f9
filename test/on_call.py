#!/usr/bin/env python3
"""Runs the built program, $PROGRAM, with the costliest things in the on-call file's place.

Whatever is there, the heartbeats stay on time and an outage is announced.
"""
import atexit
import os
import subprocess
from pathlib import Path

from peers import Feed, Relay
from watchdog import command, feed_port, relay_port, start, wait_for

limit = 1_000_000
arguments = command("--interval 200ms --down-after 3 --up-after 2 --max-backoff 100ms")


def expect_outage(name):
    """Returns the log of an outage, whose mails both have to go."""
    logged, sent, heard = len(Path("log").read_text()), len(relay.mails), len(feed.heard_at)
    for mood, mail, count in [("deaf", "alert", sent + 1), ("healthy", "recovery mail", sent + 2)]:
        feed.mood = mood
        what = f"the {mail}, with {name}"
        wait_for(what, lambda: len(relay.mails) == count, seconds=60, running=watchdog)
    times = feed.heard_at[heard - 1 :]
    gap = max(later - earlier for earlier, later in zip(times, times[1:]))
    assert gap < 2, f"the heartbeats stopped for {gap:.1f}s, with {name}"
    return Path("log").read_text()[logged:]


def make_sparse(size):
    with open("next", "w") as file:
        file.truncate(size)


feed, relay = Feed(feed_port), Relay(relay_port)
Path("on-call").write_text("ann@ops.test\n")
atexit.register(os.remove, "on-call")
watchdog = start(arguments, stderr=open("log", "w"))
wait_for("a heartbeat", lambda: feed.heartbeats > 0, seconds=60, running=watchdog)

for name, make in [
    ("100 GB", lambda: make_sparse(100 * 10**9)),
    ("1 GB", lambda: make_sparse(10**9)),
    ("a file that never ends", lambda: os.symlink("/dev/zero", "next")),
]:
    make()
    os.replace("next", "on-call")
    assert "the on-call file is too large" in expect_outage(name)
    assert relay.mails[-2]["to"] == "ann@ops.test"
    restart = subprocess.run(arguments, capture_output=True, text=True, timeout=30)
    assert restart.returncode == 1 and "the on-call file is too large" in restart.stderr, restart

# Each of these is as large as it may be.
for name, filling in [
    ("blank lines", "\n" * limit),
    ("bad lines", "x\n" * limit),
    ("words", "x " * limit),
    ("addresses", "".join(f"{number:x}@o.test\n" for number in range(limit))),
]:
    Path("next").write_text(f"bo@ops.test\n{filling}"[:limit])
    os.replace("next", "on-call")
    assert 'sent the alert to "bo@ops.test"' in expect_outage(name)
