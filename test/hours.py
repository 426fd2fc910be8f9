#!/usr/bin/env python3
"""Runs the built program, $PROGRAM, with a real hours file: huge, replaced, and turned into a pipe."""
import atexit
import os
import subprocess
from datetime import datetime, timedelta, timezone
from pathlib import Path

from peers import Feed, Relay
from watchdog import command, feed_port, program, relay_port, start, wait_for

always = "zone UTC\nopen mon-sun 00:00-24:00\n"
today = datetime.now(timezone.utc).date()
closed_now = "".join(f"closed {today + timedelta(days)}\n" for days in (0, 1))


def wait_for_log(text, count=1):
    wait_for(text, lambda: Path("log").read_text().count(text) >= count)


def replace_hours(text):
    Path("next").write_text(text)
    os.replace("next", "hours")


# It closes for every other second of a week.
clock = [f"{second // 3600:02}:{second // 60 % 60:02}:{second % 60:02}" for second in range(86400)]
huge = always + "".join(
    f"closed 2020-03-{day:02} {start}-{end}\n"
    for day in range(8, 1, -1)
    for start, end in zip(clock[::2], clock[1::2])
)
replace_hours(huge)
week = subprocess.check_output([program, "hours", "hours", "2020-03-02"], timeout=30).splitlines()
assert len(week) == 7 * 43200
assert week[-1] == b"2020-03-08 23:59:59 UTC to 2020-03-09 00:00:00 UTC"

feed, relay = Feed(feed_port), Relay(relay_port)
feed.mood = "dropping"
replace_hours(always + closed_now)
Path("on-call").write_text("ann@ops.test\n")
options = "--hours hours --interval 200ms --down-after 5 --up-after 2 --max-backoff 100ms"
watchdog = start(command(options), stderr=open("log", "w"))
wait_for_log("no session", 15)
assert relay.mails == []

replace_hours(huge)
wait_for_log("the feed is now open")
wait_for("the alert", lambda: len(relay.mails) == 1)

# A file that's larger than the memory, though it takes no room on the disk.
with open("next", "w") as file:
    file.truncate(1 << 42)
atexit.register(os.remove, "hours")
os.replace("next", "hours")
wait_for_log("couldn't read the hours file")

# Nobody ever writes to the pipe.
os.mkfifo("next")
os.replace("next", "hours")
wait_for_log("couldn't read the hours file", 2)
feed.mood = "healthy"
wait_for("the recovery mail", lambda: len(relay.mails) == 2)
fields = dict(line.split(": ") for line in relay.mails[1].get_content().splitlines()[2:])
assert fields["Within open hours"] == fields["Outage length"], fields

replace_hours(always + closed_now)
wait_for_log("the feed is now closed", 2)
watchdog.terminate()
assert watchdog.wait(10) == 0 and len(relay.mails) == 2
