#!/usr/bin/env python3
"""Runs the built program, $PROGRAM, with a real hours file: huge, replaced, and turned into a pipe."""
import atexit
import os
import subprocess
import time
from datetime import datetime, timedelta, timezone
from pathlib import Path

from peers import Feed, Relay

program, port = os.environ["PROGRAM"], int(os.environ["PORT"])
always = "zone UTC\nopen mon-sun 00:00-24:00\n"
today = datetime.now(timezone.utc).date()
closed_now = "".join(f"closed {today + timedelta(days)}\n" for days in (0, 1))


def wait_for(what, test):
    deadline = time.monotonic() + 30
    while not test():
        assert time.monotonic() < deadline, f"still waiting for {what}"
        time.sleep(0.02)


def wait_for_log(text, count=1):
    wait_for(text, lambda: Path("log").read_text().count(text) >= count)


def replace_hours(text):
    Path("next").write_text(text)
    os.replace("next", "hours")


# It closes for every other second of a week.
clock = [f"{second // 3600:02}:{second // 60 % 60:02}:{second % 60:02}" for second in range(86400)]
huge = always + "".join(
    f"closed 2020-03-{day:02} {start}-{end}\n"
    for day in range(8, 1, -1)
    for start, end in zip(clock[::2], clock[1::2])
)
replace_hours(huge)
week = subprocess.check_output([program, "hours", "hours", "2020-03-02"], timeout=30).splitlines()
assert len(week) == 7 * 43200
assert week[-1] == b"2020-03-08 23:59:59 UTC to 2020-03-09 00:00:00 UTC"

feed, relay = Feed(port), Relay(port + 1)
feed.mood = "dropping"
replace_hours(always + closed_now)
Path("on-call").write_text("ann@ops.test\n")
options = f"""--feed 127.0.0.1:{port} --user ops --state state --on-call on-call --hours hours
    --from watchdog@ops.test --relay 127.0.0.1:{port + 1} --relay-tls off
    --interval 200ms --down-after 5 --up-after 2 --max-backoff 100ms""".split()
watchdog = subprocess.Popen([program, *options], stderr=open("log", "w"))
atexit.register(watchdog.kill)
wait_for_log("no session", 15)
assert relay.mails == []

replace_hours(huge)
wait_for_log("the feed is now open")
wait_for("the alert", lambda: len(relay.mails) == 1)

# A file that's larger than the memory, though it takes no room on the disk.
with open("next", "w") as file:
    file.truncate(1 << 42)
atexit.register(os.remove, "hours")
os.replace("next", "hours")
wait_for_log("couldn't read the hours file")

# Nobody ever writes to the pipe.
os.mkfifo("next")
os.replace("next", "hours")
wait_for_log("couldn't read the hours file", 2)
feed.mood = "healthy"
wait_for("the recovery mail", lambda: len(relay.mails) == 2)
fields = dict(line.split(": ") for line in relay.mails[1].get_content().splitlines()[2:])
assert fields["Within open hours"] == fields["Outage length"], fields

replace_hours(always + closed_now)
wait_for_log("the feed is now closed", 2)
watchdog.terminate()
assert watchdog.wait(10) == 0 and len(relay.mails) == 2
