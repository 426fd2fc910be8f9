#!/usr/bin/env python3
"""Runs the built program, $PROGRAM, with real sockets, TLS, files and signals."""
import os
import signal
import ssl
import subprocess
import time
from pathlib import Path

from peers import Feed, Relay
from watchdog import command, feed_port, relay_port, start, wait_for

implicit_port = relay_port + 1
alert, recovery = f"Feed DOWN: 127.0.0.1:{feed_port}", f"Feed recovered: 127.0.0.1:{feed_port}"


def wait_for_heartbeats(count):
    goal = feed.heartbeats + count
    wait_for("heartbeats", lambda: feed.heartbeats >= goal)


def expect_mails(relay, subjects):
    wait_for(subjects, lambda: len(relay.mails) >= len(subjects))
    assert [mail["subject"] for mail in relay.mails] == subjects, relay.mails


def start_with_tls(relay=f"localhost:{relay_port}"):
    options = "--relay-user mailer --interval 200ms --down-after 5 --up-after 4 --max-backoff 100ms"
    variables = {**os.environ, "RELAY_PASSWORD": "hunter2", "SSL_CERT_FILE": "relay.pem"}
    return start(command(options, relay), env=variables)


subprocess.run(
    """openssl req -x509 -newkey rsa:2048 -nodes -keyout relay.key -out relay.pem -subj /CN=localhost
    -addext subjectAltName=DNS:localhost -addext basicConstraints=critical,CA:FALSE""".split(),
    check=True,
    capture_output=True,
)
tls = ssl.SSLContext(ssl.PROTOCOL_TLS_SERVER)
tls.load_cert_chain("relay.pem", "relay.key")
Path("on-call").write_text("ann@ops.test\n")
relay, implicit_relay = Relay(relay_port, tls), Relay(implicit_port, tls, implicit=True)

# The feed remembers an earlier watchdog, whose state has been lost. One rejection puts that right.
feed = Feed(feed_port, acknowledged=5_000_000)
watchdog = start_with_tls()
wait_for_heartbeats(3)
assert start_with_tls().wait(10) == 1, "a second copy started"

# A watchdog that was frozen doesn't blame the feed.
watchdog.send_signal(signal.SIGSTOP)
time.sleep(2)
watchdog.send_signal(signal.SIGCONT)
wait_for_heartbeats(6)
expect_mails(relay, [])

# A session that flaps, with a kill -9 in the middle, is one outage.
feed.mood = "silent"
expect_mails(relay, [alert])
wait_for("the save", lambda: "ann@ops.test" in Path("state/state.json").read_text())
for flap in range(4):
    feed.mood = "healthy"
    wait_for_heartbeats(1)
    feed.mood = "dropping"
    time.sleep(0.6)
    if flap == 1:
        watchdog.kill()
        watchdog.wait()
        watchdog = start_with_tls()

# The rota hands over by renaming a new file into place.
Path("next").write_text("bo@ops.test\n")
os.replace("next", "on-call")
feed.mood = "healthy"
expect_mails(relay, [alert, recovery])
assert [mail["to"] for mail in relay.mails] == ["ann@ops.test", "ann@ops.test, bo@ops.test"]
assert "Reconnect attempts: " in relay.mails[1].get_content()
assert relay.sign_ins == [b"\0mailer\0hunter2"] * 2

# Whoever came on call while the watchdog was stopped gets the same alert as the last shift.
feed.mood = "silent"
expect_mails(relay, [alert, recovery, alert])
watchdog.terminate()
assert watchdog.wait(10) == 0
Path("on-call").write_text("ann@ops.test\n")
watchdog = start_with_tls()
expect_mails(relay, [alert, recovery, alert, alert])
feed.mood = "healthy"
expect_mails(relay, [alert, recovery, alert, alert, recovery])
first, second, last = relay.mails[2:]
assert (second["message-id"], second.get_content()) == (first["message-id"], first.get_content())
assert (second["to"], last["to"]) == ("ann@ops.test", "bo@ops.test, ann@ops.test")
watchdog.terminate()
assert watchdog.wait(10) == 0

# A flood of other lines, some of them huge, keeps out neither the timers nor the mail.
# This time the rota hands over by pointing a link at another file.
Path("week-1").write_text("cy@ops.test\n")
Path("week-2").write_text("di@ops.test\n")
os.remove("on-call")
os.symlink("week-1", "on-call")
watchdog = start_with_tls(f"localhost:{implicit_port} --relay-tls implicit")
wait_for_heartbeats(2)
os.remove("on-call")
os.symlink("week-2", "on-call")
feed.mood = "flooding"
expect_mails(implicit_relay, [alert])
feed.mood = "healthy"
expect_mails(implicit_relay, [alert, recovery])
assert implicit_relay.mails[0]["to"] == "di@ops.test"

# A read of the on-call file that never returns holds up neither the alert nor the heartbeats.
os.remove("week-2")
os.mkfifo("week-2")
feed.mood = "silent"
expect_mails(implicit_relay, [alert, recovery, alert])
assert implicit_relay.mails[2]["to"] == "di@ops.test"
feed.mood = "healthy"
wait_for_heartbeats(10)
watchdog.send_signal(signal.SIGINT)
assert watchdog.wait(10) == 0
assert feed.rejections == 1, "a login reused a number"
