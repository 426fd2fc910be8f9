// How the session and its heartbeats become outages, and what the mails then say.
import server/scenarios { wait }
import ../fake_feed { Feed }
import ../fake_relay { FakeRelay }
import ./helpers { alert, feed_is, freeze, mails, recovery, scene, start_watchdog, subjects, utc }

with scenarios, Feed = fake_feed.new_feed(), FakeRelay = fake_relay.new_relay()

test "a healthy feed keeps one session, and a signal ends it" {
  scene(() => {
    watchdog = start_watchdog()
    feed_is(each(:healthy, :chatty, :bunched), 1m)
    expect Feed.login_numbers() == [1] and watchdog.stderr() == "logged in\n" and subjects() == []
    watchdog.signal(each(:term, :int, :hup))
    expect watchdog.wait_for_exit(1s) == 0
  })
}

test "a feed that fails is down after three heartbeats, and up after three more" {
  scene(() => {
    watchdog = start_watchdog()
    feed_is(:healthy, 12s)
    feed_is(each(:silent, :dropping), 17s)
    expect not watchdog.stderr().contains("down") and subjects() == []
    wait(2s)
    expect watchdog.stderr().count("down") == 1 and subjects() == [alert]
    feed_is(:healthy, 10s)
    expect not watchdog.stderr().contains("up since") and subjects() == [alert]
    wait(30s)
    expect watchdog.stderr().count("up since") == 1 and subjects() == [alert, recovery]
  })
}

// Heartbeats fall due every five seconds, and each is judged as the next one does.
test "--down-after begins an outage, and --up-after ends it" {
  (down_after, up_after) = each((2, 5), (5, 2))
  scene(() => {
    _ = start_watchdog("--down-after {down_after} --up-after {up_after} --max-backoff 1s")
    wait(1s)
    feed_is(:dropping, 5s * down_after)
    expect subjects() == []
    wait(5s)
    expect subjects() == [alert]
    expect mails()[0].body.contains("after {down_after} missed heartbeats")
    feed_is(:healthy, 5s * up_after)
    expect subjects() == [alert]
    wait(5s)
    expect subjects() == [alert, recovery]
  })
}

test "a feed that can't be reached from the start is down" {
  scene(() => {
    watchdog = start_watchdog(at: utc("12:00:00"), feed: "127.0.0.1:7001")
    wait(1m)
    expect watchdog.stderr().count("down") == 1 and subjects() == ["Feed DOWN: 127.0.0.1:7001"]
    expect mails()[0].body.contains("Down since: 2027-03-15 12:00:05 UTC")
  })
}

test "a flapping session gives one alert, and one recovery mail when it settles" {
  scene(() => {
    _ = start_watchdog("--max-backoff 1s")
    feed_is(:dropping, 30s)
    for _ in 0..10 {
      feed_is(:healthy, 10s)
      feed_is(:dropping, 20s)
    }

    expect subjects() == [alert] and Feed.login_numbers().size > 30
    feed_is(:healthy, 30s)
    expect subjects() == [alert, recovery]
  })
}

test "short drops give no mail" {
  scene(() => {
    _ = start_watchdog("--max-backoff 1s")
    for _ in 0..10 {
      feed_is(:healthy, 5s)
      feed_is(:dropping, 10s)
    }

    expect subjects() == [] and Feed.login_numbers().size > 10
  })
}

test "a silent session is given up after --down-after heartbeats" {
  (down_after, up_after) = each((2, 5), (5, 2))
  scene(() => {
    watchdog = start_watchdog("--down-after {down_after} --up-after {up_after}")
    wait(1s)
    feed_is(:silent, 5s * down_after)
    expect not watchdog.stderr().contains("no session")
    wait(5s)
    expect watchdog.stderr().contains(`no session: "the feed went silent"`)
  })
}

test "a heartbeat that's answered just before a drop is good" {
  scene(() => {
    _ = start_watchdog("--down-after 1")
    feed_is(:curt, 32s)
    expect subjects() == [] and Feed.login_numbers().size == 7
  })
}

test "an answer that came while the watchdog was frozen is good" {
  scene(() => {
    watchdog = start_watchdog("--down-after 1")
    feed_is(:slow, 6s)
    freeze(watchdog, 1m)
    wait(20s)
    expect subjects() == [] and watchdog.stderr() == "logged in\n"
  })
}

test "half a line from a dropped connection doesn't spoil the next one" {
  scene(() => {
    watchdog = start_watchdog("--down-after 2")
    feed_is(:cut_off, 8s)
    expect watchdog.stderr().count("logged in") == 2
    feed_is(:healthy, 1m)
    expect subjects() == [] and Feed.login_numbers().size == 2
  })
}

test "a connection that's reset is replaced without waiting for missed heartbeats" {
  scene(() => {
    watchdog = start_watchdog()
    feed_is(:resetting, 8s)
    expect watchdog.stderr().contains("the connection to the feed broke")
    expect Feed.login_numbers().size == 2
  })
}

// The waits are 2s, 4s, 8s and 16s.
test "the wait before a reconnect stops growing at 30s" {
  scene(() => {
    watchdog = start_watchdog(feed: "127.0.0.1:7001")
    wait(31s)
    expect watchdog.stderr().count("no session") == 5
    wait(28s)
    expect watchdog.stderr().count("no session") == 5
    wait(2s)
    expect watchdog.stderr().count("no session") == 6
  })
}

test "the mails date an outage from its first missed heartbeat to the first good one after it" {
  scene(() => {
    _ = start_watchdog("--max-backoff 1s", at: utc("12:00:00"))
    feed_is(:healthy, 12s)
    feed_is(:dropping, 30s)
    feed_is(:healthy, 1m)
    expect mails().all(mail => mail.body.contains("Down since: 2027-03-15 12:00:15 UTC"))
    expect mails()[1].body.contains("Up since: 2027-03-15 12:00:45 UTC")
  })
}

test "a freeze doesn't move the date of the heartbeat that was missed before it" {
  scene(() => {
    watchdog = start_watchdog("--down-after 1", at: utc("12:00:00"))
    feed_is(:healthy, 7s)
    feed_is(:silent, 5s)
    freeze(watchdog, 5m)
    wait(1s)
    expect mails()[0].body.contains("Down since: 2027-03-15 12:00:10 UTC")
  })
}

test "the recovery mail has the outage's length, and counts every reconnect" {
  scene(() => {
    _ = start_watchdog("--max-backoff 1s")
    feed_is(:healthy, 12s)
    feed_is(:dropping, 2m)
    feed_is(:healthy, 1m)
    expect mails()[1].body.contains("Outage length: 2m0s")
    expect mails()[1].body.contains("Reconnect attempts: 24")
      and Feed.login_numbers().size == 1 + 24
  })
}

test "a reconnect that falls due just as an outage begins is counted once" {
  scene(() => {
    watchdog = start_watchdog("--down-after 1")
    feed_is(:healthy, 7s)
    feed_is(:dropping, 3500ms)
    freeze(watchdog, 10s)
    feed_is(:healthy, 1m)
    expect Feed.login_numbers().size == 1 + 1
    expect mails()[1].body.contains("Reconnect attempts: 1\n")
  })
}
