// What the feed's openings and closings do to the session and to outages. A watchdog that starts at
// 2 seconds past the minute has its heartbeats fall due at 2 and 7 seconds past each ten.
import net
import server/scenarios { host, main_host, move_clock, set_peer, wait, write_file }
import ../fake_feed { Feed, Mood }
import ../fake_relay { FakeRelay }
import ./helpers {
  alert, feed_is, freeze, mail_times, mails, new_york, new_york_hours, openings_and_closings,
  recovery, scene, start_watchdog, subjects, utc, utc_hours, wait_until,
}

with scenarios, Feed = fake_feed.new_feed(), FakeRelay = fake_relay.new_relay()

test "a feed that died overnight is announced soon after the opening, and dated from then" {
  scene(() => {
    Feed.set_mood(:shut)
    watchdog = start_watchdog(hours: new_york_hours, at: new_york("15 09:00:02"))
    wait_until(new_york("15 09:29:59.999"))
    expect openings_and_closings(watchdog) == ["closed"]
    wait_until(new_york("15 09:30:00.001"))
    expect openings_and_closings(watchdog) == ["closed", "open"]
    wait_until(new_york("15 09:30:40"))
    Feed.set_mood(:healthy)
    wait(1m)
    expect subjects() == [alert, recovery]
    expect mail_times() == [new_york("15 09:30:17"), new_york("15 09:31:17")]
    expect mails()[0].body.contains("Down since: 2027-03-15 13:30:02 UTC")
    expect mails()[1].body
      .contains("length: 1m0s\nWithin open hours: 1m0s\nReconnect attempts: 6\n")
  })
}

test "a feed that only works in its hours gives no mail in three days" {
  set_time_limit(120s)
  by_night = each(Mood.shut, :asleep)
  scene(() => {
    Feed.set_mood(by_night)
    watchdog = start_watchdog(hours: new_york_hours, at: new_york("15 09:00:02"))
    for day in 15..=17 {
      wait_until(new_york("{day} 09:30:00"))
      Feed.set_mood(:healthy)
      wait_until(new_york("{day} 16:00:00"))
      Feed.set_mood(by_night)
    }

    wait_until(new_york("18 09:00:00"))
    expect subjects() == [] and openings_and_closings(watchdog).count(it => it == "open") == 3
  })
}

test "two heartbeats that are missed before the closing begin no outage" {
  scene(() => {
    _ = start_watchdog(hours: new_york_hours, at: new_york("15 09:00:02"))
    wait_until(new_york("15 15:59:50"))
    Feed.set_mood(:silent)
    wait_until(new_york("15 18:00:00"))
    Feed.set_mood(:healthy)
    wait(2m)
    expect subjects() == []
  })
}

test "three heartbeats missed before the closing begin an outage, whose mails go after it" {
  is_relay_down = each(false, true)
  scene(() => {
    _ = start_watchdog(hours: new_york_hours, at: new_york("15 09:00:02"))
    if is_relay_down { set_peer("relay", :down) }
    wait_until(new_york("15 15:59:45"))
    Feed.set_mood(:silent)
    wait_until(new_york("15 17:00:00"))
    if is_relay_down { set_peer("relay", :ok) }
    wait_until(new_york("15 18:00:00"))
    Feed.set_mood(:healthy)
    wait(1m)
    expect subjects() == [alert, recovery] and mail_times()[1] > new_york("15 18:00:00")
    expect mails()[1].body.contains("Within open hours: 13s\n")
    if is_relay_down {
      expect new_york("15 17:00:00") <= mail_times()[0] <= new_york("15 17:00:30")
    } else {
      expect mail_times()[0] == new_york("15 16:00:02")
    }
  })
}

test "an outage that spans a night and a restart has one alert, and counts its open hours" {
  scene(() => {
    watchdog = start_watchdog(hours: new_york_hours, at: new_york("15 09:00:02"))
    wait_until(new_york("15 15:50:00"))
    Feed.set_mood(:shut)
    wait_until(new_york("15 15:55:00"))
    watchdog.signal(:term)
    wait_until(new_york("16 03:00:02"))
    _ = start_watchdog("--hours hours")
    wait_until(new_york("16 09:30:00"))
    Feed.set_mood(:healthy)
    wait(10m)
    expect subjects() == [alert, recovery]
    expect mail_times() == [new_york("15 15:50:17"), new_york("16 09:30:17")]
    expect mails()[1].body.contains("Outage length: 17h40m0s\nWithin open hours: 10m0s\n")
  })
}

test "a recovery mail that has to wait keeps the open hours that it had when the outage ended" {
  scene(() => {
    watchdog = start_watchdog(hours: new_york_hours, at: new_york("15 10:00:02"))
    wait_until(new_york("15 10:01:00"))
    Feed.set_mood(:shut)
    wait(20s)
    set_peer("relay", :down)
    wait_until(new_york("15 10:01:30"))
    Feed.set_mood(:healthy)
    wait(1m)
    watchdog.signal(:term)
    write_file("hours", "{new_york_hours}closed 2027-03-15")
    set_peer("relay", :ok)
    wait(1s)
    _ = start_watchdog("--hours hours")
    wait(1m)
    expect mails()[1].body.contains("Outage length: 30s\nWithin open hours: 30s\n")
  })
}

test "connections are tried at 0, 2, 6, 14, 30 and 60 seconds after the opening" {
  scene(() => {
    Feed.set_mood(:shut)
    watchdog = start_watchdog(hours: new_york_hours, at: new_york("15 09:00:02"))
    wait_until(new_york("15 09:29:59.500"))
    var tries = List<Int>()
    for second in 0..=60 {
      before = watchdog.stderr().count("no session")
      wait(1s)
      for _ in before..watchdog.stderr().count("no session") { tries.push(second) }
    }

    expect tries == [0, 2, 6, 14, 30, 60]
  })
}

test "a login that's unanswered at the opening is given up for a new one" {
  scene(() => {
    Feed.set_mood(:asleep)
    watchdog = start_watchdog("--down-after 1", hours: new_york_hours, at: new_york("15 09:29:57"))
    wait_until(new_york("15 09:29:59"))
    Feed.set_mood(:healthy)
    wait_until(new_york("15 09:30:00.100"))
    expect watchdog.stderr().contains("logged in")
    wait(1m)
    expect subjects() == [] and Feed.login_numbers() == [2]
  })
}

test "a connection that hangs at the opening is given up for a new one" {
  scene(() => {
    far = host("far")
    _listener = far.run_function(() => net.listen("0.0.0.0", 7000))
    main_host().block_port(far, 7000)
    watchdog = start_watchdog(
      hours: new_york_hours,
      at: new_york("15 09:29:57"),
      feed: "{far.address()}:7000",
    )
    wait_until(new_york("15 09:29:59.900"))
    expect not watchdog.stderr().contains("no session")
    wait_until(new_york("15 09:30:09.900"))
    expect watchdog.stderr().count("no session") == 1
    expect watchdog.stderr().contains("the feed hadn't answered by its opening")

    // A connection has ten seconds.
    wait(200ms)
    expect watchdog.stderr().count("no session") == 2
  })
}

test "an opening gives up a session that has had no heartbeat answered, and no other" {
  (mood, early, logins) = each<(Mood, Duration, Int)>((:drowsy, 3s, 2), (:healthy, 58s, 1))
  scene(() => {
    Feed.set_mood(mood)
    _ = start_watchdog(hours: utc_hours, at: utc("09:30:00") - early)
    wait_until(utc("09:29:59.900"))
    expect Feed.login_numbers().size == 1
    feed_is(:healthy, 200ms)
    expect Feed.login_numbers().size == logins
    wait(2m)
    expect subjects() == [] and Feed.login_numbers().size == logins
  })
}

test "whatever the feed did before, a healthy opening pages nobody" (seconds_early: u8) {
  set_time_limit(120s)
  by_night = each(Mood.all)
  scene(() => {
    Feed.set_mood(by_night)
    _ = start_watchdog(hours: utc_hours, at: utc("09:29:59") - 1s * Int(seconds_early))
    wait_until(utc("09:29:59.900"))
    feed_is(:healthy, 1m)
    expect subjects() == []
  })
}

test "a closing and an opening that pass during a freeze are both logged" {
  scene(() => {
    watchdog = start_watchdog(hours: new_york_hours, at: new_york("15 15:59:02"))
    wait(10s)
    freeze(watchdog, 18h)
    wait(1m)
    expect openings_and_closings(watchdog) == ["closed", "open"] and subjects() == []
  })
}

test "a clock that's set is noticed between heartbeats" {
  scene(() => {
    watchdog = start_watchdog("--interval 1h", hours: new_york_hours, at: new_york("15 09:00:02"))
    wait(1s)
    move_clock(1h)
    wait(5s)
    expect openings_and_closings(watchdog) == ["closed", "open"]
    move_clock(-1h)
    wait(5s)
    expect openings_and_closings(watchdog) == ["closed", "open", "closed"]
  })
}
