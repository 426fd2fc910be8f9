// Which mails someone gets who comes on call, and how soon.
import server/scenarios { set_disk_fault, set_peer, wait }
import ../fake_feed { Feed }
import ../fake_relay { FakeRelay }
import ./helpers {
  alert, ann, begin_outage, bo, cy, di, end_outage, expect_inboxes, feed_is, hand_over, mail_times,
  mails, message_ids, recovery, scene, start_watchdog, subjects, utc, utc_hours, wait_until,
}

with scenarios, Feed = fake_feed.new_feed(), FakeRelay = fake_relay.new_relay()

fn begin_morning_outage() {
  wait_until(utc("10:00:00"))
  Feed.set_mood(:shut)
}

fn end_morning_outage() {
  wait_until(utc("11:00:00"))
  feed_is(:healthy, 5m)
}

fn expect_same_alert_as_ann(person: Str) {
  expect subjects(person) == [alert] and message_ids(person) == message_ids()
  expect mails(person)[0].body == mails()[0].body
}

fn expect_both_mails(people: [Str]) {
  for person in people {
    expect subjects(person) == [alert, recovery] and message_ids(person) == message_ids()
  }
}

test "whoever comes on call during an outage gets the same alert, and then the recovery mail" {
  scene(() => {
    watchdog = start_watchdog(at: utc("09:00:02"))
    begin_morning_outage()
    wait_until(utc("10:30:00"))
    expect mail_times() == [utc("10:00:17")]
    expect mails()[0].body.contains("Down since: 2027-03-15 10:00:02 UTC")
    hand_over([bo])
    wait_until(utc("10:31:10"))
    expect_same_alert_as_ann(bo)
    expect watchdog.stderr().count(`sent the alert to "bo@ops.test"`) == 1
    end_morning_outage()
    expect_both_mails([ann, bo])
  })
}

test "each handover in an outage is mailed" {
  scene(() => {
    _ = start_watchdog(at: utc("09:00:02"))
    begin_morning_outage()
    wait_until(utc("10:30:00"))
    hand_over([bo, cy])
    wait_until(utc("10:31:10"))
    for person in [bo, cy] { expect_same_alert_as_ann(person) }
    wait_until(utc("10:45:00"))
    hand_over([di])
    wait_until(utc("10:46:10"))
    expect_same_alert_as_ann(di)
    end_morning_outage()
    expect_both_mails([ann, bo, cy, di])
  })
}

test "a handover while the watchdog was stopped is mailed once it has started" {
  scene(() => {
    watchdog = start_watchdog(at: utc("09:00:02"))
    begin_morning_outage()
    wait_until(utc("10:20:00"))
    watchdog.signal(:term)
    hand_over([bo])
    wait_until(utc("10:30:02"))
    _ = start_watchdog()
    wait_until(utc("10:31:12"))
    expect_same_alert_as_ann(bo)
    expect mails(bo)[0].body.contains("Down since: 2027-03-15 10:00:02 UTC")
    end_morning_outage()
    expect_both_mails([ann, bo])
  })
}

test "a handover's alert waits while the relay is down" {
  scene(() => {
    _ = start_watchdog(at: utc("09:00:02"))
    begin_morning_outage()
    wait_until(utc("10:20:00"))
    set_peer("relay", :down)
    wait_until(utc("10:30:00"))
    hand_over([bo])
    wait_until(utc("10:40:00"))
    set_peer("relay", :ok)
    wait_until(utc("10:41:10"))
    expect_same_alert_as_ann(bo)
    end_morning_outage()
    expect_both_mails([ann, bo])
  })
}

test "a newcomer who is refused for good is logged, and isn't tried again until a restart" {
  scene(with_fake_relay: true, () => {
    watchdog = start_watchdog(at: utc("09:00:02"))
    begin_morning_outage()
    wait_until(utc("10:30:00"))
    FakeRelay.answer_address(cy, 550)
    hand_over([bo, cy])
    wait_until(utc("10:31:10"))
    expect FakeRelay.inbox(bo) == ["alert 1"]
    wait_until(utc("10:50:00"))
    expect watchdog.stderr().count(`the relay refused "cy@ops.test": 550`) == 1

    watchdog.signal(:term)
    FakeRelay.answer_address(cy, 250)
    wait(1s)
    _ = start_watchdog()
    end_morning_outage()
    for person in [ann, bo, cy] { expect FakeRelay.inbox(person) == ["alert 1", "recovery 1"] }
  })
}

test "a handover is mailed while the feed is closed" {
  set_time_limit(120s)
  scene(() => {
    _ = start_watchdog(hours: utc_hours, at: utc("09:00:02"))
    wait_until(utc("15:50:00"))
    Feed.set_mood(:shut)
    wait_until(utc("07:00:00") + 24h)
    hand_over([bo])
    wait(70s)
    expect_same_alert_as_ann(bo)
    wait_until(utc("09:30:00") + 24h)
    feed_is(:healthy, 5m)
    expect_both_mails([ann, bo])
    expect mail_times() == [utc("15:50:17"), utc("09:30:17") + 24h]
    expect mails(bo)[1].body.contains("Within open hours: 10m0s\n")
  })
}

// The file is read as the alert is taken, and is changed just after that.
test "the time that the relay takes over one mail doesn't put off noticing a handover" {
  scene(() => {
    _ = start_watchdog()
    set_peer("relay", :slow(30s))
    feed_is(:silent, 21s)
    hand_over([bo])
    set_peer("relay", :ok)
    wait(70s)
    expect_same_alert_as_ann(bo)
  })
}

test "a restart doesn't put off noticing a handover" {
  scene(() => {
    watchdog = start_watchdog()
    feed_is(:silent, 21s)
    hand_over([bo])
    wait(50s)
    watchdog.signal(:term)
    wait(1s)
    _ = start_watchdog()
    wait(19s)
    expect_same_alert_as_ann(bo)
  })
}

test "a handover is noticed in time, though the on-call file hung before it" {
  hangs_before_outage = each(false, true)
  scene(() => {
    _ = start_watchdog()
    wait(1s)
    if not hangs_before_outage { feed_is(:silent, 30s) }
    set_disk_fault(:stalled("on-call"))
    wait(2m)
    feed_is(:silent, each(5m, 5m + 20s, 5m + 40s))
    set_disk_fault(:ok)
    hand_over([bo])
    wait(70s)
    expect_same_alert_as_ann(bo)
  })
}

test "a handover while there's no outage sends nothing" {
  scene(() => {
    _ = start_watchdog(at: utc("09:00:02"))
    wait_until(utc("10:30:00"))
    hand_over([bo])
    wait_until(utc("12:00:00"))
    feed_is(:shut, 5m)
    expect subjects() == [] and subjects(bo) == [alert] and mail_times(bo) == [utc("12:00:17")]
  })
}

test "a recovery mail that had to wait also goes to whoever is on call by then" {
  scene(() => {
    _ = start_watchdog()
    feed_is(:silent, 30s)
    set_disk_fault(:full)
    feed_is(:healthy, 5m)
    hand_over([bo])
    wait(5m)
    set_disk_fault(:ok)
    wait(2m)
    expect subjects() == [alert, recovery] and subjects(bo) == [recovery]
  })
}

test "a refused address whose capitals are mended only gets the alert after a restart" {
  misspelled = "Bo@ops.test"
  scene(with_fake_relay: true, () => {
    FakeRelay.answer_address(misspelled, 550)
    hand_over([ann, misspelled])
    watchdog = start_watchdog()
    begin_outage(watchdog)
    hand_over([ann, bo])
    wait(80s)
    expect FakeRelay.inbox(ann) == ["alert 1"] and FakeRelay.inbox(bo) == []
    watchdog.signal(:term)
    expect watchdog.wait_for_exit(1s) == 0
    restarted = start_watchdog()
    wait(70s)
    expect_inboxes([ann, bo], ["alert 1"])
    end_outage(restarted)
    wait(5m)
    expect_inboxes([ann, bo], ["alert 1", "recovery 1"])
    expect FakeRelay.inbox(misspelled) == []
  })
}
