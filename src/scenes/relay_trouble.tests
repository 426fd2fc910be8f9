// A relay that's down, slow or untrusted, or that turns down every mail.
import server/scenarios {
  count_writes_containing, run_command, set_certificate_problem, set_peer, start_command, wait,
}
import ../fake_feed { Feed }
import ../fake_relay { FakeRelay, Refusal }
import ./helpers {
  alert, ann, arguments, begin_next_outage_40s_later, begin_outage, bo, end_outage, expect_inboxes,
  feed_is, hand_over, quick_to_judge, recovery, scene, start_watchdog, subjects,
}

with scenarios, Feed = fake_feed.new_feed(), FakeRelay = fake_relay.new_relay()

test "the relay's password goes over TLS, and never to the log or the disk" {
  scene(() => {
    watchdog = start_command("RELAY_PASSWORD=hunter2 {arguments("--relay-user ops")}")
    feed_is(:silent, 30s)
    expect subjects() == [alert]
    expect not watchdog.stderr().contains("hunter2") and count_writes_containing("hunter2") == 0

    expect run_command(arguments("--relay-user ops --relay-tls off")).exit_code == 2
    expect run_command(arguments("--relay-user ops")).stderr.contains("needs RELAY_PASSWORD")
  })
}

test "the alert waits while the relay's certificate isn't trusted" {
  scene(() => {
    watchdog = start_watchdog()
    set_certificate_problem("relay", :wrong_host)
    feed_is(:silent, 30s)
    expect subjects() == [] and watchdog.stderr().contains("TLS failed")
    set_certificate_problem("relay", none)
    wait(1m)
    expect subjects() == [alert]
  })
}

test "mails wait for the relay, even across a restart, and the heartbeats don't" {
  scene(() => {
    watchdog = start_watchdog()
    set_peer("relay", :down)
    feed_is(:silent, 30s)
    feed_is(:healthy, 2m)
    expect watchdog.stderr().count("up since") == 1
    watchdog.signal(:term)
    expect watchdog.wait_for_exit(1s) == 0

    set_peer("relay", :ok)
    _ = start_watchdog()
    wait(1m)
    expect subjects() == [alert, recovery]
  })
}

test "the heartbeats go on while the relay is slow to answer" {
  scene(() => {
    watchdog = start_watchdog()
    set_peer("relay", :slow(5m))
    feed_is(:dropping, 30s)
    feed_is(:healthy, 2m)
    log = watchdog.stderr()
    expect log.count("down since") == 1 and log.count("up since") == 1
    expect not log.contains("sent the alert")
  })
}

test "a relay that's slow over each of many addresses gets the recovery mail and the next alert" {
  shifts = [1, 2, 3].map(shift => [1, 2, 3].map(seat => "shift{shift}.{seat}@ops.test"))
  everyone = shifts.flat_map(shift => shift)
  scene(with_fake_relay: true, () => {
    for person in everyone { FakeRelay.react_to(person, :accept_after(7s)) }
    hand_over([shifts[0].join("\n")])
    watchdog = start_watchdog()
    begin_outage(watchdog)
    for shift in shifts {
      hand_over([shift.join("\n")])
      wait(2m)
    }

    end_outage(watchdog)
    begin_next_outage_40s_later(watchdog)
    wait(29s)
    for person in everyone { expect FakeRelay.inbox(person) == ["alert 1", "recovery 1"] }
    wait(20s)
    for person in shifts[2] { expect FakeRelay.inbox(person)[2..] == ["alert 2"] }
  })
}

test "the mails that waited for a relay that refused everything go in order" {
  scene(with_fake_relay: true, () => {
    FakeRelay.answer_address(ann, 550)
    watchdog = start_watchdog(quick_to_judge)
    for _ in 0..2 {
      begin_outage(watchdog)
      end_outage(watchdog)
    }

    wait(each(700ms, 10m))
    FakeRelay.answer_address(ann, 250)
    wait(31s)
    expect FakeRelay.inbox(ann) == ["alert 1", "recovery 1", "alert 2", "recovery 2"]
  })
}

test "the mails that waited for a relay that hung up on every one go in order" {
  scene(with_fake_relay: true, () => {
    watchdog = start_watchdog()
    begin_outage(watchdog)
    FakeRelay.react_to(ann, :accept_and_close_at_data)
    end_outage(watchdog)
    begin_outage(watchdog)
    FakeRelay.answer_address(ann, 250)
    wait(31s)
    expect FakeRelay.inbox(ann) == ["alert 1", "recovery 1", "alert 2"]
  })
}

test "a newcomer, or someone who was deferred, stays owed an alert whose mail is refused" {
  was_deferred = each(false, true)
  refusal = Refusal { code: 554, is_after_text: each(false, true) }
  scene(with_fake_relay: true, () => {
    FakeRelay.answer_address(bo, 450)
    hand_over(if was_deferred { [ann, bo][..] } else { [ann][..] })
    watchdog = start_watchdog()
    begin_outage(watchdog)
    logged = watchdog.stderr().count(bo)
    FakeRelay.answer_address(bo, 250)
    FakeRelay.refuse_mails(refusal)
    hand_over([bo])
    wait(70s)
    expect FakeRelay.inbox(bo) == [] and watchdog.stderr().count(bo) > logged
    FakeRelay.refuse_mails(none)
    wait(35s)
    expect_inboxes([ann, bo], ["alert 1"])
    end_outage(watchdog)
    expect_inboxes([ann, bo], ["alert 1", "recovery 1"])
  })
}

test "a recovery mail that's refused isn't tried again" {
  scene(with_fake_relay: true, () => {
    watchdog = start_watchdog()
    begin_outage(watchdog)
    FakeRelay.refuse_mails(Refusal { code: 554, is_after_text: each(false, true) })
    end_outage(watchdog)
    FakeRelay.refuse_mails(none)
    wait(5m)
    expect FakeRelay.inbox(ann) == ["alert 1"]
  })
}
