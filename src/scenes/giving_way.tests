// What becomes of an old outage's mails once a later outage has begun.
import server/scenarios { DiskFault, HostProcess, becomes_true, set_disk_fault, set_peer, wait }
import ../fake_feed { Feed }
import ../fake_relay { FakeRelay, Reaction }
import ./helpers {
  alert, ann, begin_next_outage_40s_later, begin_outage, bo, end_outage,
  end_outage_with_ann_off_call, feed_is, hand_over, mail_times, mails, message_ids, quick_to_judge,
  recovery, scene, start_watchdog, subjects,
}

with scenarios, Feed = fake_feed.new_feed(), FakeRelay = fake_relay.new_relay()

test "a recovery mail that has been deferred is dropped as the next outage begins" {
  reaction = each<Reaction>(:close, :reply(450))
  scene(with_fake_relay: true, () => {
    watchdog = end_outage_with_ann_off_call(reaction)
    expect FakeRelay.inbox(bo) == ["alert 1", "recovery 1"]
    begin_next_outage_40s_later(watchdog)
    wait(1s)
    expect FakeRelay.inbox(bo) == ["alert 1", "recovery 1", "alert 2"]
    FakeRelay.answer_address(ann, 250)
    wait(5m)
    expect FakeRelay.inbox(ann) == ["alert 1"]
  })
}

test "however and whenever a recovery mail was deferred, the next alert goes at once" (
  seconds: u8,
) {
  set_time_limit(120s)
  reaction = each<Reaction>(:reply(450), :reply(421), :close, :silence)
  scene(with_fake_relay: true, () => {
    watchdog = start_watchdog(quick_to_judge)
    begin_outage(watchdog)
    hand_over([bo])
    FakeRelay.react_to(ann, reaction)
    end_outage(watchdog)
    expect becomes_true(61s, () => FakeRelay.inbox(bo) == ["recovery 1"])
    wait(1s * Int(seconds))
    begin_outage(watchdog)
    expect FakeRelay.inbox(bo) == ["recovery 1", "alert 2"]
    FakeRelay.answer_address(ann, 250)
    wait(2m)
    expect FakeRelay.inbox(ann) == ["alert 1"]
  })
}

test "a recovery mail that's waiting for the disk gives way to the next alert" {
  scene(() => {
    _ = start_watchdog()
    wait(1s)
    set_disk_fault(:full)
    feed_is(:silent, 30s)
    feed_is(:healthy, 1m)
    feed_is(:silent, 2m)
    expect subjects() == [alert, alert] and message_ids()[0] != message_ids()[1]
  })
}

// The alert itself waits 5 seconds for the disk too.
test "however long a recovery mail has waited for the disk, it gets 5 more seconds at most" (
  seconds: u8,
) {
  set_time_limit(120s)
  fault = each<DiskFault>(:full, :stalled("state"))
  is_mended = each(false, true)
  scene(with_fake_relay: true, () => {
    watchdog = start_watchdog(quick_to_judge)
    begin_outage(watchdog)
    set_disk_fault(fault)
    end_outage(watchdog)
    wait(1s * Int(seconds))
    if is_mended { set_disk_fault(:ok) }
    begin_outage(watchdog)
    wait(10s)
    inbox: List<Text> = if is_mended {
      ["alert 1", "recovery 1", "alert 2"]
    } else {
      ["alert 1", "alert 2"]
    }

    expect FakeRelay.inbox(ann) == inbox
    set_disk_fault(:ok)
    wait(2m)
    expect FakeRelay.inbox(ann) == inbox
  })
}

test "a newcomer keeps their alert when the others' recovery mail is dropped for the disk" {
  scene(with_fake_relay: true, () => {
    watchdog = start_watchdog()
    begin_outage(watchdog)
    FakeRelay.set_down(true)
    hand_over([bo])
    wait(70s)
    end_outage(watchdog)
    set_disk_fault(:full)
    wait(1m)
    begin_outage(watchdog)
    FakeRelay.set_down(false)
    wait(2m)
    expect FakeRelay.inbox(ann) == ["alert 1"] and FakeRelay.inbox(bo) == ["alert 1", "alert 2"]
    expect watchdog.stderr().count("dropped the recovery mail, since the state can't be saved") == 2
  })
}

test "five earlier outages' recovery mails only give way to the alerts if the disk is failing" {
  is_disk_full = each(false, true)
  scene(() => {
    watchdog = start_watchdog()
    set_peer("relay", :down)
    for _ in 0..5 {
      begin_outage(watchdog)
      end_outage(watchdog)
    }

    begin_outage(watchdog)
    if is_disk_full { set_disk_fault(:full) }
    set_peer("relay", :ok)
    expect becomes_true(1m, () => mails().size > 0)
    wait(5m)
    alerts = mails().filter(mail => mail.header("subject") == alert)
    expect alerts.size == 6
      and alerts.map(mail => mail.body.cut_text("since").1 else "").is_sorted()
    expect subjects()
      == List.filled_by(
        if is_disk_full { 6 } else { 11 },
        index => if is_disk_full or index % 2 == 0 { alert } else { recovery },
      )
    expect mail_times()[mails().size - 1] - mail_times()[0] < 1m
  })
}

// The relay answers the next try as it would now, but only once `meanwhile` is over.
fn during_next_try(meanwhile: fn()) {
  held = FakeRelay.held_replies()
  FakeRelay.hold_replies(true)
  expect becomes_true(1m, () => FakeRelay.held_replies() > held)
  meanwhile()
  FakeRelay.hold_replies(false)
}

test "those who got the alert get the recovery mail, though someone else's alert gives way" {
  scene(with_fake_relay: true, () => {
    hand_over([ann, bo])
    FakeRelay.answer_address(bo, 450)
    watchdog = start_watchdog(quick_to_judge)
    begin_outage(watchdog)
    during_next_try(() => {
      end_outage(watchdog)
      begin_outage(watchdog)
      FakeRelay.answer_address(bo, 250)
    })

    wait(2m)
    expect FakeRelay.inbox(ann) == ["alert 1", "recovery 1", "alert 2"]
    expect FakeRelay.inbox(bo) == ["alert 2"]
  })
}

test "a deferred person whose alert is accepted gets the recovery mail, though another outage began" {
  scene(with_fake_relay: true, () => {
    hand_over([ann, bo])
    FakeRelay.answer_address(bo, 450)
    watchdog = start_watchdog(quick_to_judge)
    begin_outage(watchdog)
    end_outage(watchdog)
    wait(1m)
    expect FakeRelay.inbox(ann) == ["alert 1", "recovery 1"] and FakeRelay.inbox(bo) == []
    FakeRelay.answer_address(bo, 250)
    during_next_try(() => begin_outage(watchdog))
    wait(2m)
    for person in [ann, bo] {
      expect FakeRelay.inbox(person) == ["alert 1", "recovery 1", "alert 2"]
    }
  })
}

test "a newcomer whose alert has been deferred gets no more tries ahead of the next alert" {
  scene(with_fake_relay: true, () => {
    watchdog = start_watchdog()
    begin_outage(watchdog)
    FakeRelay.answer_address(bo, 450)
    hand_over([bo])
    wait(70s)
    FakeRelay.set_down(true)
    end_outage(watchdog)
    begin_outage(watchdog)
    FakeRelay.answer_address(bo, 250)
    FakeRelay.set_down(false)
    wait(5m)
    expect FakeRelay.inbox(ann) == ["alert 1", "recovery 1"] and FakeRelay.inbox(bo) == ["alert 2"]
  })
}

// Returns the watchdog, during the third outage.
fn refuse_first_of_three_alerts() -> HostProcess {
  FakeRelay.answer_first_alert(:refuse)
  watchdog = start_watchdog(quick_to_judge)
  begin_outage(watchdog)
  wait(1m)
  end_outage(watchdog)
  begin_outage(watchdog)
  expect FakeRelay.inbox(ann) == ["alert 2"]
  end_outage(watchdog)
  expect FakeRelay.inbox(ann) == ["alert 2", "recovery 2"]

  watchdog.signal(each(:term, :kill))
  wait(1s)
  restarted = start_watchdog(quick_to_judge)
  begin_outage(restarted)
  expect FakeRelay.inbox(ann) == ["alert 2", "recovery 2", "alert 3"]
  tries = FakeRelay.first_alert_tries().size
  wait(1m)
  expect FakeRelay.first_alert_tries().size > tries
  restarted
}

test "a refused alert holds up no later mail, and has no recovery mail during another outage" {
  scene(with_fake_relay: true, () => {
    watchdog = refuse_first_of_three_alerts()
    FakeRelay.answer_first_alert(:accept)
    wait(10m)
    expect FakeRelay.inbox(ann)[3..] == ["alert 1"]
    end_outage(watchdog)
    wait(10m)
    expect FakeRelay.inbox(ann)[3..] == ["alert 1", "recovery 3"]
  })
}

test "a refused alert that gets through while the feed is up is followed by its recovery mail" {
  scene(with_fake_relay: true, () => {
    end_outage(refuse_first_of_three_alerts())
    FakeRelay.answer_first_alert(:accept)
    wait(10m)
    expect FakeRelay.inbox(ann)[3..] == ["recovery 3", "alert 1", "recovery 1"]
  })
}

// The fake relay checks each Message-ID.
test "an unconfirmed alert doesn't hold up the next, and is repeated later" {
  scene(with_fake_relay: true, () => {
    FakeRelay.answer_first_alert(:hang_up)
    watchdog = start_watchdog(quick_to_judge)
    begin_outage(watchdog)
    end_outage(watchdog)
    expect FakeRelay.inbox(ann) == ["alert 1"]
    expect becomes_true(1m, () => FakeRelay.inbox(ann) == ["alert 1", "alert 1"])
    FakeRelay.answer_first_alert(:accept)
    begin_outage(watchdog)
    expect FakeRelay.inbox(ann)[2..] == ["alert 2"]
    wait(10m)
    expect FakeRelay.inbox(ann)[2..] == ["alert 2", "alert 1"]
  })
}
