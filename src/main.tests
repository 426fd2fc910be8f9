// These tests run the real main on a simulated machine, beside a fake feed.
import server/scenarios {
  CommandResult, DiskFault, HostProcess, becomes_true, count_writes_containing, run_command,
  set_certificate_problem, set_disk_fault, set_peer, start_command, wait,
}
import ./fake_feed { Feed }
import ./fake_relay { FakeRelay, Reaction, Refusal }
import ./scenes/helpers {
  alert, ann, arguments, begin_next_outage_40s_later, begin_outage, bo, cy, end_outage,
  end_outage_with_ann_off_call, expect_inboxes, feed_is, hand_over, mail_times, mails, message_ids,
  quick_to_judge, recovery, scene, start_watchdog, subjects,
}

with scenarios, Feed = fake_feed.new_feed(), FakeRelay = fake_relay.new_relay()

test "a wrong option is refused" {
  scene(() => {
    wrong = each("--down-after 0", "--up-after 0", "--interval 0s", "--max-backoff 0s")
    expect run_command(arguments(wrong)).exit_code == 2
  })
}

test "a required option that's left out is named" {
  option = each("--feed", "--user", "--on-call", "--from", "--relay", "--state")
  scene(() => {
    all_options = arguments()
    words = all_options.words().list()
    at = words.find(option) else panic("every required option is given")
    expect run_command("{words[..at].join(" ")} {words[at + 2..].join(" ")}")
      == CommandResult { exit_code: 2, stderr: "feedwatch: {option} is needed (see --help)\n" }
  })
}

test "mails wait for the relay, even across a restart, and the heartbeats don't" {
  scene(() => {
    watchdog = start_watchdog()
    set_peer("relay", :down)
    feed_is(:silent, 30s)
    feed_is(:healthy, 2m)
    expect watchdog.stderr().count("up since") == 1
    watchdog.signal(:term)
    expect watchdog.wait_for_exit(1s) == 0

    set_peer("relay", :ok)
    _ = start_watchdog()
    wait(1m)
    expect subjects() == [alert, recovery]
  })
}

test "the heartbeats go on while the relay is slow to answer" {
  scene(() => {
    watchdog = start_watchdog()
    set_peer("relay", :slow(5m))
    feed_is(:dropping, 30s)
    feed_is(:healthy, 2m)
    log = watchdog.stderr()
    expect log.count("down since") == 1 and log.count("up since") == 1
    expect not log.contains("sent the alert")
  })
}

test "a recovery mail that's waiting for the disk gives way to the next alert" {
  scene(() => {
    _ = start_watchdog()
    wait(1s)
    set_disk_fault(:full)
    feed_is(:silent, 30s)
    feed_is(:healthy, 1m)
    feed_is(:silent, 2m)
    expect subjects() == [alert, alert] and message_ids()[0] != message_ids()[1]
  })
}

test "the relay's password goes over TLS, and never to the log or the disk" {
  scene(() => {
    watchdog = start_command("RELAY_PASSWORD=hunter2 {arguments("--relay-user ops")}")
    feed_is(:silent, 30s)
    expect subjects() == [alert]
    expect not watchdog.stderr().contains("hunter2") and count_writes_containing("hunter2") == 0

    expect run_command(arguments("--relay-user ops --relay-tls off")).exit_code == 2
    expect run_command(arguments("--relay-user ops")).stderr.contains("needs RELAY_PASSWORD")
  })
}

test "the alert waits while the relay's certificate isn't trusted" {
  scene(() => {
    watchdog = start_watchdog()
    set_certificate_problem("relay", :wrong_host)
    feed_is(:silent, 30s)
    expect subjects() == [] and watchdog.stderr().contains("TLS failed")
    set_certificate_problem("relay", none)
    wait(1m)
    expect subjects() == [alert]
  })
}

// The relay answers the next try as it would now, but only once `meanwhile` is over.
fn during_next_try(meanwhile: fn()) {
  held = FakeRelay.held_replies()
  FakeRelay.hold_replies(true)
  expect becomes_true(1m, () => FakeRelay.held_replies() > held)
  meanwhile()
  FakeRelay.hold_replies(false)
}

test "those who got the alert get the recovery mail, though someone else's alert gives way" {
  scene(with_fake_relay: true, () => {
    hand_over([ann, bo])
    FakeRelay.answer_address(bo, 450)
    watchdog = start_watchdog(quick_to_judge)
    begin_outage(watchdog)
    during_next_try(() => {
      end_outage(watchdog)
      begin_outage(watchdog)
      FakeRelay.answer_address(bo, 250)
    })

    wait(2m)
    expect FakeRelay.inbox(ann) == ["alert 1", "recovery 1", "alert 2"]
    expect FakeRelay.inbox(bo) == ["alert 2"]
  })
}

test "a deferred person whose alert is accepted gets the recovery mail, though another outage began" {
  scene(with_fake_relay: true, () => {
    hand_over([ann, bo])
    FakeRelay.answer_address(bo, 450)
    watchdog = start_watchdog(quick_to_judge)
    begin_outage(watchdog)
    end_outage(watchdog)
    wait(1m)
    expect FakeRelay.inbox(ann) == ["alert 1", "recovery 1"] and FakeRelay.inbox(bo) == []
    FakeRelay.answer_address(bo, 250)
    during_next_try(() => begin_outage(watchdog))
    wait(2m)
    for person in [ann, bo] {
      expect FakeRelay.inbox(person) == ["alert 1", "recovery 1", "alert 2"]
    }
  })
}

// Returns the watchdog, during the third outage.
fn refuse_first_of_three_alerts() -> HostProcess {
  FakeRelay.answer_first_alert(:refuse)
  watchdog = start_watchdog(quick_to_judge)
  begin_outage(watchdog)
  wait(1m)
  end_outage(watchdog)
  begin_outage(watchdog)
  expect FakeRelay.inbox(ann) == ["alert 2"]
  end_outage(watchdog)
  expect FakeRelay.inbox(ann) == ["alert 2", "recovery 2"]

  watchdog.signal(each(:term, :kill))
  wait(1s)
  restarted = start_watchdog(quick_to_judge)
  begin_outage(restarted)
  expect FakeRelay.inbox(ann) == ["alert 2", "recovery 2", "alert 3"]
  tries = FakeRelay.first_alert_tries().size
  wait(1m)
  expect FakeRelay.first_alert_tries().size > tries
  restarted
}

test "a refused alert holds up no later mail, and has no recovery mail during another outage" {
  scene(with_fake_relay: true, () => {
    watchdog = refuse_first_of_three_alerts()
    FakeRelay.answer_first_alert(:accept)
    wait(10m)
    expect FakeRelay.inbox(ann)[3..] == ["alert 1"]
    end_outage(watchdog)
    wait(10m)
    expect FakeRelay.inbox(ann)[3..] == ["alert 1", "recovery 3"]
  })
}

test "a refused alert that gets through while the feed is up is followed by its recovery mail" {
  scene(with_fake_relay: true, () => {
    end_outage(refuse_first_of_three_alerts())
    FakeRelay.answer_first_alert(:accept)
    wait(10m)
    expect FakeRelay.inbox(ann)[3..] == ["recovery 3", "alert 1", "recovery 1"]
  })
}

// The fake relay checks each Message-ID.
test "an unconfirmed alert doesn't hold up the next, and is repeated later" {
  scene(with_fake_relay: true, () => {
    FakeRelay.answer_first_alert(:hang_up)
    watchdog = start_watchdog(quick_to_judge)
    begin_outage(watchdog)
    end_outage(watchdog)
    expect FakeRelay.inbox(ann) == ["alert 1"]
    expect becomes_true(1m, () => FakeRelay.inbox(ann) == ["alert 1", "alert 1"])
    FakeRelay.answer_first_alert(:accept)
    begin_outage(watchdog)
    expect FakeRelay.inbox(ann)[2..] == ["alert 2"]
    wait(10m)
    expect FakeRelay.inbox(ann)[2..] == ["alert 2", "alert 1"]
  })
}

test "the mails that waited for a relay that refused everything go in order" {
  scene(with_fake_relay: true, () => {
    FakeRelay.answer_address(ann, 550)
    watchdog = start_watchdog(quick_to_judge)
    for _ in 0..2 {
      begin_outage(watchdog)
      end_outage(watchdog)
    }

    wait(each(700ms, 10m))
    FakeRelay.answer_address(ann, 250)
    wait(31s)
    expect FakeRelay.inbox(ann) == ["alert 1", "recovery 1", "alert 2", "recovery 2"]
  })
}

// The fake relay checks each Message-ID.
test "an address at which the relay breaks off is deferred, and the others get the alert" {
  (reaction, in_time) = each<(Reaction, Duration)>((:close, 4s), (:reply(421), 4s), (:silence, 69s))
  scene(with_fake_relay: true, () => {
    FakeRelay.react_to(bo, reaction)
    hand_over([ann, bo, cy])
    watchdog = start_watchdog()
    begin_outage(watchdog)
    wait(in_time)
    expect_inboxes([ann, cy], ["alert 1"])
    expect FakeRelay.inbox(bo) == [] and watchdog.stderr().contains(bo)
    wait(2m)
    FakeRelay.answer_address(bo, 250)
    wait(90s)
    expect_inboxes([ann, bo, cy], ["alert 1"])
    end_outage(watchdog)
    wait(5m)
    expect_inboxes([ann, bo, cy], ["alert 1", "recovery 1"])
  })
}

test "a newcomer at whose address the relay breaks off doesn't keep the alert from the next" {
  scene(with_fake_relay: true, () => {
    FakeRelay.answer_address(bo, 421)
    watchdog = start_watchdog()
    begin_outage(watchdog)
    hand_over([bo])
    wait(70s)
    hand_over([cy])
    wait(70s)
    expect FakeRelay.inbox(cy) == ["alert 1"]
    end_outage(watchdog)
    wait(5m)
    expect_inboxes([ann, cy], ["alert 1", "recovery 1"])
    expect FakeRelay.inbox(bo) == []
  })
}

test "an address at which the relay hangs up stops neither a recovery mail nor the next alert" {
  scene(with_fake_relay: true, () => {
    watchdog = end_outage_with_ann_off_call(:close)
    wait(4s)
    expect FakeRelay.inbox(bo) == ["alert 1", "recovery 1"]
    watchdog.signal(:term)
    wait(1s)
    begin_outage(start_watchdog())
    wait(1m)
    expect FakeRelay.inbox(bo) == ["alert 1", "recovery 1", "alert 2"]
  })
}

test "a relay that's slow over each of many addresses gets the recovery mail and the next alert" {
  shifts = [1, 2, 3].map(shift => [1, 2, 3].map(seat => "shift{shift}.{seat}@ops.test"))
  everyone = shifts.flat_map(shift => shift)
  scene(with_fake_relay: true, () => {
    for person in everyone { FakeRelay.react_to(person, :accept_after(7s)) }
    hand_over([shifts[0].join("\n")])
    watchdog = start_watchdog()
    begin_outage(watchdog)
    for shift in shifts {
      hand_over([shift.join("\n")])
      wait(2m)
    }

    end_outage(watchdog)
    begin_next_outage_40s_later(watchdog)
    wait(29s)
    for person in everyone { expect FakeRelay.inbox(person) == ["alert 1", "recovery 1"] }
    wait(20s)
    for person in shifts[2] { expect FakeRelay.inbox(person)[2..] == ["alert 2"] }
  })
}

test "a newcomer, or someone who was deferred, stays owed an alert whose mail is refused" {
  was_deferred = each(false, true)
  refusal = Refusal { code: 554, is_after_text: each(false, true) }
  scene(with_fake_relay: true, () => {
    FakeRelay.answer_address(bo, 450)
    hand_over(if was_deferred { [ann, bo][..] } else { [ann][..] })
    watchdog = start_watchdog()
    begin_outage(watchdog)
    logged = watchdog.stderr().count(bo)
    FakeRelay.answer_address(bo, 250)
    FakeRelay.refuse_mails(refusal)
    hand_over([bo])
    wait(70s)
    expect FakeRelay.inbox(bo) == [] and watchdog.stderr().count(bo) > logged
    FakeRelay.refuse_mails(none)
    wait(35s)
    expect_inboxes([ann, bo], ["alert 1"])
    end_outage(watchdog)
    expect_inboxes([ann, bo], ["alert 1", "recovery 1"])
  })
}

test "a recovery mail that's refused isn't tried again" {
  scene(with_fake_relay: true, () => {
    watchdog = start_watchdog()
    begin_outage(watchdog)
    FakeRelay.refuse_mails(Refusal { code: 554, is_after_text: each(false, true) })
    end_outage(watchdog)
    FakeRelay.refuse_mails(none)
    wait(5m)
    expect FakeRelay.inbox(ann) == ["alert 1"]
  })
}

test "a recovery mail that has been deferred is dropped as the next outage begins" {
  reaction = each<Reaction>(:close, :reply(450))
  scene(with_fake_relay: true, () => {
    watchdog = end_outage_with_ann_off_call(reaction)
    expect FakeRelay.inbox(bo) == ["alert 1", "recovery 1"]
    begin_next_outage_40s_later(watchdog)
    wait(1s)
    expect FakeRelay.inbox(bo) == ["alert 1", "recovery 1", "alert 2"]
    FakeRelay.answer_address(ann, 250)
    wait(5m)
    expect FakeRelay.inbox(ann) == ["alert 1"]
  })
}

test "five earlier outages' recovery mails only give way to the alerts if the disk is failing" {
  is_disk_full = each(false, true)
  scene(() => {
    watchdog = start_watchdog()
    set_peer("relay", :down)
    for _ in 0..5 {
      begin_outage(watchdog)
      end_outage(watchdog)
    }

    begin_outage(watchdog)
    if is_disk_full { set_disk_fault(:full) }
    set_peer("relay", :ok)
    expect becomes_true(1m, () => mails().size > 0)
    wait(5m)
    alerts = mails().filter(mail => mail.header("subject") == alert)
    expect alerts.size == 6
      and alerts.map(mail => mail.body.cut_text("since").1 else "").is_sorted()
    expect subjects()
      == List.filled_by(
        if is_disk_full { 6 } else { 11 },
        index => if is_disk_full or index % 2 == 0 { alert } else { recovery },
      )
    expect mail_times()[mails().size - 1] - mail_times()[0] < 1m
  })
}

test "however and whenever a recovery mail was deferred, the next alert goes at once" (
  seconds: u8,
) {
  set_time_limit(120s)
  reaction = each<Reaction>(:reply(450), :reply(421), :close, :silence)
  scene(with_fake_relay: true, () => {
    watchdog = start_watchdog(quick_to_judge)
    begin_outage(watchdog)
    hand_over([bo])
    FakeRelay.react_to(ann, reaction)
    end_outage(watchdog)
    expect becomes_true(61s, () => FakeRelay.inbox(bo) == ["recovery 1"])
    wait(1s * Int(seconds))
    begin_outage(watchdog)
    expect FakeRelay.inbox(bo) == ["recovery 1", "alert 2"]
    FakeRelay.answer_address(ann, 250)
    wait(2m)
    expect FakeRelay.inbox(ann) == ["alert 1"]
  })
}

// The alert itself waits 5 seconds for the disk too.
test "however long a recovery mail has waited for the disk, it gets 5 more seconds at most" (
  seconds: u8,
) {
  set_time_limit(120s)
  fault = each<DiskFault>(:full, :stalled("state"))
  is_mended = each(false, true)
  scene(with_fake_relay: true, () => {
    watchdog = start_watchdog(quick_to_judge)
    begin_outage(watchdog)
    set_disk_fault(fault)
    end_outage(watchdog)
    wait(1s * Int(seconds))
    if is_mended { set_disk_fault(:ok) }
    begin_outage(watchdog)
    wait(10s)
    inbox: List<Text> = if is_mended {
      ["alert 1", "recovery 1", "alert 2"]
    } else {
      ["alert 1", "alert 2"]
    }

    expect FakeRelay.inbox(ann) == inbox
    set_disk_fault(:ok)
    wait(2m)
    expect FakeRelay.inbox(ann) == inbox
  })
}

test "a relay that hangs up on a whole mail over someone who is off call keeps none from the rest" {
  scene(with_fake_relay: true, () => {
    watchdog = end_outage_with_ann_off_call(:accept_and_close_at_data)
    begin_outage(watchdog)
    expect FakeRelay.inbox(bo) == ["alert 1", "recovery 1", "alert 2"]
  })
}

test "the mails that waited for a relay that hung up on every one go in order" {
  scene(with_fake_relay: true, () => {
    watchdog = start_watchdog()
    begin_outage(watchdog)
    FakeRelay.react_to(ann, :accept_and_close_at_data)
    end_outage(watchdog)
    begin_outage(watchdog)
    FakeRelay.answer_address(ann, 250)
    wait(31s)
    expect FakeRelay.inbox(ann) == ["alert 1", "recovery 1", "alert 2"]
  })
}

table AddressTrouble | reaction: Reaction {
  accepted           | :reply(250)
  deferred           | :reply(450)
  refused            | :reply(550)
  closing            | :reply(421)
  refused_and_closed | :reply_and_close(550)
  closed             | :close
  silent             | :silence
}

// For a while the relay treats Ann and Cy like this, and each may be on call along with Bo.
type Patch {
  troubles: [AddressTrouble; 2],
  listed: [Bool; 2],
  flips_feed: Bool,
  restarts: Bool,
  seconds: u8,
}

type Patches = List<Patch> where it.size <= 8

test "whatever becomes of the others, someone whose address works gets every mail, in order" (
  patches: Patches,
) {
  set_time_limit(120s)
  scene(with_fake_relay: true, () => {
    hand_over([bo])
    var watchdog = start_watchdog(quick_to_judge), expected = List<Text>()
    for patch in patches {
      FakeRelay.react_to(ann, patch.troubles[0].reaction)
      FakeRelay.react_to(cy, patch.troubles[1].reaction)
      hand_over([if patch.listed[0] { ann } else { "" }, bo, if patch.listed[1] { cy } else { "" }])
      if patch.flips_feed {
        is_down = expected.size % 2 == 1
        expected.push("{if is_down { "recovery" } else { "alert" }} {expected.size / 2 + 1}")
        if is_down { end_outage(watchdog) } else { begin_outage(watchdog) }
      }

      // The extra second lets it start, since it only catches signals from then on.
      wait(1s + 1s * Int(patch.seconds))
      if patch.restarts {
        watchdog.signal(:term)
        expect watchdog.wait_for_exit(1s) == 0
        watchdog = start_watchdog(quick_to_judge)
      }
    }

    // Each mail can meet two silences, and so can one try ahead of it.
    expect becomes_true(4m * expected.size + 1s, () => FakeRelay.inbox(bo) == expected)
    for person in [ann, cy] {
      inbox = FakeRelay.inbox(person)
      expect Set.of(inbox).size == inbox.size
      for index, mail in inbox {
        expect not inbox[index + 1..].has(mail.replace("recovery", "alert"))
      }
    }
  })
}

test "a newcomer whose alert has been deferred gets no more tries ahead of the next alert" {
  scene(with_fake_relay: true, () => {
    watchdog = start_watchdog()
    begin_outage(watchdog)
    FakeRelay.answer_address(bo, 450)
    hand_over([bo])
    wait(70s)
    FakeRelay.set_down(true)
    end_outage(watchdog)
    begin_outage(watchdog)
    FakeRelay.answer_address(bo, 250)
    FakeRelay.set_down(false)
    wait(5m)
    expect FakeRelay.inbox(ann) == ["alert 1", "recovery 1"] and FakeRelay.inbox(bo) == ["alert 2"]
  })
}

test "a relay that hangs up on an alert over someone who is off call doesn't keep it from the next" {
  scene(with_fake_relay: true, () => {
    FakeRelay.react_to(bo, :accept_and_close_at_data)
    begin_outage(start_watchdog())
    hand_over([bo])
    wait(70s)
    hand_over([cy])
    for time in [70s, 5m] {
      wait(time)
      expect_inboxes([ann, cy], ["alert 1"])
      expect FakeRelay.inbox(bo) == []
    }
  })
}

test "whoever has just had the alert doesn't wait for the next try of another's recovery mail" {
  scene(with_fake_relay: true, () => {
    for person in [bo, cy] { FakeRelay.answer_address(person, 450) }
    hand_over([ann, bo, cy])
    watchdog = start_watchdog()
    begin_outage(watchdog)
    wait(1m)
    FakeRelay.answer_address(ann, 450)
    end_outage(watchdog)
    wait(2m)
    FakeRelay.answer_address(bo, 250)
    expect becomes_true(35s, () => FakeRelay.inbox(bo).has("alert 1"))
    for time in [2s, 5m] {
      wait(time)
      expect FakeRelay.inbox(bo) == ["alert 1", "recovery 1"]
      expect FakeRelay.inbox(ann) == ["alert 1"] and FakeRelay.inbox(cy) == []
    }
  })
}

test "a relay that hangs up on an alert over someone on call holds it until they're taken off" {
  scene(with_fake_relay: true, () => {
    FakeRelay.react_to(bo, :accept_and_close_at_data)
    hand_over([ann, bo])
    watchdog = start_watchdog()
    begin_outage(watchdog)
    wait(1m)
    expect FakeRelay.arrivals() == []
    for person in [ann, bo] {
      expect watchdog.stderr().contains("couldn't send the alert to \"{person}\"")
    }

    hand_over([ann])
    for time in [35s, 5m] {
      wait(time)
      expect FakeRelay.inbox(ann) == ["alert 1"] and FakeRelay.inbox(bo) == []
    }
  })
}
