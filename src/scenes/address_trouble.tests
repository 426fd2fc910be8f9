// A relay that has trouble with one person's address, and what that means for the others.
import server/scenarios { becomes_true, wait }
import ../fake_feed { Feed }
import ../fake_relay { FakeRelay, Reaction }
import ./helpers {
  ann, begin_outage, bo, cy, end_outage, end_outage_with_ann_off_call, expect_inboxes, hand_over,
  quick_to_judge, scene, start_watchdog,
}

with scenarios, Feed = fake_feed.new_feed(), FakeRelay = fake_relay.new_relay()

// The fake relay checks each Message-ID.
test "an address at which the relay breaks off is deferred, and the others get the alert" {
  (reaction, in_time) = each<(Reaction, Duration)>((:close, 4s), (:reply(421), 4s), (:silence, 69s))
  scene(with_fake_relay: true, () => {
    FakeRelay.react_to(bo, reaction)
    hand_over([ann, bo, cy])
    watchdog = start_watchdog()
    begin_outage(watchdog)
    wait(in_time)
    expect_inboxes([ann, cy], ["alert 1"])
    expect FakeRelay.inbox(bo) == [] and watchdog.stderr().contains(bo)
    wait(2m)
    FakeRelay.answer_address(bo, 250)
    wait(90s)
    expect_inboxes([ann, bo, cy], ["alert 1"])
    end_outage(watchdog)
    wait(5m)
    expect_inboxes([ann, bo, cy], ["alert 1", "recovery 1"])
  })
}

test "a newcomer at whose address the relay breaks off doesn't keep the alert from the next" {
  scene(with_fake_relay: true, () => {
    FakeRelay.answer_address(bo, 421)
    watchdog = start_watchdog()
    begin_outage(watchdog)
    hand_over([bo])
    wait(70s)
    hand_over([cy])
    wait(70s)
    expect FakeRelay.inbox(cy) == ["alert 1"]
    end_outage(watchdog)
    wait(5m)
    expect_inboxes([ann, cy], ["alert 1", "recovery 1"])
    expect FakeRelay.inbox(bo) == []
  })
}

test "an address at which the relay hangs up stops neither a recovery mail nor the next alert" {
  scene(with_fake_relay: true, () => {
    watchdog = end_outage_with_ann_off_call(:close)
    wait(4s)
    expect FakeRelay.inbox(bo) == ["alert 1", "recovery 1"]
    watchdog.signal(:term)
    wait(1s)
    begin_outage(start_watchdog())
    wait(1m)
    expect FakeRelay.inbox(bo) == ["alert 1", "recovery 1", "alert 2"]
  })
}

test "whoever has just had the alert doesn't wait for the next try of another's recovery mail" {
  scene(with_fake_relay: true, () => {
    for person in [bo, cy] { FakeRelay.answer_address(person, 450) }
    hand_over([ann, bo, cy])
    watchdog = start_watchdog()
    begin_outage(watchdog)
    wait(1m)
    FakeRelay.answer_address(ann, 450)
    end_outage(watchdog)
    wait(2m)
    FakeRelay.answer_address(bo, 250)
    expect becomes_true(35s, () => FakeRelay.inbox(bo).has("alert 1"))
    for time in [2s, 5m] {
      wait(time)
      expect FakeRelay.inbox(bo) == ["alert 1", "recovery 1"]
      expect FakeRelay.inbox(ann) == ["alert 1"] and FakeRelay.inbox(cy) == []
    }
  })
}

test "a relay that hangs up on a whole mail over someone who is off call keeps none from the rest" {
  scene(with_fake_relay: true, () => {
    watchdog = end_outage_with_ann_off_call(:accept_and_close_at_data)
    begin_outage(watchdog)
    expect FakeRelay.inbox(bo) == ["alert 1", "recovery 1", "alert 2"]
  })
}

test "a relay that hangs up on an alert over someone off call doesn't keep it from the next" {
  scene(with_fake_relay: true, () => {
    FakeRelay.react_to(bo, :accept_and_close_at_data)
    begin_outage(start_watchdog())
    hand_over([bo])
    wait(70s)
    hand_over([cy])
    for time in [70s, 5m] {
      wait(time)
      expect_inboxes([ann, cy], ["alert 1"])
      expect FakeRelay.inbox(bo) == []
    }
  })
}

test "a relay that hangs up on an alert over someone on call holds it until they're taken off" {
  scene(with_fake_relay: true, () => {
    FakeRelay.react_to(bo, :accept_and_close_at_data)
    hand_over([ann, bo])
    watchdog = start_watchdog()
    begin_outage(watchdog)
    wait(1m)
    expect FakeRelay.arrivals() == []
    for person in [ann, bo] {
      expect watchdog.stderr().contains("couldn't send the alert to \"{person}\"")
    }

    hand_over([ann])
    for time in [35s, 5m] {
      wait(time)
      expect FakeRelay.inbox(ann) == ["alert 1"] and FakeRelay.inbox(bo) == []
    }
  })
}

table AddressTrouble | reaction: Reaction {
  accepted           | :reply(250)
  deferred           | :reply(450)
  refused            | :reply(550)
  closing            | :reply(421)
  refused_and_closed | :reply_and_close(550)
  closed             | :close
  silent             | :silence
}

// For a while the relay treats Ann and Cy like this, and each may be on call along with Bo.
type TroublePeriod {
  troubles: [AddressTrouble; 2],
  listed: [Bool; 2],
  flips_feed: Bool,
  restarts: Bool,
  seconds: u8,
}

type TroublePeriods = List<TroublePeriod> where it.size <= 8

test "whatever becomes of the others, someone whose address works gets every mail, in order" (
  periods: TroublePeriods,
) {
  set_time_limit(120s)
  scene(with_fake_relay: true, () => {
    hand_over([bo])
    var watchdog = start_watchdog(quick_to_judge), expected = List<Text>()
    for period in periods {
      FakeRelay.react_to(ann, period.troubles[0].reaction)
      FakeRelay.react_to(cy, period.troubles[1].reaction)
      hand_over([
        if period.listed[0] { ann } else { "" },
        bo,
        if period.listed[1] { cy } else { "" },
      ])
      if period.flips_feed {
        is_down = expected.size % 2 == 1
        expected.push("{if is_down { "recovery" } else { "alert" }} {expected.size / 2 + 1}")
        if is_down { end_outage(watchdog) } else { begin_outage(watchdog) }
      }

      // The extra second lets it start, since it only catches signals from then on.
      wait(1s + 1s * Int(period.seconds))
      if period.restarts {
        watchdog.signal(:term)
        expect watchdog.wait_for_exit(1s) == 0
        watchdog = start_watchdog(quick_to_judge)
      }
    }

    // Each mail can meet two silences, and so can one try ahead of it.
    expect becomes_true(4m * expected.size + 1s, () => FakeRelay.inbox(bo) == expected)
    for person in [ann, cy] {
      inbox = FakeRelay.inbox(person)
      expect Set.of(inbox).size == inbox.size
      for index, mail in inbox {
        expect not inbox[index + 1..].has(mail.replace("recovery", "alert"))
      }
    }
  })
}
