// The mails under simulated crashes, power cuts, disk faults and network faults.
import sim
import server/scenarios { Checkpoint, becomes_true, main_host, wait, write_file }
import ../fake_feed { Feed }
import ../fake_relay { FakeRelay }
import ./helpers {
  alert, arguments, bo, feed_is, hand_over, mails, message_ids, new_york, new_york_hours, recovery,
  scene, set_clock, subjects, wait_until,
}

with scenarios, Feed = fake_feed.new_feed(), FakeRelay = fake_relay.new_relay()

// A crash just as the relay takes an alert makes the watchdog send it again (see NOTES.md), so this
// counts alerts by their Message-ID. The fake feed checks each login's number throughout.
test "whatever fails, an outage has one alert, and then at most one recovery mail" {
  set_time_limit(120s)
  scene(() => {
    main_host().start_service(arguments("--down-after 2 --up-after 2 --max-backoff 1s"))
    feed_is(:healthy, 6s)
    simulate(() => feed_is(:dropping, 20s))
    expect becomes_true(15m, () => mails().size > 0)
    wait(1m)
    expect subjects().all(subject => subject == alert)

    // An alert doesn't wait for a failing disk, so a crash just then forgets the outage.
    is_unsaved = Checkpoint {}.was_logged("couldn't save the state")
    expect Set.of(message_ids()).size <= if is_unsaved { 2 } else { 1 }

    Feed.set_mood(:healthy)
    expect becomes_true(15m, () => subjects().has(recovery))
    wait(1m)
    expect subjects().count(subject => subject == recovery) == 1 and subjects().last() == recovery
  })
}

fn recover_with_faults(except: [sim.FaultKind]) {
  main_host().start_service(arguments("--down-after 2 --up-after 2 --max-backoff 1s"))
  feed_is(:dropping, 20s)
  simulate(except: except, () => feed_is(:healthy, 20s))
  wait(2m)
}

test "crashes and a bad disk as the feed recovers don't repeat a mail" {
  set_time_limit(120s)
  scene(() => {
    recover_with_faults(except: [
      :lost_request,
      :lost_reply,
      :late_request,
      :slow,
      :outage,
      :silence,
    ])
    expect subjects() == [alert] or subjects() == [alert, recovery]
  })
}

// A fault in the network can cause a second outage, so this follows each one by its Message-ID.
test "whatever fails as the feed recovers, a recovery mail comes once, straight after its alert" {
  set_time_limit(120s)
  scene(() => {
    recover_with_faults(except: [])
    ids = message_ids()
    expect ids.count(id => id == ids[0]) == 1
    for index, id in ids {
      if not id.contains("-recovery@") { continue }
      expect ids.count(other => other == id) == 1
      expect ids.get(index - 1) == id.replace("-recovery@", "-alert@")
    }
  })
}

// A crash just as the relay takes an alert makes the watchdog send it again, with its Message-ID.
test "whatever fails around a handover, the newcomer gets the alert, and nobody else does again" {
  set_time_limit(120s)
  scene(() => {
    main_host().start_service(arguments("--down-after 1"))
    feed_is(:shut, 65s)
    expect subjects() == [alert]
    hand_over([bo])
    simulate(() => wait(10s))
    expect becomes_true(15m, () => mails(bo).size > 0)
    wait(1m)
    expect subjects() == [alert] and Set.of(message_ids(bo)).keys() == message_ids()

    alerts = mails(bo).size
    feed_is(:healthy, 2m)
    expect subjects() == [alert, recovery] and subjects(bo)[alerts..] == [recovery]
  })
}

test "whatever fails while the feed is closed, no outage begins" {
  set_time_limit(120s)
  scene(() => {
    write_file("hours", new_york_hours)
    set_clock(new_york("20 12:00:00"))
    main_host().start_service(arguments("--hours hours --down-after 1"))
    simulate(() => feed_is(:dropping, 20s))
    wait(1m)
    expect subjects() == []
  })
}

test "crashes and a bad disk among openings, closings and edits don't repeat a mail" {
  set_time_limit(120s)
  scene(() => {
    Feed.set_mood(:dropping)
    write_file(
      "hours",
      "zone America/New_York\nopen mon 10:00:30-10:00:40\nopen mon 10:00:45-10:00:55",
    )
    set_clock(new_york("15 10:00:02"))
    main_host().start_service(arguments("--hours hours --down-after 1 --up-after 2"))
    wait_until(new_york("15 10:00:42"))
    expect subjects() == [alert]
    simulate(() => {
      wait(15s)
      write_file("hours", new_york_hours)
      wait(10s)
    })

    write_file("hours", "{new_york_hours}closed 2027-03-15")
    feed_is(:healthy, 5m)
    expect subjects() == [alert, recovery]
  })
}
