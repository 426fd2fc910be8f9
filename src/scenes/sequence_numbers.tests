// That no login reuses a sequence number.
import server/scenarios { main_host, power_loss, read_file, set_disk_fault, wait, write_file }
import ../fake_feed { Feed }
import ../fake_relay { FakeRelay }
import ./helpers { alert, arguments, mails, recovery, scene, start_watchdog, subjects }

with scenarios, Feed = fake_feed.new_feed(), FakeRelay = fake_relay.new_relay()

type Stop = term | kill | power

// The fake feed checks each login's number.
test "a login after a restart is above every number that the feed acknowledged" {
  scene(() => {
    watchdog = start_watchdog()
    wait(12s)
    match each(Stop.term, :kill, :power) {
      Stop.term => watchdog.signal(:term)
      Stop.kill => watchdog.signal(:kill)
      Stop.power => power_loss()
    }

    wait(1s)
    _ = start_watchdog()
    wait(12s)
    expect Feed.login_numbers() == [1, 1_000_001]
  })
}

// The fake feed checks each login's number.
test "whatever fails as the watchdog restarts, no login reuses a number" {
  set_time_limit(120s)
  scene(() => {
    main_host().start_service(arguments())
    wait(6s)
    simulate(() => {
      main_host().kill()
      main_host().start()
      wait(1s)
    })

    wait(1m)
    main_host().power_loss()
    main_host().start()
    wait(1s)
    expect Feed.login_numbers().last() is some(number) and number > 2_000_000
  })
}

test "no number is used until its reservation is on the disk, and the alert says so" {
  scene(() => {
    _ = start_watchdog()
    wait(1s)
    set_disk_fault(:full)
    Feed.remember(5_000_000)
    wait(1m)
    expect Feed.login_numbers() == [1] and subjects() == [alert]
    expect mails()[0].body.contains("Last problem: the watchdog couldn't reserve a sequence number")
    set_disk_fault(:ok)
    wait(2m)
    expect Feed.login_numbers() == [1, 5_000_001] and subjects() == [alert, recovery]
  })
}

test "a feed that's ahead rejects one login, and its number is remembered across a restart" {
  scene(() => {
    Feed.remember(5_000_000)
    watchdog = start_watchdog()
    wait(3s)
    expect watchdog.stderr().contains("the feed rejected the session: number too low")
    power_loss()
    _ = start_watchdog()
    wait(1m)
    expect Feed.login_numbers() == [1, 5_000_001, 6_000_001] and subjects() == []
  })
}

fn send_after_heartbeat_5(lines: Str) {
  wait(16s)
  Feed.add_to_next_answer(lines)
  wait(5s)
  expect Feed.last_acknowledged() == 5
}

test "a number that was never sent acknowledges nothing, even after a restart" {
  scene(() => {
    watchdog = start_watchdog()
    send_after_heartbeat_5("HEARTBEAT 999999999999999999\nWELCOME 999999999999999999\n")
    wait(5s)
    expect Feed.last_acknowledged() == 6 and Feed.login_numbers() == [1]
    wait(1m)
    watchdog.signal(:term)
    expect watchdog.wait_for_exit(1s) == 0
    _ = start_watchdog()
    wait(1m)
    expect Feed.login_numbers() == [1, 1_000_001] and subjects() == []
  })
}

test "a rejection is believed, though its number was never sent" {
  scene(() => {
    _ = start_watchdog()
    send_after_heartbeat_5("REJECT 7000000 too low\n")
    wait(5s)
    expect Feed.login_numbers() == [1, 7_000_001]
  })
}

test "a rejection with the highest number stops the logins until the state is mended by hand" {
  highest = 999_999_999_999_999_999
  scene(() => {
    Feed.remember(highest)
    for _ in 0..2 {
      watchdog = start_watchdog()
      wait(2m)
      expect Feed.login_numbers() == [1] and subjects() == [alert]
      watchdog.signal(:term)
      expect watchdog.wait_for_exit(1s) == 0
    }

    expect mails()[0].body.contains("couldn't reserve a sequence number")
    Feed.forget_numbers()
    state = read_file("state/state.json") else panic("the state has been saved")
    write_file("state/state.json", state.replace("\"reserved\":{highest}", `"reserved":0`))
    _ = start_watchdog()
    wait(2m)
    expect Feed.login_numbers() == [1, 1] and subjects() == [alert, recovery]
  })
}
