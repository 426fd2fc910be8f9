// What a restart finds in the state folder, and what happens while it can't be saved.
import server/scenarios {
  CommandResult, becomes_true, power_loss, read_file, run_command, set_disk_fault, wait, write_file,
}
import ../fake_feed { Feed }
import ../fake_relay { FakeRelay }
import ./helpers {
  alert, ann, arguments, bo, feed_is, hand_over, message_ids, recovery, scene, start_watchdog,
  subjects,
}

with scenarios, Feed = fake_feed.new_feed(), FakeRelay = fake_relay.new_relay()

test "an outage goes on across a restart" {
  scene(() => {
    _ = start_watchdog()
    feed_is(:silent, 30s)
    power_loss()
    watchdog = start_watchdog()
    wait(30s)
    feed_is(:healthy, 1m)
    expect not watchdog.stderr().contains("down") and watchdog.stderr().count("up since") == 1
    expect subjects() == [alert, recovery]
  })
}

test "a second watchdog refuses to share the state" {
  scene(() => {
    _ = start_watchdog()
    wait(1s)
    expect run_command(arguments())
      == CommandResult { exit_code: 1, stderr: "feedwatch: another feedwatch is using state\n" }
  })
}

test "a damaged state is reported and left alone" {
  scene(() => {
    write_file("state/state.json", "\{")
    outcome = run_command(arguments())
    expect outcome.exit_code == 1 and outcome.stderr.contains(`"state/state.json" is damaged`)
    expect read_file("state/state.json") == "\{" and Feed.login_numbers() == []
  })
}

test "a state that was saved before alerts could be overtaken still opens" {
  scene(() => {
    times = `"began":"2027-01-01T00:00:00Z","ended":"2027-01-01T00:01:00Z"`
    lists = `"alerted":[],"alert_deferred":[],"recovery_deferred":[]`
    outage = `{"id":"outage-1","missed":3,"cause":"silence","attempts":1,` + "{times},{lists}}"
    write_file("state/state.json", `{"reserved":70,"outages":{"list":[` + outage + "]}}")
    _ = start_watchdog()
    wait(1m)
    expect Feed.login_numbers() == [71] and subjects() == [alert, recovery]
  })
}

test "an outage that was saved before handovers were mailed is mailed to whoever is now on call" {
  scene(() => {
    facts =
      `"id":"outage-1","began":"2027-01-01T00:00:00Z","missed":3,"cause":"silence","attempts":1`
    lists = `"alerted":["bo@ops.test"],"alert_deferred":[],"recovery_deferred":[]`
    write_file("state/state.json", `{"reserved":70,"outages":{"list":[{` + "{facts},{lists}}]}}")
    _ = start_watchdog()
    wait(1m)
    expect subjects() == [alert, recovery] and subjects(bo) == [recovery]
  })
}

// Ann has had the alert of an outage that's over, and nobody has had that of the next one. `owed`
// has the first outage's other fields.
fn save_two_outages(owed: Str) {
  write_file(
    "state/state.json",
    """
      \{"reserved":70,"outages":\{"list":[
       \{"id":"outage-1","began":"2027-01-01T00:00:00Z","ended":"2027-01-01T00:01:00Z",
        "missed":3,"cause":"silence","attempts":1,"alerted":["ann@ops.test"],
        {owed}},
       \{"id":"outage-2","began":"2027-01-01T00:02:00Z",
        "missed":3,"cause":"silence","attempts":1,"alerted":[],
        "alert_deferred":[],"recovery_deferred":[]}]}}
      """,
  )
}

test "a saved recovery mail gives way to the next alert only if it had been deferred" {
  was_deferred = each(true, false)
  scene(with_fake_relay: true, () => {
    tried = if was_deferred { `,"recovery_tried":["ann@ops.test"]` } else { "" }
    save_two_outages(`"alert_deferred":[],"recovery_deferred":[]` + tried)
    hand_over([bo])
    Feed.set_mood(:silent)
    _ = start_watchdog()
    wait(5m)
    expect FakeRelay.arrivals()
      == if was_deferred {
        ["alert outage-2 to {bo}"]
      } else {
        ["recovery outage-1 to {ann} {bo}", "alert outage-2 to {bo}"]
      }
  })
}

test "a saved alert that's still owed gets a try before the next only if it's for a newcomer" {
  is_newcomer = each(true, false)
  scene(with_fake_relay: true, () => {
    lists = `"alert_deferred":["bo@ops.test"],"recovery_deferred":[]`
    save_two_outages("{lists},\"has_newcomers\":{is_newcomer}")
    hand_over([bo])
    Feed.set_mood(:silent)
    _ = start_watchdog()
    wait(5m)
    var expected: List<Text> = ["recovery outage-1 to {ann}"]
    if is_newcomer {
      expected += ["alert outage-1 to {bo}", "recovery outage-1 to {bo}"]
    }

    expect FakeRelay.arrivals() == expected + ["alert outage-2 to {bo}"]
  })
}

test "an alert waits for a slow disk, so a power cut just after it doesn't begin a new outage" {
  scene(() => {
    _ = start_watchdog()
    wait(1s)
    set_disk_fault(:slow(2s))
    Feed.set_mood(:silent)
    expect becomes_true(1m, () => subjects() == [alert])
    power_loss()
    set_disk_fault(:ok)
    _ = start_watchdog()
    wait(1m)
    expect Set.of(message_ids()).size == 1
  })
}

test "a full disk holds back the recovery mail, but not the alert" {
  scene(() => {
    _ = start_watchdog()
    wait(1s)
    set_disk_fault(:full)
    feed_is(:silent, 30s)
    feed_is(:healthy, 2m)
    expect subjects() == [alert]
    set_disk_fault(:ok)
    wait(1m)
    expect subjects() == [alert, recovery]
  })
}

test "a mount that hangs under the on-call file or the state stops neither heartbeats nor the alert" {
  path = each("on-call", "state")
  scene(() => {
    watchdog = start_watchdog()
    wait(1s)
    set_disk_fault(:stalled(path))
    feed_is(:dropping, 40s)
    expect subjects() == [alert]
    feed_is(:healthy, 1m)
    expect watchdog.stderr().count("up since") == 1
    set_disk_fault(:ok)
    wait(1m)
    expect subjects() == [alert, recovery]
  })
}
