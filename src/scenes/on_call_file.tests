// An on-call file that's bad, too large or out of reach.
import server/scenarios {
  CommandResult, remove_file, run_command, set_disk_fault, wait, write_file,
}
import ../fake_feed { Feed }
import ../fake_relay { FakeRelay }
import ./helpers {
  alert, ann, arguments, bo, cy, di, feed_is, hand_over, message_ids, recovery, scene,
  start_watchdog, subjects,
}

with scenarios, Feed = fake_feed.new_feed(), FakeRelay = fake_relay.new_relay()

test "it won't start with a bad line in the on-call file" {
  scene(() => {
    write_file("on-call", "bo@ops.test\ncy at ops.test\n")
    expect run_command(arguments()) == CommandResult {
      exit_code: 1,
      stderr: "feedwatch: can't tell who is on call: line 2 isn't a mail address\n",
    }
  })
}

test "it won't start with nobody on call" {
  scene(() => {
    write_file("on-call", "# nobody\n")
    expect run_command(arguments()) == CommandResult {
      exit_code: 1,
      stderr: "feedwatch: can't tell who is on call: it lists nobody\n",
    }
  })
}

test "a bad line in the on-call file hides neither the new shift nor the old one" {
  scene(() => {
    watchdog = start_watchdog()
    wait(1s)
    for text in [
      "bo@ops.test\ncy at ops.test\n",
      "di@ops.test\ncy at ops.test\n",
      "",
      "cy@ops.test",
    ] {
      if text == "" { remove_file("on-call") } else { write_file("on-call", text) }
      feed_is(:dropping, 30s)
      feed_is(:healthy, 1m)
    }

    ids = message_ids()
    expect subjects() == [alert, recovery, alert, recovery, alert, recovery]
    expect message_ids(bo) == ids[..2] and message_ids(di) == ids[2..]
    expect subjects(cy) == [alert, recovery]
    expect not message_ids(cy).any(id => ids.has(id))
    expect watchdog.stderr().contains("line 2 isn't a mail address")
  })
}

test "between mails, a bad on-call file is reported each minute, and one that hangs each hour" {
  scene(() => {
    watchdog = start_watchdog("--interval 1m")
    wait(1s)
    write_file("on-call", "bo\n")
    wait(2m)
    expect watchdog.stderr().count("line 1 isn't a mail address") == 2
    set_disk_fault(:stalled("on-call"))
    wait(70m)
    expect watchdog.stderr().count("gave up waiting for the disk") == 2
  })
}

test "a handover from before the on-call file was lost still counts" {
  scene(() => {
    _ = start_watchdog()
    wait(1m)
    hand_over([bo])
    wait(10m)
    set_disk_fault(:stalled("on-call"))
    feed_is(:silent, 1m)
    expect subjects(bo) == [alert] and subjects() == []
  })
}

fn bo_and_comments(bytes: Int) -> Text { "{bo}\n".pad_end(bytes, '#') }

test "an on-call file may have 1,000,000 bytes, and with more the same people stay on call" {
  (bytes, on_call, off_call) = each((1_000_000, bo, ann), (1_000_001, ann, bo))
  scene(() => {
    watchdog = start_watchdog()
    wait(1s)
    write_file("on-call", bo_and_comments(bytes))
    wait(70s)
    expect watchdog.stderr().contains("the on-call file is too large") == (on_call == ann)
    feed_is(:silent, 30s)
    expect subjects(on_call) == [alert] and subjects(off_call) == []
  })
}

test "it won't start with an on-call file that's too large" {
  scene(() => {
    write_file("on-call", bo_and_comments(1_000_001))
    watchdog = start_watchdog()
    expect watchdog.wait_for_exit(1s) == 1
    expect watchdog.stderr().contains("the on-call file is too large")
  })
}
