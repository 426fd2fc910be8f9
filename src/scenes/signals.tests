// What a signal waits for, and what it mustn't lose.
import server/scenarios { DiskFault, becomes_true, set_disk_fault, set_peer, wait }
import ../fake_feed { Feed }
import ../fake_relay { FakeRelay }
import ./helpers {
  alert, ann, bo, end_outage_with_ann_off_call, expect_inboxes, feed_is, recovery, scene,
  start_watchdog, subjects,
}

with scenarios, Feed = fake_feed.new_feed(), FakeRelay = fake_relay.new_relay()

test "a shutdown waits for a slow relay, so the alert isn't sent again" {
  scene(() => {
    watchdog = start_watchdog()
    set_peer("relay", :slow(each(15s, 33s)))
    feed_is(:silent, 25s)
    watchdog.signal(:term)
    expect watchdog.wait_for_exit(30s) == 0
    _ = start_watchdog()
    wait(1m)
    expect subjects() == [alert]
  })
}

test "a signal doesn't lose a recovery mail that's waiting for the disk" {
  scene(() => {
    watchdog = start_watchdog()
    feed_is(:dropping, 30s)
    set_disk_fault(:slow(4s))
    Feed.set_mood(:healthy)
    expect becomes_true(2m, () => watchdog.stderr().contains("up since"))
    watchdog.signal(:term)
    expect watchdog.wait_for_exit(30s) == 0 and subjects() == [alert]
    set_disk_fault(:ok)
    _ = start_watchdog()
    wait(1m)
    expect subjects() == [alert, recovery]
  })
}

test "a signal doesn't lose a recovery mail that's waiting for the relay" {
  scene(() => {
    watchdog = start_watchdog()
    feed_is(:dropping, 30s)
    set_peer("relay", :down)
    feed_is(:healthy, 1m)
    watchdog.signal(:term)
    expect watchdog.wait_for_exit(1s) == 0 and subjects() == [alert]
    set_peer("relay", :ok)
    _ = start_watchdog()
    wait(1m)
    expect subjects() == [alert, recovery]
  })
}

test "a signal doesn't lose a recovery mail while the relay is silent at an address" {
  scene(with_fake_relay: true, () => {
    watchdog = end_outage_with_ann_off_call(:silence)
    wait(10s)
    watchdog.signal(:term)
    expect watchdog.wait_for_exit(1s) == 0
    FakeRelay.answer_address(ann, 250)
    _ = start_watchdog()
    wait(1m)
    expect_inboxes([ann, bo], ["alert 1", "recovery 1"])
  })
}

test "a signal waits for a save that has hung, and then saves the alert that went meanwhile" {
  scene(() => {
    watchdog = start_watchdog()
    wait(1s)
    set_disk_fault(:stalled("state"))
    feed_is(:silent, 30s)
    watchdog.signal(:term)
    wait(10s)
    set_disk_fault(:ok)
    expect watchdog.wait_for_exit(1s) == 0
    _ = start_watchdog()
    wait(1m)
    expect subjects() == [alert]
  })
}

// 143 is the code of a program that SIGTERM has ended.
test "a signal stops the watchdog within 30 seconds, even if its last save hangs" {
  scene(() => {
    watchdog = start_watchdog()
    set_peer("relay", :slow(20s))
    feed_is(:silent, 25s)
    set_disk_fault(:stalled("state"))
    watchdog.signal(:term)
    expect watchdog.wait_for_exit(31s) == 143
  })
}

test "whatever a signal interrupts, the watchdog is gone in 30 seconds, and its code says how" {
  scene(() => {
    watchdog = start_watchdog()
    is_recovering = each(false, true)
    if is_recovering { feed_is(:dropping, 30s) }
    relay_time = each(20s, 5m)
    set_peer("relay", :slow(relay_time))
    Feed.set_mood(if is_recovering { :healthy } else { :dropping })
    news = if is_recovering { "up since" } else { "down since" }
    expect becomes_true(1m, () => watchdog.stderr().contains(news))
    wait(1s)

    // A recovery mail that's accepted leaves nothing to save.
    (disk, code_after_save) = each<(DiskFault, Int)>((:ok, 0), (:full, 1), (:stalled("state"), 143))
    set_disk_fault(disk, optional: true)
    watchdog.signal(:term)
    code = if relay_time > 30s { 143 } else if is_recovering { 0 } else { code_after_save }
    expect watchdog.wait_for_exit(31s) == code
  })
}
