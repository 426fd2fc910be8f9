// These tests run the real main on a simulated machine, beside a fake feed.
import server/scenarios {
  CommandResult, HostProcess, power_loss, read_file, run_command, start_command, wait, write_file,
}
import ./fake_feed { Feed, Mood }

with scenarios, Feed = fake_feed.new_feed()

fn scene(story: fn()) {
  scenarios.run(main, autostart: false, beside: fake_feed.serve, story)
}

fn arguments(extra: Str = "") -> Text { "--feed 127.0.0.1:7000 --user ops --state state {extra}" }

fn start_watchdog(extra: Str = "") -> HostProcess { start_command(arguments(extra)) }

fn feed_is(mood: Mood, time: Duration) {
  Feed.set_mood(mood)
  wait(time)
}

test "a healthy feed keeps one session, and a signal ends it" {
  scene(() => {
    watchdog = start_watchdog()
    feed_is(each(:healthy, :chatty), 1m)
    expect Feed.login_numbers() == [1] and watchdog.stderr() == "logged in\n"
    watchdog.signal(:term)
    expect watchdog.wait_for_exit(1s) == 0
  })
}

test "a feed that fails is down after three heartbeats, and up after three more" {
  scene(() => {
    watchdog = start_watchdog()
    feed_is(:healthy, 12s)
    feed_is(each(:silent, :dropping), 17s)
    expect not watchdog.stderr().contains("down")
    wait(2s)
    expect watchdog.stderr().count("down") == 1
    feed_is(:healthy, 10s)
    expect not watchdog.stderr().contains("up since")
    wait(30s)
    expect watchdog.stderr().count("up since") == 1
  })
}

test "a feed that can't be reached from the start is down" {
  scene(() => {
    watchdog = start_command("--feed 127.0.0.1:7001 --user ops --state state")
    wait(1m)
    expect watchdog.stderr().count("down") == 1
  })
}

test "a wrong option is refused" {
  scene(() => {
    wrong = each("--down-after 0", "--up-after 0", "--interval 0s", "--max-backoff 0s")
    expect run_command(arguments(wrong)).exit_code == 2
  })
}

// The fake feed checks each login's number.
test "a login after a restart is above every number that the feed acknowledged" {
  scene(() => {
    watchdog = start_watchdog()
    wait(12s)
    match each(Stop.term, :kill, :power) {
      Stop.term => watchdog.signal(:term)
      Stop.kill => watchdog.signal(:kill)
      Stop.power => power_loss()
    }

    wait(1s)
    _ = start_watchdog()
    wait(12s)
    expect Feed.login_numbers() == [1, 1_000_001]
  })
}

type Stop = term | kill | power

test "an outage goes on across a restart" {
  scene(() => {
    _ = start_watchdog()
    feed_is(:silent, 30s)
    power_loss()
    watchdog = start_watchdog()
    wait(30s)
    feed_is(:healthy, 1m)
    expect not watchdog.stderr().contains("down") and watchdog.stderr().count("up since") == 1
  })
}

test "a second watchdog refuses to share the state" {
  scene(() => {
    _ = start_watchdog()
    wait(1s)
    expect run_command(arguments())
      == CommandResult { exit_code: 1, stderr: "feedwatch: another feedwatch is using state\n" }
  })
}

test "a damaged state is reported and left alone" {
  scene(() => {
    write_file("state/state.json", "\{")
    outcome = run_command(arguments())
    expect outcome.exit_code == 1 and outcome.stderr.contains(`"state/state.json" is damaged`)
    expect read_file("state/state.json") == "\{" and Feed.login_numbers() == []
  })
}
