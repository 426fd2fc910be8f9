// The hours file: the command that prints it, and edits while the watchdog runs.
import server/scenarios {
  CommandResult, read_file, remove_file, run_command, set_disk_fault, wait, write_file,
}
import ../fake_feed { Feed }
import ../fake_relay { FakeRelay }
import ./helpers {
  alert, arguments, mail_times, mails, new_york, new_york_hours, openings_and_closings, recovery,
  scene, start_watchdog, subjects, wait_until,
}

with scenarios, Feed = fake_feed.new_feed(), FakeRelay = fake_relay.new_relay()

const chicago_hours = "zone America/Chicago\nopen sun-thu 17:00-17:00\n"

fn expect_week(file: Str, date: Str, lines: [Str]) {
  write_file("hours", file)
  expect run_command("hours hours {date}")
    == CommandResult { stdout: lines.map(line => "{line}\n").join("") }
}

test "the hours command prints a week, without its holiday" {
  scene(() => {
    expect_week(new_york_hours, "2027-03-10", [
      "2027-03-10 14:30:00 UTC to 2027-03-10 21:00:00 UTC",
      "2027-03-12 14:30:00 UTC to 2027-03-12 18:00:00 UTC",
      "2027-03-15 13:30:00 UTC to 2027-03-15 20:00:00 UTC",
      "2027-03-16 13:30:00 UTC to 2027-03-16 20:00:00 UTC",
    ])
    expect read_file("state/lock") is none and Feed.login_numbers() == []
  })
}

test "the hours command follows the clocks as they go forward and back" {
  scene(() => {
    file = "zone America/New_York\nopen sat 22:00-01:30\nopen sun 02:30-04:00\n"
    expect_week(file, "2027-03-08", [
      "2027-03-14 03:00:00 UTC to 2027-03-14 06:30:00 UTC",
      "2027-03-14 07:00:00 UTC to 2027-03-14 08:00:00 UTC",
    ])
    expect_week(file, "2027-11-01", [
      "2027-11-07 02:00:00 UTC to 2027-11-07 05:30:00 UTC",
      "2027-11-07 06:00:00 UTC to 2027-11-07 06:30:00 UTC",
      "2027-11-07 07:30:00 UTC to 2027-11-07 09:00:00 UTC",
    ])
  })
}

test "the hours command joins stretches that touch, and cuts them at the week's ends" {
  scene(() => {
    expect_week(chicago_hours, "2027-01-11", [
      "2027-01-11 06:00:00 UTC to 2027-01-15 23:00:00 UTC",
      "2027-01-17 23:00:00 UTC to 2027-01-18 06:00:00 UTC",
    ])
    always = "open mon-sun 00:00-24:00\nzone Etc/GMT"
    expect_week("{always}-14", "0000-01-02", ["0000-01-01 10:00:00 UTC to 0000-01-08 10:00:00 UTC"])
    expect_week("{always}+12", "9999-12-24", ["9999-12-24 12:00:00 UTC to 9999-12-31 12:00:00 UTC"])
  })
}

test "the hours command refuses a bad date" {
  scene(() => {
    write_file("hours", new_york_hours)
    outcome = run_command("hours hours {each("2027-02-30", "monday", "", "9999-12-25")}")
    expect outcome.exit_code == 2 and outcome.stdout == ""
  })
}

test "a bad hours file is refused, with the number of its bad line" {
  scene(() => {
    (file, problem) = each<(Text?, Str)>(
      ("{chicago_hours}open mon 9am-4pm", "line 3 "),
      ("{chicago_hours}closed 2027-02-30", "line 3 "),
      ("{chicago_hours}zone UTC", "line 3 "),
      (chicago_hours.replace("Chicago", "Chicgo"), "line 1 "),
      ("", "no zone line"),
      (none, "no such file"),
    )
    if file is some(text) { write_file("hours", text) }
    outcome = run_command(each("hours hours 2027-01-11", arguments("--hours hours")))
    expect outcome.exit_code == 1 and outcome.stdout == "" and outcome.stderr.contains(problem)
  })
}

test "an edit plans a closing, which stays though the file is then spoiled, and lost or hung" {
  does_hang = each(false, true)
  scene(() => {
    watchdog = start_watchdog(hours: new_york_hours, at: new_york("15 09:00:02"))
    wait_until(new_york("15 10:00:00"))
    planned = "{new_york_hours}closed 2027-03-15 10:05-10:35\n"
    write_file("hours", planned)
    wait_until(new_york("15 10:02:00"))
    write_file("hours", "{planned}open all hours\n")
    wait_until(new_york("15 10:06:00"))
    Feed.set_mood(:shut)
    expect watchdog.stderr().count("line 6 ") == 1
    wait_until(new_york("15 10:10:00"))
    if does_hang { set_disk_fault(:stalled("hours")) } else { remove_file("hours") }
    wait_until(new_york("15 10:35:00"))
    Feed.set_mood(:healthy)
    wait_until(new_york("15 11:00:00"))
    Feed.set_mood(:shut)
    wait(1m)
    expect subjects() == [alert] and mail_times() == [new_york("15 11:00:17")]
    expect openings_and_closings(watchdog) == ["closed", "open", "closed", "open"]

    // Each read that hangs costs a thread. They wait 5s, 10s and so on, so nine fit in 51 minutes.
    expect watchdog.stderr().count("couldn't read the hours file") == if does_hang { 9 } else { 1 }
  })
}

test "an edit closes or opens the feed within ten seconds, even after a long hang" {
  scene(() => {
    watchdog = start_watchdog("--interval 1h", hours: new_york_hours, at: new_york("15 10:00:02"))
    wait(1s)
    write_file("hours", "{new_york_hours}closed 2027-03-15\n")
    wait(10s)
    expect openings_and_closings(watchdog) == ["closed"]
    set_disk_fault(:stalled("hours"))
    wait_until(new_york("15 13:00:00"))
    set_disk_fault(:ok)
    write_file("hours", new_york_hours)
    wait(10s)
    expect openings_and_closings(watchdog) == ["closed", "open"]
  })
}

// Heartbeats fall due at 2 seconds past each minute.
test "an edit doesn't rejudge the heartbeats before it" {
  was_open = each(true, false)
  scene(() => {
    closed = "{new_york_hours}closed 2027-03-15\n"
    hours = if was_open { new_york_hours } else { closed }
    Feed.set_mood(:shut)
    _ = start_watchdog("--interval 1m", hours: hours, at: new_york("15 10:00:02"))
    wait_until(new_york("15 10:03:10"))
    write_file("hours", if was_open { closed } else { new_york_hours })
    wait(10m)
    expect mail_times() == [new_york(if was_open { "15 10:04:02" } else { "15 10:07:02" })]
  })
}

test "edits during an outage neither end it nor repeat its alert, and the last one counts" {
  scene(() => {
    _ = start_watchdog(hours: new_york_hours, at: new_york("15 10:00:02"))
    wait_until(new_york("15 10:01:00"))
    Feed.set_mood(:shut)
    for extra in ["closed 2027-03-15", "", "closed 2027-03-15 10:00-10:03"] {
      wait(1m)
      write_file("hours", "{new_york_hours}{extra}")
    }

    wait_until(new_york("15 10:05:00"))
    Feed.set_mood(:healthy)
    expect subjects() == [alert]
    wait(1m)
    expect subjects() == [alert, recovery]
    expect mails()[1].body.contains("Outage length: 4m0s\nWithin open hours: 2m2s\n")
  })
}
