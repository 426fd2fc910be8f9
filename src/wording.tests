import ./letters { Kind }

const began = Moment.from_ms(1_800_000_005_250)

fn letter(kind: Kind, ended: Moment? = none) -> Letter {
  outage = Outage { id: "A", began, ended, missed: 3, cause: "the feed went silent", attempts: 7 }
  Letter { kind, outage, to: ["ann@ops.test"] }
}

test "an alert says since when, and why" {
  expect subject(letter(:alert), "feed:7000") == "Feed DOWN: feed:7000"
  expect body(letter(:alert), "feed:7000") == """
    The feed at feed:7000 is down, after 3 missed heartbeats in a row.

    Down since: 2027-01-15 08:00:05 UTC
    Last problem: the feed went silent

    The watchdog keeps reconnecting, and will write again when the feed recovers.

    """
}

test "a recovery mail gives the outage's length and the reconnect attempts" {
  recovery = letter(:recovery, began + 125s)
  expect subject(recovery, "feed:7000") == "Feed recovered: feed:7000"
  expect body(recovery, "feed:7000") == """
    The feed at feed:7000 has recovered.

    Down since: 2027-01-15 08:00:05 UTC
    Up since: 2027-01-15 08:02:10 UTC
    Outage length: 2m5s
    Reconnect attempts: 7

    """
}

fn lengths(whole: Duration, open_time: Duration) -> Text {
  var recovery = letter(:recovery, began + whole)
  recovery.outage.open_time = open_time
  text = body(recovery, "feed:7000")
  text.lines()[4..6].join("; ")
}

test lengths {
  17h, 10m => "Outage length: 17h0m0s; Within open hours: 10m0s"
  1m, 0s   => "Outage length: 1m0s; Within open hours: 0s"
}

test "the time within open hours is unknown too if the clock was set back" {
  expect lengths(-1s, 0s).count("unknown, because the clock was set back") == 2
}

test length {
  300_400us => "300ms"
  14_999ms  => "15s"
  49h       => "49h0m0s"
  -1s       => "unknown, because the clock was set back"
}
