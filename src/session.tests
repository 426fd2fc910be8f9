import ./protocol { ReplyKind }

// A session, with its own time and reservation.
type Bench { session: Session, now: MonotonicTime, reserved: Number = 1000 }

fn Bench.new() -> Bench {
  settings = Settings { user: "ops", interval: 5s, max_backoff: 8s, max_unanswered: 2 }
  now = Clock.monotonic()
  Bench { session: Session.new(settings, Sequence.resume(100), now), now }
}

fn Bench.play(edit self, event: Event) -> List<Action> { @session.step(event, @now, @reserved) }

fn Bench.wait(edit self, time: Duration) -> List<Action> {
  @now += time
  @play(:time_passed)
}

fn Bench.reply(edit self, kind: ReplyKind, number: Number) -> List<Action> {
  @play(:replied(Reply { kind, number }))
}

// Returns how long it was until the session asked for a connection.
fn Bench.wait_for_connect(edit self) -> Duration {
  began = @now
  while not @wait(@session.wake_time() - @now).has(:connect) {}
  @now - began
}

fn logged_in() -> Bench {
  var bench = Bench.new()
  expect bench.wait(0s) == [:connect]
  expect bench.play(:connected) == [:send(:login("ops", 101))]
  expect bench.reply(:welcome, 101) == [:logged_in]
  bench
}

test "a heartbeat is good only if its own number comes back before the next is due" {
  var bench = logged_in()
  expect bench.wait(4s) == []
  expect bench.wait(1s) == [:send(:heartbeat(102))]
  _ = bench.reply(:heartbeat, 102)
  expect bench.wait(5s) == [:judge(:good), :send(:heartbeat(103))]
  expect bench.wait(5s) == [:judge(:missed), :send(:heartbeat(104))]
  _ = bench.reply(:heartbeat, 103)
  expect bench.wait(5s) == [:judge(:missed), :hang_up]
  expect bench.session.trouble == "the feed went silent"
}

test "heartbeats are missed while there's no session" {
  var bench = Bench.new()
  expect bench.wait(0s) == [:connect]
  expect bench.wait(5s) == []
  expect bench.wait(5s) == [:judge(:missed)]
  expect bench.wait(5s) == [:judge(:missed)]
}

test "a heartbeat is excused if the feed was closed as it fell due, and not as it's judged" {
  var bench = Bench.new()
  _ = bench.wait(0s)
  _ = bench.wait(5s)
  expect bench.play(:closed) == []
  expect bench.wait(5s) == [:judge(:missed)]
  _ = bench.play(:opened)
  expect bench.wait(5s).has(:judge(:excused))
  expect bench.wait(5s) == [:judge(:missed)]
}

test "time that the watchdog itself loses isn't held against the feed" {
  var bench = logged_in()
  _ = bench.wait(5s)
  _ = bench.reply(:heartbeat, 102)
  expect bench.wait(1h) == [:judge(:good), :send(:heartbeat(103))]
  expect bench.wait(4s) == []
}

test "the backoff doubles up to its limit, and only an answered heartbeat resets it" {
  var bench = logged_in()
  for delay in [2s, 4s, 8s, 8s] {
    expect bench.play(:lost("dropped")) == [:hang_up]
    expect bench.wait_for_connect() == delay
    _ = bench.play(:connected)
    expect bench.reply(:welcome, bench.session.numbers.highest) == [:logged_in]
  }

  expect bench.session.attempts == 5
  _ = bench.wait(5s)
  _ = bench.reply(:heartbeat, bench.session.numbers.highest)
  _ = bench.play(:lost("dropped"))
  expect bench.wait_for_connect() == 1s and bench.session.attempts == 1
}

// Returns a session that's waiting to connect, with the longest backoff, while the feed is closed.
fn down_overnight() -> Bench {
  var bench = Bench.new()
  _ = bench.play(:closed)
  for _ in 0..5 {
    _ = bench.wait_for_connect()
    _ = bench.play(:lost("refused"))
  }

  bench
}

test "an opening ends any wait or try, and starts the backoff and the attempts afresh" {
  var bench = down_overnight()
  steps_into_try = each(0..4)
  if steps_into_try >= 1 { _ = bench.wait_for_connect() }
  if steps_into_try >= 2 { _ = bench.play(:connected) }
  if steps_into_try >= 3 { _ = bench.reply(:welcome, 101) }
  expect bench.play(:opened) == if steps_into_try == 0 { [] } else { [:hang_up] }
  for delay in [0s, 2s, 4s] {
    expect bench.wait_for_connect() == delay
    _ = bench.play(:lost("refused"))
  }

  expect bench.session.attempts == 3
}

test "an opening keeps a session that has had a heartbeat answered, but not the one after it" {
  var bench = down_overnight()
  _ = bench.wait_for_connect()
  _ = bench.play(:connected)
  _ = bench.reply(:welcome, 101)
  _ = bench.wait(5s)
  _ = bench.reply(:heartbeat, 102)
  _ = bench.wait(5s)
  _ = bench.wait(5s)
  expect bench.play(:opened) == [] and bench.wait(0s) == []
  _ = bench.play(:lost("dropped"))
  expect bench.wait_for_connect() == 1s and bench.session.attempts == 1

  _ = bench.play(:connected)
  expect bench.reply(:welcome, bench.session.numbers.highest) == [:logged_in]
  _ = bench.play(:closed)
  expect bench.play(:opened) == [:hang_up]
}

test "an opening in a run of missed heartbeats starts the backoff afresh, but not the attempts" {
  var bench = Bench.new()
  for _ in 0..3 {
    _ = bench.wait_for_connect()
    _ = bench.play(:lost("refused"))
  }

  _ = bench.play(:closed)
  _ = bench.play(:opened)
  expect bench.wait_for_connect() == 0s
  _ = bench.play(:lost("refused"))
  expect bench.wait_for_connect() == 2s and bench.session.attempts == 5
}

test "a login that gets no answer is given up after ten seconds" {
  var bench = Bench.new()
  _ = bench.wait(0s)
  _ = bench.play(:connected)
  expect bench.wait(9s) == []
  expect bench.wait(1s) == [:hang_up]
  expect bench.play(:lost("closed")) == []
  expect bench.session.trouble == "the feed didn't answer the login"
}

test "after a rejection, the next login is above the feed's number" {
  var bench = logged_in()
  expect bench.reply(:reject("too low"), 700) == [:hang_up]
  _ = bench.wait_for_connect()
  expect bench.play(:connected) == [:send(:login("ops", 701))]
}

test "a welcome with a number that was never sent isn't a login" {
  var bench = Bench.new()
  _ = bench.wait(0s)
  expect bench.play(:connected) == [:send(:login("ops", 101))]
  expect bench.reply(:welcome, 102) == []
  expect bench.reply(:welcome, 101) == [:logged_in]
  expect bench.wait(5s) == [:send(:heartbeat(102))]
}

test "a rejected login ends the session, and a welcome after that doesn't revive it" {
  var bench = Bench.new()
  _ = bench.wait(0s)
  _ = bench.play(:connected)
  expect bench.reply(:reject("unknown user"), 0) == [:hang_up]
  expect bench.reply(:welcome, 101) == []
  expect bench.wait_for_connect() == 2s
}

test "nothing is sent once the reserved numbers have run out" {
  var bench = logged_in()
  bench.reserved = 101
  expect bench.wait(5s) == [:hang_up]
  _ = bench.wait_for_connect()
  expect bench.play(:connected) == [:hang_up]
}
