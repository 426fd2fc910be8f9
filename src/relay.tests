import fake_net
import streams
import ./fake_relay { FakeRelay, Reaction, Refusal }
import ./outage { Outage }

with fake_net, FakeRelay = fake_relay.new_relay()

const ann: Address = "ann@ops.test"
const bo: Address = "bo@ops.test"
const cy: Address = "cy@ops.test"

fn test_relay(security: Security) -> SmtpRelay {
  SmtpRelay {
    peer: settings.parse_peer("127.0.0.1:2525") else panic("it's an address"),
    security,
    account: none,
    sender: "watchdog@ops.test",
    host_name: "ops.test",
    feed_name: "feed:7000",
  }
}

fn alert() -> Letter {
  outage = Outage { id: "outage-1", began: Moment.epoch(), missed: 3, cause: "none", attempts: 1 }
  Letter { kind: :alert, outage, to: [ann, bo] }
}

// Gives each reply in turn, the first as a greeting, and then hangs up. A reply of "stall" is never
// given, "pause" holds up the next one for nine minutes and "lag" for 59 seconds, and "drip" never
// ends. Returns the lines that it was sent.
fn play_relay(listener: net.Conn, replies: Str) -> List<Text> {
  :ok(client) = listener.next_client() else return []
  var lines = streams.LineReader.new(1000), heard = List<Text>()
  for reply in replies.words() {
    if reply == "stall" { _ = tasks.sleep(1h) }
    if reply == "pause" or reply == "lag" {
      _ = tasks.sleep(if reply == "lag" { 59s } else { 9m })
      continue
    }

    while reply == "drip" and tasks.sleep(10s) is :woke {
      client.add("250-more\r\n") catch _ { return heard }
    }

    client.add("{reply} said the relay\r\n") catch _ { break }
    while (client.next_line(edit lines) catch _ { false }) {
      heard.push(lines.line().utf8_lossy())
      if reply != "354" or lines.line() == "." { break }
    }
  }

  heard
}

fn exchange(replies: Str, security: Security = :off) -> (Delivery, List<Text>) {
  relay = test_relay(security)
  listener = net.listen("127.0.0.1", 2525)
  tasks.all(() => relay.deliver(alert()), () => play_relay(listener, replies))
}

fn delivery(replies: Str) -> Delivery { exchange(replies).0 }

// The replies are to the connection, EHLO, MAIL, two RCPTs, DATA and the message.
test delivery {
  "220 250 250 250 250 354 250"       => :answered([ann, bo], [])
  "220 250 250 250 450 354 250"       => :answered([ann], [bo])
  "220 250 250 550 250 354 250"       => :answered([bo], [])
  "220 250 250 550 450"               => :answered([], [bo])
  "220 250 250 250 550 451"           => :answered([], [ann])
  "220 250 250 250 250 354 451"       => :answered([], [ann, bo])
  "220 250 250 250 250 354 554"       => :answered([], [ann, bo])
  "220 250 250 250 250 354 pause 250" => :answered([ann, bo], [])
  "220 250 250 250 250 354"           => :in_doubt
  "220 250 250 250 250 354 stall"     => :in_doubt
  "220 250 250 250 250 354 what"      => :in_doubt
  "220 250 250 250 250"               => :unavailable
  "220 250 530"                       => :unavailable
  "421"                               => :unavailable
  "stall"                             => :unavailable
  "what"                              => :unavailable
}

test "a relay that isn't listening is unavailable" {
  expect test_relay(:off).deliver(alert()) == :unavailable
}

test "a mail that's canceled before the relay asks for it can be sent again" {
  replies = each("220 250 250 250 250 stall", "220 250 250 250 stall", "220 250 250 450 stall")
  relay = test_relay(:off)
  listener = net.listen("127.0.0.1", 2525)
  (outcome, _) = tasks.all(
    () => tasks.race(() => relay.deliver(alert()), () => tasks.sleep(1s)).0,
    () => play_relay(listener, replies),
  )

  expect outcome == :unavailable
}

test "nothing is sent to a relay that doesn't offer the TLS that was asked for" {
  (outcome, heard) = exchange("220 250 250 250 250 354 250", :starttls)
  expect outcome == :unavailable and heard == ["EHLO ops.test", "QUIT"]
}

test "the mail names its sender and recipients, and its Message-ID comes from the outage" {
  (_, heard) = exchange("220 250 250 250 250 354 250")
  expect heard[..5] == [
    "EHLO ops.test",
    "MAIL FROM:<watchdog@ops.test>",
    "RCPT TO:<ann@ops.test>",
    "RCPT TO:<bo@ops.test>",
    "DATA",
  ]
  expect heard.has("Message-ID: <outage-1-alert@ops.test>")
  expect heard.has("Subject: Feed DOWN: feed:7000") and heard.last() == "QUIT"
}

fn deliver_to_fake(letter: Letter) -> Delivery {
  tasks.cancel_when(() => test_relay(:off).deliver(letter), () => fake_relay.serve())
}

const reactions: List<Reaction> = [
  :reply(250),
  :reply(450),
  :reply(550),
  :reply(421),
  :reply_and_close(450),
  :reply_and_close(550),
  :close,
  :silence,
  :nonsense,
]

test "what becomes of each person's mail depends on their own address alone" {
  if each(false, true) { FakeRelay.offer_pipelining() }
  var accepted = List<Address>(), deferred = List<Address>(), silences = 0
  for person in [ann, bo, cy] {
    reaction = each(reactions)
    FakeRelay.react_to(person, reaction)
    if reaction is :silence { silences += 1 }
    match reaction {
      :reply(250) => accepted.push(person)
      :reply(550) | :reply_and_close(550) => {}
      else => deferred.push(person)
    }
  }

  began = Clock.monotonic()
  outcome = deliver_to_fake(Letter { ..alert(), to: [ann, bo, cy] })
  expect outcome is :answered(got, put_off) and got == accepted and put_off.sorted() == deferred
  expect 1m * silences <= Clock.monotonic() - began < 1m * silences + 1s
  for person in [ann, bo, cy] {
    expect FakeRelay.inbox(person) == if accepted.has(person) { ["alert 1"] } else { [] }
  }
}

test "once an address is deferred, a relay that's gone defers the others" {
  relay = test_relay(:off)
  listener = net.listen("127.0.0.1", 2525)
  (outcome, _) = tasks.all(
    () => relay.deliver(alert()),
    () => play_relay(listener, "220 250 250 250") + play_relay(listener, "421"),
  )

  expect outcome == :answered([], [bo, ann])
}

test "however a mail is turned down, only the refusal of their own address ends someone's alert" {
  code = each(421, 451, 550, 552, 554)
  FakeRelay.refuse_mails(Refusal { code, is_after_text: each(false, true) })
  var owed = List<Address>()
  for person in [ann, bo] {
    reaction = each(reactions)
    FakeRelay.react_to(person, reaction)
    if reaction is not :reply(550) | :reply_and_close(550) { owed.push(person) }
  }

  expect deliver_to_fake(alert()) is :answered([], deferred) and deferred.sorted() == owed
}

type Crowd = Int where 1 <= it <= 40

// This goes through the port, which could have a limit of its own.
test "the relay has a minute for each reply, however many there are" (crowd: Crowd) {
  to = List.filled_by(crowd, seat => Address("seat{seat}@ops.test"))
  replies = "220 250 250 {"250 ".repeat(crowd)}354 250".words().map(reply => "lag {reply}")
  listener = net.listen("127.0.0.1", 2525)
  with Relay = test_relay(:off) {
    (answer, _) = tasks.all(
      () => Relay.send(Letter { ..alert(), to }),
      () => play_relay(listener, replies.join(" ")),
    )

    expect answer == :done(:answered(to, []))
  }
}

test "the relay has no more than a minute for a reply, even one that keeps coming" {
  answered = each(0..=5)
  replies = "220 250 250 250 250".first_bytes(4 * answered) + " " + each("stall", "drip")
  relay = test_relay(:off)
  listener = net.listen("127.0.0.1", 2525)
  began = Clock.monotonic()
  outcome = tasks.cancel_when(
    () => relay.deliver(alert()),
    () => {
      _ = play_relay(listener, replies)
      _ = tasks.sleep(1h)
    },
  )

  // After a silence at an address, the next connection isn't greeted.
  is_at_address = answered is 3 | 4
  expect outcome.reached_nobody() and (outcome is :unavailable) != is_at_address
  expect (Clock.monotonic() - began).seconds() == if is_at_address { 120 } else { 60 }
}
