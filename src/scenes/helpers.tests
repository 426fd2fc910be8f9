// What the scenes share. A scene runs the real main on a simulated machine, beside a fake feed.
import tasks
import time
import zone
import server/scenarios {
  Checkpoint, HostProcess, OutgoingCall, checkpoint, mail_relay_address, move_clock, start_command,
  wait, write_file,
}
import ../fake_feed { Feed, Mood }
import ../fake_relay { FakeRelay, Reaction }
import ../main

pub const ann = "ann@ops.test"
pub const bo = "bo@ops.test"
pub const cy = "cy@ops.test"
pub const di = "di@ops.test"

// Ann is on call at first. The mails go to the simulation's own relay, which has TLS and which
// `mails` reads, or else to FakeRelay, which can treat some people or mails worse than the rest.
pub fn scene(with_fake_relay: Bool = false, story: fn()) {
  if with_fake_relay { FakeRelay.put_in_use() }
  files: [(Str, [u8])] = [("on-call", "{ann}\n")]
  scenarios.run(main.main, autostart: false, files: files, beside: serve_fakes, story)
}

fn serve_fakes() {
  if not FakeRelay.in_use() { return fake_feed.serve() }
  _ = tasks.all(() => fake_feed.serve(), () => fake_relay.serve())
}

const feed_address = "127.0.0.1:7000"

pub fn arguments(options: Str = "", feed: Str = feed_address) -> Text {
  smtp: Text = if FakeRelay.in_use() {
    "127.0.0.1:2525 --relay-tls off"
  } else {
    mail_relay_address("relay")
  }

  mail = "--on-call on-call --from watchdog@ops.test --relay {smtp}"
  "--feed {feed} --user ops --state state {mail} {options}"
}

pub const quick_to_judge = "--down-after 1 --up-after 1 --max-backoff 1s"

pub const new_york_hours = """
  zone America/New_York
  open mon-fri 09:30-16:00
  closed 2027-03-11              # holiday
  closed 2027-03-12 13:00-16:00  # early close

  """

pub const utc_hours = "zone UTC\nopen mon-fri 09:30-16:00\n"

// `hours` is the text of its hours file, and `at` is what the clock is set to first.
pub fn start_watchdog(
  options: Str = "",
  hours: Str? = none,
  at: Moment? = none,
  feed: Str = feed_address,
) -> HostProcess {
  if at is some(moment) { set_clock(moment) }
  text = hours else return start_command(arguments(options, feed))
  write_file("hours", text)
  start_command(arguments("--hours hours {options}", feed))
}

pub fn freeze(watchdog: HostProcess, time: Duration) {
  watchdog.signal(:stop)
  wait(time)
  watchdog.signal(:cont)
}

pub fn hand_over(to: [Str]) { write_file("on-call", to.join("\n")) }

// A time on Monday 2027-03-15, such as "10:30:00".
pub fn utc(clock: Str) -> Moment {
  time.parse("2027-03-15T{clock}Z") else panic("a test's time is valid")
}

// A time in New York in the week of Monday 2027-03-15, such as "15 09:30:00".
pub fn new_york(day_and_time: Str) -> Moment {
  time.parse("2027-03-{day_and_time.replace(" ", "T")}-04:00") else panic("a test's time is valid")
}

pub fn now() -> Moment { Moment.from_ms(checkpoint().at) }

pub fn set_clock(moment: Moment) { move_clock(moment - now()) }

// No heartbeat is skipped, however long the wait is.
pub fn wait_until(moment: Moment) {
  while now() < moment { wait(min(moment - now(), 10m)) }
}

pub fn feed_is(mood: Mood, time: Duration) {
  Feed.set_mood(mood)
  wait(time)
}

pub fn begin_outage(watchdog: HostProcess) { feed_turns(watchdog, :dropping, "down since") }
pub fn end_outage(watchdog: HostProcess) { feed_turns(watchdog, :healthy, "up since") }

// Returns within half a second of when the watchdog notices.
fn feed_turns(watchdog: HostProcess, mood: Mood, news: Str) {
  count = watchdog.stderr().count(news)
  Feed.set_mood(mood)
  while watchdog.stderr().count(news) == count { wait(250ms) }
  wait(250ms)
}

// Returns the watchdog just as an outage ends, whose alert Ann and then Bo have had.
pub fn end_outage_with_ann_off_call(reaction: Reaction) -> HostProcess {
  watchdog = start_watchdog()
  begin_outage(watchdog)
  hand_over([bo])
  wait(70s)
  expect_inboxes([ann, bo], ["alert 1"])
  FakeRelay.react_to(ann, reaction)
  end_outage(watchdog)
  watchdog
}

// Call this just as an outage ends.
pub fn begin_next_outage_40s_later(watchdog: HostProcess) {
  ended = now()
  wait(22s)
  begin_outage(watchdog)
  expect 39500ms <= now() - ended <= 40500ms
}

pub fn openings_and_closings(watchdog: HostProcess) -> List<Text> {
  log = watchdog.stderr()
  log.lines().filter_map(line => copy try line.strip_prefix("the feed is now "))
}

// What has reached the relay so far.
pub fn mails(to: Str = ann) -> List<OutgoingCall> { Checkpoint {}.outgoing_calls("MAIL {to}") }

pub const alert: Text = "Feed DOWN: 127.0.0.1:7000"
pub const recovery: Text = "Feed recovered: 127.0.0.1:7000"

pub fn subjects(to: Str = ann) -> List<Text> { mails(to).map(mail => mail.header("subject")) }

pub fn message_ids(to: Str = ann) -> List<Text> { mails(to).map(mail => mail.header("message-id")) }

// The second in which each mail went.
pub fn mail_times(to: Str = ann) -> List<Moment> {
  mails(to).filter_map(mail => zone.parse_email_date(mail.header("date"))?.moment())
}

pub fn expect_inboxes(people: [Str], inbox: [Text]) {
  for person in people { expect FakeRelay.inbox(person) == inbox }
}
