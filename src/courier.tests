import io
import sim
import system { Disks, FakeDisk, FakeLog }
import ./outage { Outage }
import ./people { Address }

type Trouble = refused | deferred | unconfirmed | down

// It stands in for the Relay port, with no SMTP. It accepts everyone that it isn't deferring or
// refusing, unless it has trouble with all mail or with that outage's alert. `answer_next` or a
// simulation adds other trouble.
shared type InstantRelay {
  mails: List<Text> = [],
  deferring: List<Address> = [],
  refusing: List<Address> = [],
  trouble: Trouble? = none,
  stuck_alerts: Map<Text, Trouble> = Map(),
}

fn InstantRelay.trouble_with(self, letter: Letter) -> Trouble? {
  if letter.kind is :alert and @stuck_alerts.get(letter.outage.id) is some(trouble) {
    return trouble
  }

  @trouble
}

InstantRelay is Relay {
  fn send(edit self, letter: Letter) -> Relay.send {
    if @trouble_with(letter) is some(trouble) {
      return :done(match trouble {
        :refused => :answered([], [])
        :deferred => :answered([], letter.to)
        :unconfirmed => :in_doubt
        :down => :unavailable
      })
    }

    kind = if letter.kind is :alert { "alert" } else { "recovery" }
    accepted = letter.to.filter(person => not @deferring.has(person) and not @refusing.has(person))
    if not accepted.is_empty() {
      @mails.push("{kind} {letter.outage.id} to {accepted.join(" ")}")
    }

    :done(:answered(accepted, letter.to.filter(person => @deferring.has(person))))
  }
}

with Relay = InstantRelay {},
  Store = store.empty(),
  Fs, Disk, Disks, FileInfo, FileControl = FakeDisk.new()

const ann: Address = "ann@ops.test"
const bo: Address = "bo@ops.test"
const cy: Address = "cy@ops.test"

// Runs the courier, and the task that saves the state, while the story plays.
fn with_courier(story: fn()) { with_courier_for([ann], story) }

fn with_courier_for(on_call: [Address], story: fn()) {
  Fs.files["on-call"] = on_call.join("\n").into_bytes()
  rota = Rota.load("on-call")
  tasks.cancel_when(story, () => {
    with Relay = Unhurried {} {
      _ = tasks.all(() => run(rota), () => store.keep_saved("state.json"))
    }
  })
}

// Like the real one, it waits for the answer to a mail that's been handed over when it's stopped.
type Unhurried {}

Unhurried is Relay {
  fn send(self, letter: Letter) -> Relay.send { tasks.uncanceled(10m, () => Relay.send(letter)) }
}

// Takes this long over each try that fails.
type SlowToFail { time: Duration }

SlowToFail is Relay {
  fn send(self, letter: Letter) -> Relay.send {
    :done(delivery) = Relay.send(letter) else panic("the fake answers at once")
    if delivery is :in_doubt or delivery.reached_nobody() { _ = tasks.sleep(@time) }
    :done(delivery)
  }
}

fn with_slow_relay(time: Duration, story: fn()) {
  with Relay = SlowToFail { time } { with_courier(story) }
}

fn go_down(id: Str, then_wait: Duration) {
  outage = Outage { id, began: Clock.now(), missed: 3, cause: "silence", attempts: 1 }
  store.change_outages(outages => outages.begin(outage))
  _ = tasks.sleep(then_wait)
}

fn come_up(then_wait: Duration) {
  now = Clock.now()
  store.change_outages(outages => outages.end(now))
  _ = tasks.sleep(then_wait)
}

// Returns the mail that this calls for.
fn flip_feed(id: Int) -> Text {
  if Store.outages().is_ongoing() {
    come_up(then_wait: 0s)
    return "recovery {id} to {ann}"
  }

  go_down("{id}", then_wait: 0s)
  "alert {id} to {ann}"
}

fn hand_over(to: [Address], then_wait: Duration) {
  io.save("on-call", to.join("\n"))
  _ = tasks.sleep(then_wait)
}

// Those of Ann, Bo and Cy whose seats are true.
fn chosen(seats: [Bool; 3]) -> List<Address> {
  var people = List<Address>()
  for seat, person in [ann, bo, cy] {
    if seats[seat] { people.push(person) }
  }

  people
}

// The first word of each mail about an outage that has reached a person.
fn kinds_of_mail(id: Int, person: Address) -> List<Text> {
  mails = Relay.mails.filter(mail => mail.contains(" {id} to ") and mail.contains(person))
  mails.map(mail => copy mail.cut(' ').0)
}

fn expect_each_recovery_after_its_alert() {
  expect before Relay.send(letter) {
    letter.kind is :alert
      or any Relay.send(earlier) returned :done(:answered(accepted, _)) {
        earlier.kind is :alert and earlier.outage.id == letter.outage.id and accepted.size > 0
      }
  }
}

test "an outage that ends while the relay fails still has its alert sent before its recovery" {
  var answers = List<Delivery>()
  for _ in 0..4 {
    answers.push(each<Delivery>(:unavailable, :in_doubt, :answered([], [])))
  }

  for answer in answers { Relay.send.answer_next(:done(answer)) }

  with_courier(() => {
    go_down("A", then_wait: 1s)
    come_up(then_wait: 1s)
    go_down("B", then_wait: 1s)
    come_up(then_wait: 10m)
  })

  expect_each_recovery_after_its_alert()
  a: List<Text> = ["alert A to {ann}", "recovery A to {ann}"]
  b: List<Text> = ["alert B to {ann}", "recovery B to {ann}"]

  // B may only go first if A is in doubt, or was refused in the round that B gets through in.
  if answers.has(:in_doubt) {
    expect Relay.mails == a + b or Relay.mails == b + a
  } else if answers[2..] == [:unavailable, :answered([], [])] {
    expect Relay.mails == b + a
  } else {
    expect Relay.mails == a + b
  }
}

test "whatever is lost or late, each outage is announced, and its recovery at most once after" {
  with_courier(() => {
    simulate(() => {
      go_down("A", then_wait: 1s)
      come_up(then_wait: 1s)
      go_down("B", then_wait: 1m)
      come_up(then_wait: 1m)
    })

    _ = tasks.sleep(3h)
  })

  expect_each_recovery_after_its_alert()
  for id in ["A", "B"] {
    expect Relay.mails.has("alert {id} to {ann}")
    expect Relay.mails.count(mail => mail.starts_with("recovery {id}")) <= 1
  }
}

test "the on-call file is read for each mail, and a broken one leaves the last list in force" {
  with_courier(() => {
    io.save("on-call", "bo@ops.test")
    go_down("A", then_wait: 1m)
    io.save("on-call", each("", "cy"))
    come_up(then_wait: 1m)
    io.remove("on-call")
    go_down("B", then_wait: 1m)
  })

  expect Relay.mails
    == ["alert A to bo@ops.test", "recovery A to bo@ops.test", "alert B to bo@ops.test"]
}

// What the on-call file holds for a minute, at the start of which there may be an outage.
type ShiftWithTypos { listed: [Bool; 3], typo_at: u8?, is_removed: Bool, has_outage: Bool }
type ShiftsWithTypos = List<ShiftWithTypos> where it.size <= 12

test "each mail goes to the last good list, and to the good addresses of a later file" (
  shifts: ShiftsWithTypos,
) {
  var expected = List<Text>(), last_good: List<Text> = [ann], latest = List<Text>()
  with_courier(() => {
    for index, shift in shifts {
      var lines = chosen(shift.listed).map(person => "{person}")
      if not shift.is_removed and not lines.is_empty() {
        latest = lines
        if shift.typo_at is none { last_good = lines }
      }

      if shift.typo_at is some(at) { lines.insert(Int(at) % (lines.size + 1), "di at ops.test") }
      if shift.is_removed { io.remove("on-call") } else { io.save("on-call", lines.join("\n")) }
      if shift.has_outage {
        go_down("{index}", then_wait: 1s)
        come_up(then_wait: 1s)
        on_call = Set.of(last_good + latest).keys().join(" ")
        expected += ["alert {index} to {on_call}", "recovery {index} to {on_call}"]
      }

      _ = tasks.sleep(61s)
    }
  })

  expect Relay.mails == expected
}

// Waits until the relay has had this many more calls, and returns the seconds before each.
fn waits_between_tries(count: Int) -> List<Int> {
  var waits = List<Int>()
  for _ in 0..count {
    calls = Relay.send.calls.size
    var seconds = 0
    while Relay.send.calls.size == calls {
      _ = tasks.sleep(1s)
      seconds += 1
    }

    waits.push(seconds)
  }

  waits
}

test "a mail that didn't go is tried again within 30 seconds, and the next mail starts afresh" {
  trouble: Delivery = each(:unavailable, :answered([], [ann]))
  with_courier(() => {
    for _ in 0..7 { Relay.send.answer_next(:done(trouble)) }
    go_down("A", then_wait: 500ms)
    expect waits_between_tries(7) == [1, 2, 4, 8, 16, 30, 30]
    Relay.send.answer_next(:done(trouble))
    come_up(then_wait: 500ms)
    expect waits_between_tries(1) == [1]
  })

  expect Relay.mails == ["alert A to {ann}", "recovery A to {ann}"]
}

test "an alert in doubt is sent again at doubling waits, from 30 seconds up to an hour" {
  with_courier(() => {
    for _ in 0..8 { Relay.send.answer_next(:done(:in_doubt)) }
    go_down("A", then_wait: 500ms)
    expect waits_between_tries(8) == [30, 60, 120, 240, 480, 960, 1920, 3600]
    come_up(then_wait: 1s)
    Relay.send.answer_next(:done(:in_doubt))
    go_down("B", then_wait: 500ms)
    expect waits_between_tries(1) == [30]
  })
}

test "once a later alert has got through, a stuck alert's waits double up to an hour" {
  sim.set_max_delay(0ms)
  trouble: Trouble = each(:refused, :deferred, :down)
  with_courier(() => {
    Relay.stuck_alerts["A"] = :refused
    go_down("A", then_wait: 5m)
    come_up(then_wait: 0s)
    go_down("B", then_wait: 500ms)
    expect Relay.mails == ["alert B to {ann}"]
    Relay.stuck_alerts["A"] = trouble
    expect waits_between_tries(9) == [30, 60, 120, 240, 480, 960, 1920, 3600, 3600]
  })
}

test "a new alert that's put off is tried again as soon as ever, though another is stuck" {
  with_courier(() => {
    Relay.stuck_alerts["A"] = :refused
    Relay.stuck_alerts["B"] = :deferred
    go_down("A", then_wait: 5m)
    come_up(then_wait: 0s)
    go_down("B", then_wait: 500ms)
    _ = Relay.stuck_alerts.swap_remove("B")
    _ = tasks.sleep(1s)
    expect Relay.mails == ["alert B to {ann}"]
  })
}

test "many refusals that are each quick don't add up to hold up a new alert" {
  with_slow_relay(400ms, () => {
    for id in 0..10 {
      Relay.stuck_alerts["{id}"] = :refused
      go_down("{id}", then_wait: 1m)
      come_up(then_wait: 0s)
    }

    go_down("last", then_wait: 500ms)
    expect Relay.mails == ["alert last to {ann}"]
  })
}

test "someone else's alert holds up neither the recovery mail nor the next alert" {
  trouble: Trouble = each(:deferred, :unconfirmed)
  with_slow_relay(10s, () => {
    io.save("on-call", "{ann}\n{bo}")
    Relay.deferring = [bo]
    go_down("A", then_wait: 500ms)
    Relay.stuck_alerts["A"] = trouble
    _ = tasks.sleep(1m + each(0s, 10s, 20s, 30s))
    come_up(then_wait: 10100ms)
    expect Relay.mails == ["alert A to {ann}", "recovery A to {ann}"]
    go_down("B", then_wait: 10100ms)
    expect Relay.mails[2..] == ["alert B to {ann}"]
  })
}

test "an address that's deferred is tried again after a wait, without those who have the alert" {
  with_courier(() => {
    io.save("on-call", "{ann}\n{bo}\n{cy}")
    Relay.send.answer_next(:done(:answered([ann, bo], [cy])))
    go_down("A", then_wait: 500ms)
    expect Relay.mails == []
    _ = tasks.sleep(1m)
  })

  expect Relay.mails == ["alert A to {cy}"]
}

test "someone who is deferred until after the outage gets the alert before the recovery mail" {
  with_courier(() => {
    io.save("on-call", "{ann}\n{bo}")
    Relay.deferring = [bo]
    go_down("A", then_wait: 1m)
    come_up(then_wait: 1m)
    expect Relay.mails == ["alert A to {ann}", "recovery A to {ann}"]
    Relay.deferring = []
    _ = tasks.sleep(1m)
  })

  expect Relay.mails[2..] == ["alert A to {bo}", "recovery A to {bo}"]
}

// The relay defers some people for a while, at the start of which the feed may go down or come up.
type DeferralPeriod { defers: [Bool; 3], flips_feed: Bool, seconds: u8 }
type DeferralPeriods = List<DeferralPeriod> where it.size <= 8

// `outages` counts those that have begun.
fn DeferralPeriod.play(self, edit outages: Int) {
  Relay.deferring = chosen(@defers)
  if @flips_feed {
    if not Store.outages().is_ongoing() { outages += 1 }
    _ = flip_feed(outages)
  }

  _ = tasks.sleep(1s * Int(@seconds))
}

test "whoever is deferred, each person's alert comes first, and neither mail twice" (
  periods: DeferralPeriods,
) {
  team = [ann, bo, cy]
  var outages = 0
  with_courier(() => {
    io.save("on-call", team.join("\n"))
    for period in periods { period.play(edit outages) }

    if Store.outages().is_ongoing() { come_up(then_wait: 1m) }
    Relay.deferring = []
    _ = tasks.sleep(5m)
  })

  for id in 1..=outages {
    expect Relay.mails.any(mail => mail.starts_with("alert {id} "))
    for person in team {
      kinds = kinds_of_mail(id, person)

      // Only a later outage can take the place of mails that a person is still owed.
      expect kinds == ["alert", "recovery"]
        or (id < outages and (kinds == ["alert"] or kinds == []))
    }
  }
}

// An outage, what the relay does with its alert, and how long the feed is down and then up.
type AlertTrouble = Trouble where it is not :down
type Episode { trouble: AlertTrouble?, down_seconds: u8, up_seconds: u8 }
type Episodes = List<Episode> where it.size <= 6

// Only a try that's under way may hold up a mail.
test "whichever alerts are stuck, the other mails go at once, and those follow when they can" (
  episodes: Episodes,
  is_slow: Bool,
  ends_down: Bool,
) {
  try_time = if is_slow { 10s } else { 0s }
  at_once = try_time + 100ms
  var expected = List<Text>(), stuck = List<Int>()
  with_slow_relay(try_time, () => {
    for id, episode in episodes {
      if episode.trouble is some(trouble) {
        Relay.stuck_alerts["{id}"] = trouble
        stuck.push(id)
      }

      go_down("{id}", then_wait: at_once)
      if episode.trouble is none { expected.push("alert {id} to {ann}") }
      expect Relay.mails == expected
      _ = tasks.sleep(1s * Int(episode.down_seconds))
      come_up(then_wait: at_once)
      if episode.trouble is none { expected.push("recovery {id} to {ann}") }
      expect Relay.mails == expected
      _ = tasks.sleep(1s * Int(episode.up_seconds))
    }

    if ends_down {
      go_down("last", then_wait: at_once)
      expected.push("alert last to {ann}")
      expect Relay.mails == expected
    }

    Relay.stuck_alerts.clear()
    _ = tasks.sleep(1h + at_once)
  })

  late = Relay.mails[expected.size..]
  expect late.size == stuck.size * if ends_down { 1 } else { 2 }
  for id in stuck {
    at = late.find("alert {id} to {ann}") else panic("alert {id} was forgotten")
    if not ends_down { expect late.get(at + 1) == "recovery {id} to {ann}" }
  }
}

// The relay takes no mail for a while, at the start of which the feed goes down or comes up.
type RelayTrouble = Trouble where it is not :unconfirmed
type Stoppage { trouble: RelayTrouble, seconds: u8 }
type Stoppages = List<Stoppage> where it.size <= 8

test "however the relay takes no mail, the mails go in order within 30 seconds of its mending" (
  stoppages: Stoppages,
  flips_when_mended: Bool,
) {
  // Tries take no time, so the relay is always mended between rounds.
  sim.set_max_delay(0ms)
  var expected = List<Text>()
  with_courier(() => {
    for stoppage in stoppages {
      Relay.trouble = stoppage.trouble
      expected.push(flip_feed(expected.size / 2))
      _ = tasks.sleep(1s * Int(stoppage.seconds) + 10ms)
    }

    Relay.trouble = none
    if flips_when_mended { expected.push(flip_feed(expected.size / 2)) }
    _ = tasks.sleep(30s)
  })

  expect Relay.mails == expected
}

// A period of deferrals that may also mend the earlier alerts, or make the latest one stick.
type StuckAlertPeriod { deferrals: DeferralPeriod, sticks: AlertTrouble?, mends: Bool }
type StuckAlertPeriods = List<StuckAlertPeriod> where it.size <= 12
type StuckAlertPeriodsByRun = List<StuckAlertPeriods> where it.size <= 3

test "whatever is stuck, deferred or restarted, no alert is lost and no recovery mail misleads" (
  runs: StuckAlertPeriodsByRun,
) {
  team = [ann, bo, cy]
  var outages = 0, refused = Set<Int>()
  for periods in runs {
    with_courier_for(team, () => {
      for period in periods {
        Relay.deferring = chosen(period.deferrals.defers)
        if not Store.outages().is_ongoing() and period.deferrals.flips_feed { outages += 1 }
        if period.mends { Relay.stuck_alerts.clear() }
        if period.sticks is some(trouble) { Relay.stuck_alerts["{outages}"] = trouble }
        if period.sticks == :refused { refused.add(outages) }
        if period.deferrals.flips_feed { _ = flip_feed(outages) }
        _ = tasks.sleep(1s * Int(period.deferrals.seconds))

        // Nothing says that the feed is up, after the alert of an outage that's going on.
        alerted_at = Relay.mails.find_where(mail => mail.starts_with("alert {outages} "))
        if Store.outages().is_ongoing() and alerted_at is some(at) {
          expect Relay.mails[at..].all(mail => mail.starts_with("alert"))
        }
      }
    })
  }

  Relay.deferring = []
  Relay.stuck_alerts.clear()
  with_courier_for(team, () => {
    if Store.outages().is_ongoing() { come_up(then_wait: 0s) }
    _ = tasks.sleep(1m)
  })

  expect Store.outages() == Outages.new()
  for id in 1..=outages {
    expect Relay.mails.any(mail => mail.starts_with("alert {id} "))
    for person in team {
      kinds = kinds_of_mail(id, person)

      // Someone whose alert is refused for good can get the recovery mail alone.
      if refused.has(id) and kinds == ["recovery"] { continue }
      expect kinds == ["alert", "recovery"] or kinds == ["alert"] or kinds == []
    }
  }
}

test "nobody gets the alert again for coming back on call, or for a new spelling" {
  with_courier(() => {
    go_down("A", then_wait: 1s)
    hand_over([bo], then_wait: 5m)
    hand_over(["Ann@OPS.test", "BO@ops.test"], then_wait: 5m)
  })

  with_courier_for(["ANN@ops.test", bo], () => { _ = tasks.sleep(5m) })
  expect Relay.mails == ["alert A to {ann}", "alert A to {bo}"]
}

test "an outage that's over before the handover is noticed only has its recovery mail" {
  with_courier(() => {
    go_down("A", then_wait: 1s)
    hand_over([bo], then_wait: 10s)
    come_up(then_wait: 5m)
  })

  expect Relay.mails == ["alert A to {ann}", "recovery A to {ann} {bo}"]
}

test "someone who is refused as another gets the alert is left out of it, but not of the next" {
  with_courier_for([ann, bo], () => {
    Relay.send.answer_next(:done(:answered([ann], [])))
    go_down("A", then_wait: 5m)
    hand_over([cy], then_wait: 5m)
    hand_over([bo], then_wait: 5m)
    expect Relay.mails == ["alert A to {cy}"]
    hand_over([ann], then_wait: 0s)
    come_up(then_wait: 1s)
    go_down("B", then_wait: 1s)
    hand_over([bo], then_wait: 70s)
  })

  expect Relay.mails[2..] == ["alert B to {ann}", "alert B to {bo}"]
}

test "someone who was refused before anybody had the alert gets it on coming back" {
  with_courier(() => {
    Relay.trouble = :refused
    go_down("A", then_wait: 5m)
    Relay.trouble = none
    hand_over([bo], then_wait: 5m)
    hand_over([ann], then_wait: 70s)
  })

  expect Relay.mails == ["alert A to {bo}", "alert A to {ann}"]
}

test "a newcomer doesn't wait for the next try of an alert that's in doubt" {
  is_announced = each(false, true)
  with_courier(() => {
    if not is_announced { Relay.trouble = :unconfirmed }
    go_down("A", then_wait: 1s)
    Relay.trouble = :unconfirmed
    hand_over([bo], then_wait: 70m)
    Relay.trouble = none
    hand_over([cy], then_wait: 70s)
  })

  expect Relay.mails
    == if is_announced { ["alert A to {ann}", "alert A to {bo} {cy}"] } else { ["alert A to {cy}"] }
}

test "a newcomer's alert that's put off or in doubt has the same waits as any other" {
  sim.set_max_delay(0ms)
  trouble: Trouble = each(:down, :deferred, :unconfirmed)
  with_courier(() => {
    go_down("A", then_wait: 500ms)
    Relay.trouble = trouble
    hand_over([bo], then_wait: 1m)
    expect waits_between_tries(6)
      == if trouble is :unconfirmed { [30, 60, 120, 240, 480, 960] } else { [1, 2, 4, 8, 16, 30] }
  })
}

test "a newcomer's alert waits for the relay past the outage's end, the next one and a restart" {
  is_down_again = each(false, true)
  is_restarted = each(false, true)
  with_courier(() => {
    go_down("A", then_wait: 1s)
    Relay.trouble = :down
    hand_over([bo], then_wait: 5m)
    come_up(then_wait: 5m)
    if is_down_again { go_down("B", then_wait: 5m) }
    Relay.trouble = none

    if not is_restarted { _ = tasks.sleep(31s) }
  })

  if is_restarted {
    with_courier_for([bo], () => { _ = tasks.sleep(1s) })
  }

  expect Relay.mails[..4]
    == ["alert A to {ann}", "recovery A to {ann}", "alert A to {bo}", "recovery A to {bo}"]
  expect Relay.mails[4..] == if is_down_again { ["alert B to {bo}"] } else { [] }
}

test "a newcomer's alert that's stuck holds up neither the recovery mail nor the next alert" {
  trouble = each(Trouble.all)
  with_courier(() => {
    go_down("A", then_wait: 1s)
    Relay.trouble = :down
    hand_over([bo], then_wait: 5m)
    come_up(then_wait: 1s)
    go_down("B", then_wait: 1m)
    Relay.trouble = none
    Relay.stuck_alerts["A"] = trouble
    _ = tasks.sleep(31s)
  })

  expect Relay.mails == ["alert A to {ann}", "recovery A to {ann}", "alert B to {bo}"]
}

// Who is on call for at least 70 seconds, and whom the relay refuses for good meanwhile. The feed
// may go down or come up at the end.
type ShiftWithRefusals {
  listed: [Bool; 3],
  refuses: [Bool; 3],
  extra_seconds: u8,
  flips_feed: Bool,
}

type ShiftsWithRefusals = List<ShiftWithRefusals> where it.size <= 8
type ShiftsWithRefusalsByRun = List<ShiftsWithRefusals> where it.size <= 3

// The mails that README.md's "Handovers" calls for. Whoever is on call during an outage gets its
// alert once, but once somebody has it, a refused address is left alone until a restart. The
// recovery mail goes to those who have the alert, and to whoever is on call by then.
type Model {
  outages: Int = 0,
  is_down: Bool = false,
  alerted: List<Address> = [],
  refused: List<Address> = [],
  mails: List<Text> = [],
}

fn Model.alert(edit self, on_call: [Address], refusing: [Address]) {
  if not @is_down { return }
  tried = on_call.filter(person => not @alerted.has(person) and not @refused.has(person))
  accepted = tried.filter(person => not refusing.has(person))
  if accepted.size > 0 { @mails.push("alert {@outages} to {accepted.join(" ")}") }
  @alerted += accepted
  if @alerted.size > 0 { @refused += tried.filter(person => refusing.has(person)) }
}

fn Model.recover(edit self, on_call: [Address]) {
  everyone = Set.of(@alerted + on_call).keys()
  @mails.push("recovery {@outages} to {everyone.join(" ")}")
  self = Model { outages: @outages + 1, mails: @mails }
}

test "with handovers, refusals and restarts, the mails agree with a plain model" (
  runs: ShiftsWithRefusalsByRun,
) {
  var model = Model {}, on_call: List<Address> = [ann]
  for shifts in runs {
    with_courier_for(copy on_call, () => {
      model.refused = []
      model.alert(on_call, Relay.refusing)
      _ = tasks.sleep(1s)
      for shift in shifts {
        // A file that lists nobody leaves the same people on call.
        if shift.listed.has(true) { on_call = chosen(shift.listed) }
        Relay.refusing = chosen(shift.refuses)
        hand_over(chosen(shift.listed), then_wait: 70s)
        model.alert(on_call, Relay.refusing)
        expect Relay.mails == model.mails
        _ = tasks.sleep(1s * Int(shift.extra_seconds))
        if not shift.flips_feed { continue }

        if model.is_down {
          // An alert that everybody has refused gets through in the next round.
          Relay.refusing = []
          _ = tasks.sleep(31s)
          model.alert(on_call, Relay.refusing)
          model.recover(on_call)
          come_up(then_wait: 1s)
        } else {
          model.is_down = true
          model.alert(on_call, Relay.refusing)
          go_down("{model.outages}", then_wait: 1s)
        }
      }
    })
  }

  expect Relay.mails == model.mails
}

// For a while, these people are on call, and the relay is down or defers some people.
type ShiftWithDeferrals { listed: [Bool; 3], is_relay_down: Bool, deferrals: DeferralPeriod }
type ShiftsWithDeferrals = List<ShiftWithDeferrals> where it.size <= 10
type ShiftsWithDeferralsByRun = List<ShiftsWithDeferrals> where it.size <= 3

fn ShiftWithDeferrals.play(self, edit on_call: List<Address>, edit outages: Int) {
  if @listed.has(true) { on_call = chosen(@listed) }
  hand_over(on_call, then_wait: 0s)
  Relay.trouble = if @is_relay_down { :down } else { none }
  @deferrals.play(edit outages)
}

test "whatever came before, whoever is on call has the alert in time, and nobody has a mail twice" (
  runs: ShiftsWithDeferralsByRun,
) {
  var outages = 0, on_call: List<Address> = [ann]
  for shifts in runs {
    with_courier_for(copy on_call, () => {
      for shift in shifts {
        shift.play(edit on_call, edit outages)
        if Store.outages().is_ongoing()
            and not shift.is_relay_down
            and shift.deferrals.seconds >= 70 {
          for person in on_call {
            expect Relay.deferring.has(person) or kinds_of_mail(outages, person) == ["alert"]
          }
        }
      }
    })
  }

  Relay.trouble = none
  Relay.deferring = []
  with_courier_for(on_call, () => {
    if Store.outages().is_ongoing() { come_up(then_wait: 0s) }
    _ = tasks.sleep(5m)
  })

  expect Store.outages() == Outages.new()
  for id in 1..=outages {
    for person in [ann, bo, cy] {
      kinds = kinds_of_mail(id, person)
      expect kinds.size <= 1 or kinds == ["alert", "recovery"]
    }
  }
}

test "someone's deferred recovery mail keeps neither mail from a newcomer" {
  is_down_again = each(false, true)
  with_courier(() => {
    go_down("A", then_wait: 1s)
    Relay.trouble = :down
    hand_over([bo], then_wait: 75s)
    come_up(then_wait: 1s)
    if is_down_again { go_down("B", then_wait: 1s) }
    Relay.deferring = [ann]
    Relay.trouble = none
    _ = tasks.sleep(31s)
  })

  expect Relay.mails
    == ["alert A to {ann}", "alert A to {bo}", "recovery A to {bo}"]
      + if is_down_again { ["alert B to {bo}"] } else { [] }
}

test "someone's deferred recovery mail keeps neither mail from another whose alert was deferred" {
  with_courier_for([ann, bo, cy], () => {
    Relay.deferring = [bo, cy]
    go_down("1", then_wait: 1m)
    Relay.deferring = [ann, bo, cy]
    come_up(then_wait: 5m)
    Relay.deferring = each<List<Address>>([ann], [ann, cy])
    _ = tasks.sleep(31s)
  })

  expect kinds_of_mail(1, bo) == ["alert", "recovery"]
}

test "whatever came before, no mail is kept from anybody by someone who is still deferred" (
  shifts: ShiftsWithDeferrals,
) {
  var outages = 0, on_call: List<Address> = [ann]
  with_courier(() => {
    for shift in shifts { shift.play(edit on_call, edit outages) }

    if Store.outages().is_ongoing() { come_up(then_wait: 0s) }
  })

  // A restart ends the long waits.
  stuck = each(ann, bo, cy)
  Relay.trouble = none
  Relay.deferring = [stuck]
  with_courier_for(on_call, () => { _ = tasks.sleep(1m) })

  sent = Relay.mails.size
  Relay.deferring = []
  with_courier_for(on_call, () => { _ = tasks.sleep(1s) })
  expect Store.outages() == Outages.new()
  for mail in Relay.mails[sent..] { expect mail.ends_with(" to {stuck}") }
}

test "the log names whoever is still owed the alert after a try" with Log = FakeLog.new() {
  (delivery, owed) = each<(Delivery, List<Address>)>(
    (:unavailable, [ann, bo]),
    (:answered([], [ann, bo]), [ann, bo]),
    (:answered([ann], [bo]), [bo]),
    (:answered([], [ann]), [ann]),
  )
  Relay.send.answer_next(:done(delivery))
  with_courier_for([ann, bo], () => go_down("A", then_wait: 500ms))
  expect Log.lines.filter(line => not line.starts_with("sent"))
    == owed.map(person => `couldn't send the alert to "` + person + `"`)
}

test "an alert isn't repeated for a stop that comes just as the relay takes it" {
  with_courier(() => {
    Relay.deferring = [ann]
    go_down("A", then_wait: 500ms)
    Relay.deferring = []
    _ = tasks.sleep(500ms + 1ms * each(0..40))
  })

  with_courier(() => { _ = tasks.sleep(1s) })
  expect Relay.mails == ["alert A to {ann}"]
}
