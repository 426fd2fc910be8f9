// feedwatch: holds a session open with a market-data feed, and mails whoever is on call when the
// feed goes down and when it recovers.
import cli
import error
import io
import settings
import sockets
import tasks
import ./courier
import ./detector { Detector, RunLength, Thresholds }
import ./hours
import ./hours_file
import ./on_call
import ./people
import ./protocol
import ./relay { Relay, SmtpRelay }
import ./sequence { Sequence }
import ./session { Session }
import ./store { Store }
import ./watch
import ./wording { clock_time }

// Watches a feed's heartbeats, and mails whoever is on call about each outage.
data Options {
  feed: settings.Peer?,                   // the feed to watch (required)
  user: protocol.User?,                   // who to log in to the feed as (required)
  on_call: cli.File?,                     // the addresses to mail, one on each line (required)
  from: people.Address?,                  // the address that the mails come from (required)
  relay: settings.Peer?,                  // the SMTP relay (required)
  relay_tls: relay.Security = :starttls,  // how to encrypt the connection to it
  relay_user: Text?,                      // who to sign in to it as, with RELAY_PASSWORD
  state: cli.File?,                       // where to keep what has to outlast a restart (required)
  hours: cli.File?,                       // when the feed is open, if not always
  interval: Period = 5s,                  // the time between heartbeats
  down_after: RunLength = 3,              // how many missed heartbeats in a row begin an outage
  up_after: RunLength = 3,                // how many good heartbeats in a row end it
  max_backoff: Period = 30s,              // the longest wait before a reconnect
  command: Command?,
}
  where relay_user is none or relay_tls is not :off,
    "--relay-user needs TLS, to protect the password"

Options is cli.Cli {
  feed as "--feed HOST:PORT"
  user as "--user NAME"
  on_call as "--on-call FILE"
  from as "--from ADDRESS"
  relay as "--relay HOST:PORT"
  relay_tls as "--relay-tls"
  relay_user as "--relay-user NAME"
  state as "--state FOLDER"
  hours as "--hours FILE"
  command as "COMMAND"
}

type Command =
  // only print when the feed is open in the seven days from DATE, which needs no option
  | hours(file: cli.File, date: hours.FirstDay)

// The options that watching needs. `cli` would demand them of a command too, so `required` does.
data Required {
  feed: settings.Peer,
  user: protocol.User,
  on_call: Path,
  from: people.Address,
  relay: settings.Peer,
  state: Path,
}

type Period = Duration where it > 0s, "must be more than 0s"

// How long the work has to finish after a signal.
const grace = 30s

fn Options.required(self) -> Required {
  Required {
    feed: @feed else fail missing("--feed"),
    user: @user else fail missing("--user"),
    on_call: @on_call?.path() else fail missing("--on-call"),
    from: @from else fail missing("--from"),
    relay: @relay else fail missing("--relay"),
    state: @state?.path() else fail missing("--state"),
  }
}

fn missing(option: LogLine) -> cli.Error { cli.invalid("feedwatch", "{option} is needed") }

fn Options.watch_settings(self, required: Required) -> watch.Settings {
  watch.Settings {
    feed: required.feed,
    session: session.Settings {
      user: required.user,
      interval: @interval,
      max_backoff: @max_backoff,
      max_unanswered: @down_after,
    },
    thresholds: Thresholds { down_after: @down_after, up_after: @up_after },
  }
}

fn Options.relay_account(self) -> relay.Account? {
  user = try @relay_user
  password =
    settings.secret("RELAY_PASSWORD") else fail error.other("--relay-user needs RELAY_PASSWORD")
  relay.Account { user, password }
}

fn Options.smtp_relay(self, required: Required) -> SmtpRelay {
  SmtpRelay {
    peer: required.relay,
    security: @relay_tls,
    account: @relay_account(),
    sender: required.from,
    host_name: relay.own_host_name(),
    feed_name: "{required.feed.host}:{required.feed.port}",
  }
}

fn run(options: Options, required: Required) {
  // Each option reaches the rule that it's for.
  claim before Detector.new(thresholds, _) {
    thresholds.down_after == options.down_after and thresholds.up_after == options.up_after
  }

  claim before Session.new(given, _, _) {
    given.interval == options.interval and given.max_unanswered == options.down_after
  }

  smtp_relay = options.smtp_relay(required)
  rota = on_call.Rota.load(required.on_call) catch e {
    fail error.other("can't tell who is on call: {e}")
  }

  hours_source = options.hours.map(file => hours_file.load(file.path()))

  folder = required.state
  io.make_folders(folder)

  // Two watchdogs would send every mail twice.
  _lock = io.lock("{folder}/lock", 0s) catch io.Error { reason: :busy, .. } {
    fail error.other("another feedwatch is using {folder.display()}")
  }

  state_file: Path = "{folder}/state.json"
  with Store = store.load(state_file), Relay = smtp_relay {
    numbers = Sequence.resume(Store.reserved_on_disk())
    Store.reserve_ahead_of(numbers)
    store.save(state_file)

    (problem, _) = sockets.until_signal([:int, :term, :hup], grace, () => {
      _ = tasks.all(
        () => watch.run(options.watch_settings(required), numbers, hours_source),
        () => courier.run(rota),
        () => store.keep_saved(state_file),
      )

      save_last_changes(state_file)
    })

    if problem is some(e) { fail e }
  }
}

// The courier may have settled a mail after the signal. This returns its failure, since failing
// would end the program by the signal, and not with its own exit code.
fn save_last_changes(state_file: Path) -> error.Error? {
  store.save(state_file) catch e { return error.other("{e}") }
  none
}

fn print_week(file: Path, date: hours.FirstDay) -> u8 {
  claim never uses network

  loaded = hours_file.load(file) catch e { return io.report(1, "feedwatch: {e}") }
  for stretch in loaded.hours.week_from(date) {
    Console.print("{clock_time(stretch.start)} to {clock_time(stretch.end)}")
  }

  0
}

pub fn main() -> u8 {
  options = cli.read<Options>("feedwatch") catch e { return cli.report(e) }
  if options.command is some(:hours(file, date)) { return print_week(file.path(), date) }

  required = options.required() catch e { return cli.report(e) }
  run(options, required) catch e { return io.report(1, "feedwatch: {e}") }
  0
}
