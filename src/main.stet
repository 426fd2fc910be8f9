// feedwatch: holds a session open with a market-data feed, and mails whoever is on call when the
// feed goes down and when it recovers.
import cli
import error
import io
import settings
import sockets
import tasks
import ./courier
import ./detector { Detector, RunLength, Thresholds }
import ./on_call
import ./protocol
import ./relay { Relay, SmtpRelay }
import ./sequence { Sequence }
import ./session { Session }
import ./store { Store }
import ./watch

// Watches a feed's heartbeats, and mails whoever is on call about each outage.
data Options {
  feed: settings.Peer,                    // the feed to watch
  user: protocol.User,                    // who to log in to the feed as
  on_call: cli.File,                      // the addresses to mail, one on each line
  from: on_call.Address,                  // the address that the mails come from
  relay: settings.Peer,                   // the SMTP relay
  relay_tls: relay.Security = :starttls,  // how to encrypt the connection to it
  relay_user: Text?,                      // who to sign in to it as, with RELAY_PASSWORD
  state: cli.File,                        // where to keep what has to outlast a restart
  interval: Period = 5s,                  // the time between heartbeats
  down_after: RunLength = 3,              // how many missed heartbeats in a row begin an outage
  up_after: RunLength = 3,                // how many good heartbeats in a row end it
  max_backoff: Period = 30s,              // the longest wait before a reconnect
}
  where relay_user is none or relay_tls is not :off,
    "--relay-user needs TLS, to protect the password"

Options is cli.Cli {
  feed as "--feed HOST:PORT"
  user as "--user NAME"
  on_call as "--on-call FILE"
  from as "--from ADDRESS"
  relay as "--relay HOST:PORT"
  relay_tls as "--relay-tls"
  relay_user as "--relay-user NAME"
  state as "--state FOLDER"
}

type Period = Duration where it > 0s, "must be more than 0s"

// How long the work has to finish after a signal.
const grace = 30s

fn Options.watch_settings(self) -> watch.Settings {
  watch.Settings {
    feed: @feed,
    session: session.Settings {
      user: @user,
      interval: @interval,
      max_backoff: @max_backoff,
      max_unanswered: @down_after,
    },
    thresholds: Thresholds { down_after: @down_after, up_after: @up_after },
  }
}

fn Options.relay_account(self) -> relay.Account? {
  user = try @relay_user
  password =
    settings.secret("RELAY_PASSWORD") else fail error.other("--relay-user needs RELAY_PASSWORD")
  relay.Account { user, password }
}

fn Options.smtp_relay(self) -> SmtpRelay {
  SmtpRelay {
    peer: @relay,
    security: @relay_tls,
    account: @relay_account(),
    sender: @from,
    host_name: relay.own_host_name(),
    feed_name: "{@feed.host}:{@feed.port}",
  }
}

fn run(options: Options) {
  // Each option reaches the rule that it's for.
  claim before Detector.new(thresholds, _) {
    thresholds.down_after == options.down_after and thresholds.up_after == options.up_after
  }

  claim before Session.new(given, _, _) {
    given.interval == options.interval and given.max_unanswered == options.down_after
  }

  smtp_relay = options.smtp_relay()
  rota = on_call.Rota.load(options.on_call.path()) catch e {
    fail error.other("can't tell who is on call: {e}")
  }

  folder = options.state.path()
  io.make_folders(folder)

  // Two watchdogs would send every mail twice.
  _lock = io.lock("{folder}/lock", 0s) catch io.Error { reason: :busy, .. } {
    fail error.other("another feedwatch is using {folder.display()}")
  }

  state_file: Path = "{folder}/state.json"
  with Store = store.load(state_file), Relay = smtp_relay {
    numbers = Sequence.resume(Store.reserved_on_disk())
    Store.reserve_ahead_of(numbers)
    store.save(state_file)

    (problem, _) = sockets.until_signal([:int, :term, :hup], grace, () => {
      _ = tasks.all(
        () => watch.run(options.watch_settings(), numbers),
        () => courier.run(rota),
        () => store.keep_saved(state_file),
      )

      save_last_changes(state_file)
    })

    if problem is some(e) { fail e }
  }
}

// The courier may have settled a mail after the signal. This returns its failure, since failing
// would end the program by the signal, and not with its own exit code.
fn save_last_changes(state_file: Path) -> error.Error? {
  store.save(state_file) catch e { return error.other("{e}") }
  none
}

fn main() -> u8 {
  options = cli.read<Options>("feedwatch") catch e { return cli.report(e) }
  run(options) catch e { return io.report(1, "feedwatch: {e}") }
  0
}
