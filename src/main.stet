// feedwatch: holds a session open with a market-data feed, and mails whoever is on call when the
// feed goes down and when it recovers.
import cli
import error
import io
import settings
import sockets
import tasks
import ./detector { RunLength, Thresholds }
import ./protocol
import ./sequence { Sequence }
import ./session
import ./store { Store }
import ./watch

// Watches a feed's heartbeats.
data Options {
  feed: settings.Peer,        // the feed to watch
  user: protocol.User,        // who to log in to the feed as
  state: cli.File,            // where to keep what has to outlast a restart
  interval: Period = 5s,      // the time between heartbeats
  down_after: RunLength = 3,  // how many missed heartbeats in a row begin an outage
  up_after: RunLength = 3,    // how many good heartbeats in a row end it
  max_backoff: Period = 30s,  // the longest wait before a reconnect
}

Options is cli.Cli {
  feed as "--feed HOST:PORT"
  user as "--user NAME"
  state as "--state FOLDER"
}

type Period = Duration where it > 0s, "must be more than 0s"

// How long the work has to finish after a signal.
const grace = 30s

fn Options.watch_settings(self) -> watch.Settings {
  watch.Settings {
    feed: @feed,
    session: session.Settings {
      user: @user,
      interval: @interval,
      max_backoff: @max_backoff,
      max_unanswered: @down_after,
    },
    thresholds: Thresholds { down_after: @down_after, up_after: @up_after },
  }
}

fn run(options: Options) {
  folder = options.state.path()
  io.make_folders(folder)

  // Two watchdogs would send every mail twice.
  _lock = io.lock("{folder}/lock", 0s) catch io.Error { reason: :busy, .. } {
    fail error.other("another feedwatch is using {folder.display()}")
  }

  state_file: Path = "{folder}/state.json"
  with Store = store.load(state_file) {
    numbers = Sequence.resume(Store.reserved_on_disk())
    Store.reserve_ahead_of(numbers)
    store.save(state_file)

    _ = sockets.until_signal(
      [:int, :term, :hup],
      grace,
      () => tasks.all(
        () => watch.run(options.watch_settings(), numbers),
        () => store.keep_saved(state_file),
      ),
    )

    store.save(state_file)
  }
}

fn main() -> u8 {
  options = cli.read<Options>("feedwatch") catch e { return cli.report(e) }
  run(options) catch e { return io.report(1, "feedwatch: {e}") }
  0
}
