// feedwatch: holds a session open with a market-data feed, and mails whoever is on call when the
// feed goes down and when it recovers.
import cli
import settings
import sockets
import ./detector { RunLength, Thresholds }
import ./protocol
import ./session
import ./watch

// Watches a feed's heartbeats.
data Options {
  feed: settings.Peer,        // the feed to watch
  user: protocol.User,        // who to log in to the feed as
  interval: Period = 5s,      // the time between heartbeats
  down_after: RunLength = 3,  // how many missed heartbeats in a row begin an outage
  up_after: RunLength = 3,    // how many good heartbeats in a row end it
  max_backoff: Period = 30s,  // the longest wait before a reconnect
}

Options is cli.Cli {
  feed as "--feed HOST:PORT"
  user as "--user NAME"
}

type Period = Duration where it > 0s, "must be more than 0s"

// How long the work has to finish after a signal.
const grace = 30s

fn Options.watch_settings(self) -> watch.Settings {
  watch.Settings {
    feed: @feed,
    session: session.Settings {
      user: @user,
      interval: @interval,
      max_backoff: @max_backoff,
      max_unanswered: @down_after,
    },
    thresholds: Thresholds { down_after: @down_after, up_after: @up_after },
  }
}

fn main() -> u8 {
  options = cli.read<Options>("feedwatch") catch e { return cli.report(e) }
  _ = sockets.until_signal([:int, :term, :hup], grace, () => watch.run(options.watch_settings()))
  0
}
