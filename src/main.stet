// feedwatch: holds a session open with a market-data feed, and mails whoever is on call when the
// feed goes down and when it recovers.
import cli
import ./detector { RunLength }

// Watches a feed's heartbeats.
data Options {
  down_after: RunLength = 3,  // how many missed heartbeats in a row begin an outage
  up_after: RunLength = 3,    // how many good heartbeats in a row end it
}

Options is cli.Cli

fn main() -> u8 {
  _ = cli.read<Options>("feedwatch") catch e { return cli.report(e) }
  0
}
