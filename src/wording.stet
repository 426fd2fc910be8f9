// What the mails say.
import time
import ./letters { Letter }
import ./outage { Outage }

const unknown_length: Text = "unknown, because the clock was set back"

pub fn subject(letter: Letter, feed: Str) -> Text {
  match letter.kind {
    :alert => "Feed DOWN: {feed}"
    :recovery => "Feed recovered: {feed}"
  }
}

pub fn body(letter: Letter, feed: Str) -> Text {
  match letter.kind {
    :alert => alert_body(letter.outage, feed)
    :recovery => recovery_body(letter.outage, feed)
  }
}

// An alert only has facts that don't change, since it may be sent again under the same Message-ID.
fn alert_body(outage: Outage, feed: Str) -> Text {
  """
    The feed at {feed} is down, after {outage.missed.with_noun("missed heartbeat", "missed heartbeats")} in a row.

    Down since: {clock_time(outage.began)}
    Last problem: {outage.cause}

    The watchdog keeps reconnecting, and will write again when the feed recovers.

    """
}

fn recovery_body(outage: Outage, feed: Str) -> Text {
  ended = outage.ended else panic("only an outage that's over has a recovery mail")
  """
    The feed at {feed} has recovered.

    Down since: {clock_time(outage.began)}
    Up since: {clock_time(ended)}
    Outage length: {length(ended - outage.began)}{open_hours_line(outage, ended)}
    Reconnect attempts: {outage.attempts}

    """
}

fn open_hours_line(outage: Outage, ended: Moment) -> Text {
  open_time = outage.open_time else return ""
  "\nWithin open hours: {if ended < outage.began { unknown_length } else { length(open_time) }}"
}

pub fn clock_time(moment: Moment) -> Text {
  at = time.time_of_day(moment)
  "{time.date(moment)} {at.hour.zero_pad(2)}:{at.minute.zero_pad(2)}:{at.second.zero_pad(2)} UTC"
}

fn length(outage: Duration) -> Text {
  if outage < 0s { return unknown_length }
  step = if outage < 1s { 1ms } else { 1s }
  time.format_duration((outage + step / 2).round_down(step))
}
