// The whole program against a plain model of when outages begin and end.
import time
import server/scenarios { wait, write_file }
import ../fake_feed { Feed, Mood }
import ../fake_relay { FakeRelay }
import ./helpers { feed_is, mails, scene, start_watchdog, utc }

with scenarios, Feed = fake_feed.new_feed(), FakeRelay = fake_relay.new_relay()

// What the feed does with one heartbeat.
table Turn        | mood: Mood | is_good: Bool | needs_reconnect: Bool {
  answer          | :healthy   | true          | false
  answer_slowly   | :slow      | true          | false
  answer_and_drop | :curt      | true          | true
  drop            | :dropping  | false         | true
  answer_in_part  | :cut_off   | false         | true
  reset           | :resetting | false         | true
}

type Turns = List<Turn> where it.size <= 30
type ShortRun = Int where 1 <= it <= 3

// The lines of the mails that these turns call for, worked out from SPEC.md and NOTES.md. With
// hours, `closed` has the turns in which the feed is closed, from 2s before to 3s after they're
// due.
fn model_mails(
  turns: [Turn],
  down_after: Int,
  up_after: Int,
  closed: List<Int>? = none,
) -> List<Text> {
  closed_turns = closed else []
  var lines = List<Text>(), down_since: Int? = none
  for end in 1..=turns.size {
    needed = if down_since is none { down_after } else { up_after }
    if end < needed { continue }
    first = end - needed
    match down_since {
      none => if turns[first..end].all(turn => not turn.is_good)
          and not closed_turns.any(index => first <= index < end) {
        lines.push("Down since: {turn_time(first)}")
        down_since = first
      }
      some(began) => if turns[first..end].all(turn => turn.is_good) {
        counted_from = if closed_turns.has(began - 1) { began } else { max(began - 1, 0) }
        var reconnects = turns[counted_from..end].count(turn => turn.needs_reconnect)

        // An opening gives up a session that's too new to have had a heartbeat answered.
        for index in max(began - 1, 0)..end {
          opens_next = closed_turns.has(index) and not closed_turns.has(index + 1)
          if opens_next and turns[index].needs_reconnect { reconnects += 1 }
        }

        lines.push("Down since: {turn_time(began)}")
        lines.push("Up since: {turn_time(first)}")
        if closed is not none {
          var open_time = 0s
          for second in 5 * began..5 * first {
            if not closed_turns.has((second + 2) / 5) { open_time += 1s }
          }

          lines.push("Within open hours: {time.format_duration(open_time)}")
        }

        lines.push("Reconnect attempts: {reconnects + if began == 0 { 1 } else { 0 }}")
        down_since = none
      }
    }
  }

  lines
}

fn turn_time(index: Int) -> Text { "2027-03-15 {after_noon(5 * (index + 1))} UTC" }

fn after_noon(seconds: Int) -> Text {
  "12:{(seconds / 60).zero_pad(2)}:{(seconds % 60).zero_pad(2)}"
}

// Returns the lines of the mails that the model knows about.
fn play_turns(turns: [Turn], options: Str) -> List<Text> {
  _ = start_watchdog("{options} --max-backoff 1s", at: utc("12:00:00"))
  wait(4s)
  for turn in turns { feed_is(turn.mood, 5s) }
  feed_is(:healthy, 2s)
  lines = mails().flat_map(mail => mail.body.lines().map(line => copy line))
  lines.filter(line => [" since: ", " hours: ", " attempts: "].any(label => line.contains(label)))
}

test "the mails agree with a plain model" (turns: Turns, down_after: ShortRun, up_after: ShortRun) {
  set_time_limit(120s)
  scene(() => {
    expect play_turns(turns, "--down-after {down_after} --up-after {up_after}")
      == model_mails(turns, down_after, up_after)
  })
}

type TurnIndex = Int where 0 <= it < 30
type TurnIndexes = List<TurnIndex> where it.size <= 30

test "with hours, the mails agree with a plain model" (
  turns: Turns,
  indexes: TurnIndexes,
  down_after: ShortRun,
  up_after: ShortRun,
) {
  set_time_limit(120s)
  closed = indexes.map(index => Int(index))
  closings = closed.map(
    index => "closed 2027-03-15 {after_noon(5 * index + 3)}-{after_noon(5 * index + 8)}\n"
  )
  scene(() => {
    write_file("hours", "zone UTC\nopen mon 00:00-24:00\n{closings.join("")}")
    expect play_turns(turns, "--hours hours --down-after {down_after} --up-after {up_after}")
      == model_mails(turns, down_after, up_after, closed)
  })
}
