// Plays a heartbeat each second, `.` for a good one, `x` for a missed one and `z` for an excused
// one. Each change is shown with the heartbeat that decided it, and the one that it dates from.
fn changes(beats: Str, down_after: RunLength, up_after: RunLength) -> Text {
  var detector = Detector.new(Thresholds { down_after, up_after }, is_down: false)
  var seen = List<Text>()
  for second, mark in beats.bytes {
    beat: Beat = if mark == '.' { :good } else if mark == 'z' { :excused } else { :missed }
    match detector.record(beat, Moment.from_seconds(second)) {
      some(:went_down(since)) => seen.push("down at {second} since {since.seconds()}")
      some(:came_up(since)) => seen.push("up at {second} since {since.seconds()}")
      none => {}
    }
  }

  seen.join(", ")
}

test changes {
  "", 3, 2               => ""
  "xx.xx.xx.", 3, 2      => ""
  ".xxx", 3, 2           => "down at 3 since 1"
  "xxx.xxx.xxxxxx", 3, 2 => "down at 2 since 0"
  "xxx.x..", 3, 2        => "down at 2 since 0, up at 6 since 5"
  "xxx..xxx", 3, 2       => "down at 2 since 0, up at 4 since 3, down at 7 since 5"
  "xxzzzxx", 3, 2        => ""
  "xzxxx", 3, 2          => "down at 4 since 2"
  "xxxzzz.z..", 3, 2     => "down at 2 since 0, up at 9 since 8"
  "x.x", 1, 1            => "down at 0 since 0, up at 1 since 1, down at 2 since 2"
}

test "a detector that starts in an outage reports only its end" {
  var detector = Detector.new(Thresholds { down_after: 1, up_after: 2 }, is_down: true)
  due = Moment.epoch()
  expect detector.record(:missed, due) is none
  expect detector.record(:good, due) is none
  expect detector.record(:good, due + 1s) == :came_up(due)
}
