// Turns the lines of an hours file into `Hours`.
import error
import time
import tzdata
import zone { Zone }
import ./comments { without_comment }
import ./hours { Hours, Weekday, day, week }
import ./spans { Span, Spans }

pub fn parse(text: Str) -> Hours {
  var found_zone: Zone? = none, open = List<Span>(), closed = List<Span>()
  for index, line in text.lines() {
    entry = without_comment(line)
    if entry.is_empty() { continue }
    number = index + 1
    (keyword, rest) = entry.cut(' ')
    value = rest else ""
    match keyword {
      "zone" => {
        if found_zone is not none { fail bad_line(number, "is a second zone") }
        found_zone = tzdata.load(value) else fail bad_line(number, "doesn't name a known zone")
      }
      "open" =>
        open += parse_open(value) else fail bad_line(number, "isn't like: open mon-fri 09:30-16:00")
      "closed" => closed.push(
        parse_closed(value) else fail bad_line(number, "isn't like: closed 2027-03-12 13:00-16:00")
      )
      else => fail bad_line(number, "doesn't begin with zone, open or closed")
    }
  }

  feed_zone = found_zone else fail error.other("it has no zone line")
  if open.is_empty() { fail error.other("it has no open line") }
  Hours { zone: feed_zone, open: Spans.of(open), closed: Spans.of(closed) }
}

fn bad_line(number: Int, problem: LogLine) -> error.Error { error.other("line {number} {problem}") }

fn parse_open(text: Str) -> List<Span>? {
  (days, rest) = text.cut(' ')
  times = try parse_times(try rest)
  (first_name, last_name) = days.cut('-')
  first = Int(try Weekday.from_name(first_name))
  last = Int(try Weekday.from_name(last_name else first_name))

  var spans = List<Span>()
  for weekday in first..=first + (last - first).floor_mod(7) {
    span = on_day(weekday % 7, times)
    spans.push(span)

    // Sunday night may run into Monday.
    if span.end > week { spans.push(Span { start: 0, end: span.end - week }) }
  }

  spans
}

fn parse_closed(text: Str) -> Span? {
  (date, times) = text.cut(' ')
  on_day((try time.Date.parse(date)).day_number(), try parse_times(times else "00:00-24:00"))
}

fn on_day(day_number: Int, times: Span) -> Span {
  Span { start: day_number * day + times.start, end: day_number * day + times.end }
}

fn parse_times(text: Str) -> Span? {
  (first, rest) = text.cut('-')
  last = try rest
  start = try parse_time(first)
  end = if last is "24:00" | "24:00:00" { day } else { try parse_time(last) }
  Span { start, end: if end > start { end } else { end + day } }
}

fn parse_time(text: Str) -> Int? {
  if text.contains(".") { return none }
  (try time.TimeOfDay.parse(text)).ms_since_midnight() * 1000
}
