// The feed's trading hours: the lines of their file, and when they say that the feed is open.
import error
import time
import tzdata
import zone { Zone }
import ./comments { without_comment }
import ./spans { Span, Spans }

// Times on the zone's clock are counted in microseconds.
const day = 86_400_000_000
const week = 7 * day

type Weekday = mon | tue | wed | thu | fri | sat | sun

pub type Hours {
  zone: Zone,
  open: Spans,    // since the clock showed the start of Monday
  closed: Spans,  // since it showed the start of 1970
}

// It includes its start, but not its end.
pub data Stretch { start: Moment, end: Moment }

pub fn Hours.is_open(self, at: Moment) -> Bool {
  claim result == @says_open(at)

  shown = @clock_shows(at)
  @open.has(time_of_week(shown)) and not @closed.has(shown)
}

// Whether the zone's clock shows a time that's in some open span and no closed one.
pub spec fn Hours.says_open(self, at: Moment) -> Bool {
  shown = at.micros() + 1_000_000 * @zone.offset_at(at).seconds
  spans.covers(@open.list, (shown + 3 * day).floor_mod(week))
    and not spans.covers(@closed.list, shown)
}

// Returns the next moment at which the feed might open or close.
pub fn Hours.next_edge(self, at: Moment) -> Moment {
  claim result >= at
  claim every later: Moment {
    if at <= later < result { @says_open(later) == @says_open(at) }
  }

  shown = @clock_shows(at)
  in_week = time_of_week(shown)
  var wait = min(@open.next_edge(in_week) else week, week) - in_week
  if @closed.next_edge(shown) is some(edge) { wait = min(wait, edge - shown) }
  edge = at + wait * 1us
  if @zone.next_change(at) is some(change) { min(edge, change) } else { edge }
}

// Whether the feed opens or closes after `start`, and no later than `end`.
pub fn Hours.changes_between(self, start: Moment, end: Moment) -> Bool {
  claim result == any later: Moment {
    start < later <= end and @says_open(later) != @says_open(start)
  }

  var at = start
  while at < end {
    invariant start <= at

    at = min(@next_edge(at), end)
    if @is_open(at) != @is_open(start) { return true }
  }

  false
}

// Returns when the feed is open, from `start` until `end`.
pub fn Hours.stretches(self, start: Moment, end: Moment) -> List<Stretch> {
  claim every at: Moment {
    includes(result, at) == (start <= at < end and @says_open(at))
  }

  claim are_apart(result)

  var stretches = List<Stretch>(), done = start
  while done < end {
    invariant start <= done and (done <= end or done == start) and are_apart(stretches)
    invariant every stretch in stretches { stretch.end <= done }

    // The answer is right so far, and nothing changes before the next edge.
    invariant every at: Moment {
      includes(stretches, at) == (start <= at < done and @says_open(at))
    }

    next = min(@next_edge(done), end)
    if @is_open(done) {
      if stretches.last()?.end == done {
        stretches[stretches.size - 1].end = next
      } else {
        stretches.push(Stretch { start: done, end: next })
      }
    }

    done = next
  }

  stretches
}

pub fn Hours.open_time(self, start: Moment, end: Moment) -> Duration {
  @stretches(start, end).sum(stretch => stretch.end - stretch.start)
}

// The stretches in the seven local days that begin with `first`.
pub fn Hours.week_from(self, first: FirstDay) -> List<Stretch> {
  after = first.plus_days(7) else panic("a FirstDay has a week after it")
  @stretches(@zone.start_of_day(first), @zone.start_of_day(after))
}

// In any zone, its week stays within the years that can be written.
pub type FirstDay = time.Date
  where it.plus_days(-1) is not none and it.plus_days(7) is not none,
    "must be from 0000-01-02 to 9999-12-24"

spec fn includes(stretches: [Stretch], at: Moment) -> Bool {
  any stretch in stretches { stretch.start <= at < stretch.end }
}

// Whether they're in order, and none is empty or touches the next.
spec fn are_apart(stretches: [Stretch]) -> Bool {
  (every stretch in stretches { stretch.start < stretch.end })
    and every i in 1..stretches.size { stretches[i - 1].end < stretches[i].start }
}

fn Hours.clock_shows(self, at: Moment) -> Int {
  at.micros() + 1_000_000 * @zone.offset_at(at).seconds
}

// 1970 began on a Thursday.
fn time_of_week(shown: Int) -> Int { (shown + Int(Weekday.thu) * day).floor_mod(week) }

pub fn parse(text: Str) -> Hours {
  var found_zone: Zone? = none, open = List<Span>(), closed = List<Span>()
  for index, line in text.lines() {
    entry = without_comment(line)
    if entry.is_empty() { continue }
    number = index + 1
    (keyword, rest) = entry.cut(' ')
    value = rest else ""
    match keyword {
      "zone" => {
        if found_zone is not none { fail bad_line(number, "is a second zone") }
        found_zone = tzdata.load(value) else fail bad_line(number, "doesn't name a known zone")
      }
      "open" =>
        open += parse_open(value) else fail bad_line(number, "isn't like: open mon-fri 09:30-16:00")
      "closed" => closed.push(
        parse_closed(value) else fail bad_line(number, "isn't like: closed 2027-03-12 13:00-16:00")
      )
      else => fail bad_line(number, "doesn't begin with zone, open or closed")
    }
  }

  feed_zone = found_zone else fail error.other("it has no zone line")
  if open.is_empty() { fail error.other("it has no open line") }
  Hours { zone: feed_zone, open: Spans.of(open), closed: Spans.of(closed) }
}

fn bad_line(number: Int, problem: LogLine) -> error.Error { error.other("line {number} {problem}") }

fn parse_open(text: Str) -> List<Span>? {
  (days, rest) = text.cut(' ')
  times = try parse_times(try rest)
  (first_name, last_name) = days.cut('-')
  first = Int(try Weekday.from_name(first_name))
  last = Int(try Weekday.from_name(last_name else first_name))

  var spans = List<Span>()
  for weekday in first..=first + (last - first).floor_mod(7) {
    span = on_day(weekday % 7, times)
    spans.push(span)

    // Sunday night may run into Monday.
    if span.end > week { spans.push(Span { start: 0, end: span.end - week }) }
  }

  spans
}

fn parse_closed(text: Str) -> Span? {
  (date, times) = text.cut(' ')
  on_day((try time.Date.parse(date)).day_number(), try parse_times(times else "00:00-24:00"))
}

fn on_day(day_number: Int, times: Span) -> Span {
  Span { start: day_number * day + times.start, end: day_number * day + times.end }
}

fn parse_times(text: Str) -> Span? {
  (first, rest) = text.cut('-')
  last = try rest
  start = try parse_time(first)
  end = if last is "24:00" | "24:00:00" { day } else { try parse_time(last) }
  Span { start, end: if end > start { end } else { end + day } }
}

fn parse_time(text: Str) -> Int? {
  if text.contains(".") { return none }
  (try time.TimeOfDay.parse(text)).ms_since_midnight() * 1000
}
