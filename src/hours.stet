// When the feed's trading hours say that it's open.
import time
import zone { Zone }
import ./spans { Span, Spans }

// Times on the zone's clock are counted in microseconds.
pub const day = 86_400_000_000
pub const week = 7 * day

pub type Weekday = mon | tue | wed | thu | fri | sat | sun

pub data Hours {
  zone: Zone,
  open: Spans,    // since the clock showed the start of Monday
  closed: Spans,  // since it showed the start of 1970
}

// It includes its start, but not its end.
pub data Stretch { start: Moment, end: Moment }

pub fn Hours.is_open(self, at: Moment) -> Bool {
  claim result == @says_open(at)

  shown = @clock_shows(at)
  @open.has(time_of_week(shown)) and not @closed.has(shown)
}

// Whether the zone's clock shows a time that's in some open span and no closed one.
pub spec fn Hours.says_open(self, at: Moment) -> Bool {
  shown = at.micros() + 1_000_000 * @zone.offset_at(at).seconds
  spans.covers(@open.list, (shown + 3 * day).floor_mod(week))
    and not spans.covers(@closed.list, shown)
}

// Returns the next moment at which the feed might open or close.
pub fn Hours.next_edge(self, at: Moment) -> Moment {
  claim result >= at
  claim every later: Moment {
    if at <= later < result { @says_open(later) == @says_open(at) }
  }

  shown = @clock_shows(at)
  in_week = time_of_week(shown)
  var wait = min(@open.next_edge(in_week) else week, week) - in_week
  if @closed.next_edge(shown) is some(edge) { wait = min(wait, edge - shown) }
  edge = at + wait * 1us
  if @zone.next_change(at) is some(change) { min(edge, change) } else { edge }
}

// Whether the feed opens or closes after `start`, and no later than `end`.
pub fn Hours.changes_between(self, start: Moment, end: Moment) -> Bool {
  claim result == any later: Moment {
    start < later <= end and @says_open(later) != @says_open(start)
  }

  var at = start
  while at < end {
    invariant start <= at

    at = min(@next_edge(at), end)
    if @is_open(at) != @is_open(start) { return true }
  }

  false
}

// Returns when the feed is open, from `start` until `end`.
pub fn Hours.stretches(self, start: Moment, end: Moment) -> List<Stretch> {
  claim every at: Moment {
    includes(result, at) == (start <= at < end and @says_open(at))
  }

  claim are_apart(result)

  var stretches = List<Stretch>(), done = start
  while done < end {
    invariant start <= done and (done <= end or done == start) and are_apart(stretches)

    // So the next stretch comes after them all.
    invariant every stretch in stretches { stretch.end <= done }

    // The answer is right so far, and nothing changes before the next edge.
    invariant every at: Moment {
      includes(stretches, at) == (start <= at < done and @says_open(at))
    }

    next = min(@next_edge(done), end)
    if @is_open(done) {
      if stretches.last()?.end == done {
        stretches[stretches.size - 1].end = next
      } else {
        stretches.push(Stretch { start: done, end: next })
      }
    }

    done = next
  }

  stretches
}

pub fn Hours.open_time(self, start: Moment, end: Moment) -> Duration {
  @stretches(start, end).sum(stretch => stretch.end - stretch.start)
}

// The stretches in the seven local days that begin with `first`.
pub fn Hours.week_from(self, first: FirstDay) -> List<Stretch> {
  after = first.plus_days(7) else panic("a FirstDay has a week after it")
  @stretches(@zone.start_of_day(first), @zone.start_of_day(after))
}

// In any zone, its week stays within the years that can be written.
pub type FirstDay = time.Date
  where it.plus_days(-1) is not none and it.plus_days(7) is not none,
    "must be from 0000-01-02 to 9999-12-24"

spec fn includes(stretches: [Stretch], at: Moment) -> Bool {
  any stretch in stretches { stretch.start <= at < stretch.end }
}

// Whether they're in order, and none is empty or touches the next.
spec fn are_apart(stretches: [Stretch]) -> Bool {
  (every stretch in stretches { stretch.start < stretch.end })
    and every i in 1..stretches.size { stretches[i - 1].end < stretches[i].start }
}

fn Hours.clock_shows(self, at: Moment) -> Int {
  at.micros() + 1_000_000 * @zone.offset_at(at).seconds
}

// 1970 began on a Thursday.
fn time_of_week(shown: Int) -> Int { (shown + Int(Weekday.thu) * day).floor_mod(week) }
