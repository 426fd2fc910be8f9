import tzdata
import ./hours_parser { parse }

const new_york = """
  zone America/New_York
  open mon-fri 09:30-16:00
  closed 2027-03-11              # holiday
  closed 2027-03-12 13:00-16:00  # early close
  """

fn utc(text: Str) -> Moment { time.parse("{text}Z") else panic("a test's time is valid") }

fn is_open_in_new_york(at: Str) -> Bool { parse(new_york).is_open(utc(at)) }

test is_open_in_new_york {
  "2027-03-10T14:29:59.999999" => false
  "2027-03-10T14:30:00"        => true
  "2027-03-10T20:59:59.999999" => true
  "2027-03-10T21:00:00"        => false
  "2027-03-11T15:00:00"        => false
  "2027-03-12T17:59:59"        => true
  "2027-03-12T18:00:00"        => false
  "2027-03-13T15:00:00"        => false
  "2027-03-15T13:30:00"        => true
  "1969-12-29T14:30:00"        => true
  "9000-07-07T13:30:00"        => true
}

// 2027-03-15 is a Monday.
fn is_open_by(lines: Str, at: Str) -> Bool {
  parse("{lines}\nzone UTC").is_open(utc("2027-03-{at}"))
}

test is_open_by {
  "open sun 22:00-01:30", "15T01:29:59"                                => true
  "open sun 22:00-01:30", "14T01:29:59"                                => false
  "open sat-mon 09:00-10:00", "14T09:00:00"                            => true
  "open sat-mon 09:00-10:00", "16T09:00:00"                            => false
  "open mon-mon 09:00-10:00", "16T09:00:00"                            => false
  "open mon 09:00-09:00", "16T08:59:59"                                => true
  "open mon 23:59:59-24:00:00", "15T23:59:59"                          => true
  "open mon 00:00-24:00", "16T00:00:00"                                => false
  "closed 2027-03-15 23:00-01:00\nopen tue 00:00-02:00", "16T00:59:59" => false
  "closed 2027-03-15\nopen mon 22:00-02:00", "16T00:00:00"             => true
}

// A line of the file. Its times count half-hours, and a closed line's day counts from the start of
// the days that are compared.
data Line { is_open: Bool, first: Day, last: Day, start: StartTime, end: EndTime }
type Day = Int where 0 <= it < 7
type StartTime = Int where 0 <= it < 48
type EndTime = Int where 0 <= it <= 48
type Lines = List<Line> where it.size <= 8

fn Line.date(self, first_date: time.Date) -> time.Date {
  first_date.plus_days(@first) else panic("a test's date is valid")
}

fn Line.written(self, first_date: time.Date) -> Text {
  times = [@start, @end].map(half => "{(half / 2).zero_pad(2)}:{(half % 2 * 30).zero_pad(2)}")
  days = "{Weekday.all[@first].name}-{Weekday.all[@last].name}"
  if @is_open {
    "open {days} {times.join("-")}"
  } else {
    "closed {@date(first_date)} {times.join("-")}"
  }
}

fn Line.begins_on(self, date: time.Date, first_date: time.Date) -> Bool {
  weekday = date.weekday() - 1
  if not @is_open { return date == @date(first_date) }
  if @first <= @last { @first <= weekday <= @last } else { weekday >= @first or weekday <= @last }
}

// As README.md's "Trading hours" has it, a span includes its start but not its end, and an end that
// isn't after its start is on the next day.
fn Line.has(self, shown: zone.LocalTime, first_date: time.Date) -> Bool {
  half = shown.time.hour * 2 + shown.time.minute / 30
  day_before = shown.date.plus_days(-1) else panic("a test's date is valid")
  is_today = @begins_on(shown.date, first_date) and half >= @start
  if @end > @start { return is_today and half < @end }
  is_today or (@begins_on(day_before, first_date) and half < @end)
}

// The clocks change in each of these weeks: by an hour, at midnight, by half an hour and by a day.
const odd_weeks: [(Str, Str); 6] = [
  ("America/New_York", "2027-03-10"),
  ("America/New_York", "2027-11-03"),
  ("America/Santiago", "2027-03-31"),
  ("America/Santiago", "2027-09-01"),
  ("Australia/Lord_Howe", "2027-03-31"),
  ("Pacific/Apia", "2011-12-26"),
]

test "the open stretches agree with a plain model" (opening: Line, others: Lines) {
  (name, date) = each(odd_weeks)
  feed_zone = tzdata.load(name) else panic("a test's zone is known")
  first_date = time.Date.parse(date) else panic("a test's date is valid")
  lines = others + [Line { ..opening, is_open: true }]
  hours = parse("zone {name}\n{lines.map(line => line.written(first_date)).join("\n")}")

  start = first_date.start_of_day()
  var expected = List<Stretch>(), open_halves = 0
  for half in 0..8 * 48 {
    at = start + 30m * half
    shown = feed_zone.to_local(at)
    matching = lines.filter(line => line.has(shown, first_date))
    is_open = matching.size > 0 and matching.all(line => line.is_open)
    expect hours.is_open(at) == is_open
    if not is_open { continue }
    open_halves += 1
    if expected.last()?.end != at { expected.push(Stretch { start: at, end: at }) }
    expected[expected.size - 1].end += 30m
  }

  expect hours.stretches(start, start + 8 * 24h) == expected
  expect hours.open_time(start, start + 8 * 24h) == 30m * open_halves
}
