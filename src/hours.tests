const new_york = """
  zone America/New_York
  open mon-fri 09:30-16:00
  closed 2027-03-11              # holiday
  closed 2027-03-12 13:00-16:00  # early close
  """

fn utc(text: Str) -> Moment { time.parse("{text}Z") else panic("a test's time is valid") }

fn is_open_in_new_york(at: Str) -> Bool { parse(new_york).is_open(utc(at)) }

test is_open_in_new_york {
  "2027-03-10T14:29:59.999999" => false
  "2027-03-10T14:30:00"        => true
  "2027-03-10T20:59:59.999999" => true
  "2027-03-10T21:00:00"        => false
  "2027-03-11T15:00:00"        => false
  "2027-03-12T17:59:59"        => true
  "2027-03-12T18:00:00"        => false
  "2027-03-13T15:00:00"        => false
  "2027-03-15T13:30:00"        => true
  "1969-12-29T14:30:00"        => true
  "9000-07-07T13:30:00"        => true
}

// 2027-03-15 is a Monday.
fn is_open_by(lines: Str, at: Str) -> Bool {
  parse("{lines}\nzone UTC").is_open(utc("2027-03-{at}"))
}

test is_open_by {
  "open sun 22:00-01:30", "15T01:29:59"                                => true
  "open sun 22:00-01:30", "14T01:29:59"                                => false
  "open sat-mon 09:00-10:00", "14T09:00:00"                            => true
  "open sat-mon 09:00-10:00", "16T09:00:00"                            => false
  "open mon-mon 09:00-10:00", "16T09:00:00"                            => false
  "open mon 09:00-09:00", "16T08:59:59"                                => true
  "open mon 23:59:59-24:00:00", "15T23:59:59"                          => true
  "open mon 00:00-24:00", "16T00:00:00"                                => false
  "closed 2027-03-15 23:00-01:00\nopen tue 00:00-02:00", "16T00:59:59" => false
  "closed 2027-03-15\nopen mon 22:00-02:00", "16T00:00:00"             => true
}

fn problem(text: Str) -> Text {
  _ = parse(text) catch e { return "{e}" }
  "none"
}

test problem {
  ""                                     => "it has no zone line"
  "open mon 09:00-10:00"                 => "it has no zone line"
  "zone UTC\nclosed 2027-03-11"          => "it has no open line"
  "# Hours\r\n\r\n open\tmon  09:00-10:00\r\nzone UTC" => "none"
  "# Hours\n\nzone America/Chicgo\nopen" => "line 3 doesn't name a known zone"
  "zone UTC\nzone UTC"                   => "line 2 is a second zone"
}

test "a bad line is named" {
  line = each(
    "open",
    "open mon",
    "open mon 9am-4pm",
    "open mon 9:30-16:00",
    "open mon 09:30",
    "open mon 24:00-01:00",
    "open mon 09:00-24:01",
    "open mon 09:00-09:60",
    "open mon 09:00-",
    "open mon 09:00:60-10:00",
    "open mon 09:00:00.500-10:00",
    "open mon 09:00-10:00-11:00",
    "open mon 09:00-10:00 11:00-12:00",
    "open mon 09:00-10:00#late",
    "open monday 09:00-10:00",
    "open mon- 09:00-10:00",
    "open mon-tue-wed 09:00-10:00",
    "open 2027-03-11 09:00-10:00",
    "closed",
    "closed 2027-02-30",
    "closed 2027-3-11",
    "closed mon",
    "closed 2027-03-11 13:00",
    "zone",
    "shut",
  )
  expect problem("zone UTC\nopen tue 09:00-10:00\n{line}\n").starts_with("line 3 ")
}

test "no line makes the parser panic" (keyword: Bool, rest: Text) {
  _ = problem("zone UTC\n{if keyword { "open" } else { "closed" }} {rest}")
  _ = problem("zone {rest}")
}
