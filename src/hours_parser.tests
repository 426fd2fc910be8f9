fn problem(text: Str) -> Text {
  _ = parse(text) catch e { return "{e}" }
  "none"
}

test problem {
  ""                                     => "it has no zone line"
  "open mon 09:00-10:00"                 => "it has no zone line"
  "zone UTC\nclosed 2027-03-11"          => "it has no open line"
  "# Hours\r\n\r\n open\tmon  09:00-10:00\r\nzone UTC" => "none"
  "# Hours\n\nzone America/Chicgo\nopen" => "line 3 doesn't name a known zone"
  "zone UTC\nzone UTC"                   => "line 2 is a second zone"
}

test "a bad line is named" {
  line = each(
    "open",
    "open mon",
    "open mon 9am-4pm",
    "open mon 9:30-16:00",
    "open mon 09:30",
    "open mon 24:00-01:00",
    "open mon 09:00-24:01",
    "open mon 09:00-09:60",
    "open mon 09:00-",
    "open mon 09:00:60-10:00",
    "open mon 09:00:00.500-10:00",
    "open mon 09:00-10:00-11:00",
    "open mon 09:00-10:00 11:00-12:00",
    "open mon 09:00-10:00#late",
    "open monday 09:00-10:00",
    "open mon- 09:00-10:00",
    "open mon-tue-wed 09:00-10:00",
    "open 2027-03-11 09:00-10:00",
    "closed",
    "closed 2027-02-30",
    "closed 2027-3-11",
    "closed mon",
    "closed 2027-03-11 13:00",
    "zone",
    "shut",
  )
  expect problem("zone UTC\nopen tue 09:00-10:00\n{line}\n").starts_with("line 3 ")
}

test "no line makes the parser panic" (keyword: Bool, rest: Text) {
  _ = problem("zone UTC\n{if keyword { "open" } else { "closed" }} {rest}")
  _ = problem("zone {rest}")
}
