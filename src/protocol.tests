expect Request.login("ops", 7).line() == "LOGIN ops 7\n"
expect Request.heartbeat(8).line() == "HEARTBEAT 8\n"

test parse_reply {
  "WELCOME 7"                      => Reply { kind: :welcome, number: 7 }
  "HEARTBEAT 999999999999999999"   => Reply { kind: :heartbeat, number: max_number }
  "REJECT 40 number too low"       => Reply { kind: :reject("number too low"), number: 40 }
  "REJECT 0"                       => Reply { kind: :reject(""), number: 0 }
  ""                               => none
  "HEARTBEAT"                      => none
  "HEARTBEAT -1"                   => none
  "HEARTBEAT 1 2"                  => none
  "HEARTBEAT 1000000000000000000"  => none
  "HEARTBEAT 99999999999999999999" => none
  "QUOTE 12"                       => none
}

test "a reason is short, and safe to show" (reason: List<u8>) {
  reply = parse_reply(concat(["REJECT 1 \r", reason, "x".repeat(500)]))
  expect reply?.kind is some(:reject(shown))
    and shown.size < 300
    and not shown.chars.any(c => c.is_unsafe_to_print())
}

test "a user can't add a word or a line to the login" {
  expect User.of(each("", "a b", "a\nb", "zoë")) is none
}
