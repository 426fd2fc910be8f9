import system { Disks, FakeDisk }

with Fs, Disk, Disks, FileInfo, FileControl = FakeDisk.new()

test "comments, blank lines and repeats are left out" {
  expect parse("# This week\r\n ann@ops.test \r\n\nbo@ops.test\nAnn@OPS.test")
    == ["ann@ops.test", "bo@ops.test"]
}

test "a byte-order mark isn't part of the first address" {
  Fs.files["on-call"] = concat([[0xef, 0xbb, 0xbf], "bo@ops.test\r\n"])
  expect read("on-call") == ["bo@ops.test"]
}

test "a comment can follow an address" {
  expect parse("bo@ops.test # primary\n") == ["bo@ops.test"]
}

test "no comment changes who is on call" (words: List<u8>) {
  address: Address = each("bo@ops.test", "ops#1@ops.test")
  comment = concat(["#", words.replace("\n", " ")])
  Fs.files["on-call"] = concat([comment, "\n{address}", each(" ", "\t", "   "), comment, "\n"])
  expect read("on-call") == [address]
}

fn problem(text: Str) -> Text {
  _ = parse(text) catch e { return "{e}" }
  "none"
}

test problem {
  ""                          => "it lists nobody"
  "# ann@ops.test\n"          => "it lists nobody"
  "ann@ops.test\nbo\n"        => "line 2 isn't a mail address"
  "ann@ops.test bo@ops.test"  => "line 1 isn't a mail address"
  "ann@ops.test, bo@ops.test" => "line 1 isn't a mail address"
}
