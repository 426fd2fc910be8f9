import system { Disks, FakeDisk }

with Fs, Disk, Disks, FileInfo, FileControl = FakeDisk.new()

fn on_call(text: Str) -> People {
  Fs.files["on-call"] = copy text.bytes
  Rota.load("on-call").people
}

test "comments, blank lines and repeats are left out" {
  expect on_call("# This week\r\n ann@ops.test \r\n\nbo@ops.test\nAnn@OPS.test")
    == ["ann@ops.test", "bo@ops.test"]
}

test "a byte-order mark isn't part of the first address" {
  Fs.files["on-call"] = concat([[0xef, 0xbb, 0xbf], "bo@ops.test\r\n"])
  expect Rota.load("on-call").people == ["bo@ops.test"]
}

test "a comment can follow an address" {
  expect on_call("bo@ops.test # primary\n") == ["bo@ops.test"]
}

test "no comment changes who is on call" (words: List<u8>) {
  address: Address = each("bo@ops.test", "ops#1@ops.test")
  comment = concat(["#", words.replace("\n", " ")])
  Fs.files["on-call"] = concat([comment, "\n{address}", each(" ", "\t", "   "), comment, "\n"])
  expect Rota.load("on-call").people == [address]
}

fn problem(text: Str) -> Text {
  _ = on_call(text) catch e { return "{e}" }
  "none"
}

test problem {
  ""                          => "it lists nobody"
  "# ann@ops.test\n"          => "it lists nobody"
  "ann@ops.test\nbo\n"        => "line 2 isn't a mail address"
  "bo\nann@ops.test\ncy\n"    => "line 1 isn't a mail address"
  "ann@ops.test bo@ops.test"  => "line 1 isn't a mail address"
  "ann@ops.test, bo@ops.test" => "line 1 isn't a mail address"
}

test "someone who is in both the last good list and a file with a bad line is only mailed once" {
  _ = on_call("ann@ops.test")
  var rota = Rota.load("on-call")
  Fs.files["on-call"] = copy "Ann@OPS.test\ncy\nbo@ops.test".bytes
  rota.refresh()
  expect rota.people == ["ann@ops.test", "bo@ops.test"]
}
